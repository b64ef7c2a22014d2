import json
import ./planning { job, unicode_job }
import ./record { Record }

test "a preview has the rows that there's room for, and says whether they'd be typed" {
  form = json.decode_strict<Form>(job.replace(`"é": "e"`, `"é": "e", "*": ""`))
  work = form.fields[2]
  expect Preview.of(form, work, " the  café \{who}")
    == Preview { rows: ["the cafe", `{who}`, ""], verdict: :fits }
  expect Preview.of(form, work, each("", "  ", "\u{a0}", "* *"))
    == Preview { rows: ["", "", ""], verdict: :blank }
  expect Preview.of(form, work, "£5")
    == Preview { rows: ["£5"], verdict: :refused(:untypable("Work", '£')) }
  expect Preview.of(form, form.fields[0], "Ann Okafor")
    == Preview { rows: ["ANN"], verdict: :refused(:too_long("Who", "OKAFOR")) }
}

test "text that takes no room is blank, even where any character can be typed" {
  form = json.decode_strict<Form>(unicode_job)
  expect Preview.of(form, form.fields[2], each("\u{200b}", "\u{feff} \u{200b}")).verdict is :blank
  expect Preview.of(form, form.fields[2], "a\u{200b}").verdict is :fits
}

test "a correction is planned or refused just as it was previewed" (text: Text) {
  form = json.decode_strict<Form>(each(job, unicode_job))
  values: Record = Map.of_pairs([("who", "Ann"), ("what", "it")])
  preview = Preview.of(form, form.fields[2], text)
  entries = planning.plan(form, values, Map.of_pairs([(2, copy text)])) catch unfit {
    expect preview.verdict is :refused(problem) and unfit.problems == [problem]
    return
  }

  expect preview.verdict is not :refused(_) and entries[..2] == planning.plan(form, values)[..2]
  expect entries[2..].map(entry => Text(entry.text else "none")) == preview.rows
}
