import ./preview { Preview }
import ./reshaping

const job = """
  \{
    "title": "JOB", "submit_key": "enter", "replace": \{ "é": "e", "½": "1/2" },
    "moves_on_when_full": false,
    "fields": [
      \{ "label": "Who:", "width": 6, "value": "\{who}", "upper": true },
      \{ "label": "Priority:", "width": 1 },
      \{ "label": "Work:", "width": 10, "rows": 3, "value": "Fix \{what}" }
    ]
  }
  """

const unicode_job = job.replace(`"title"`, `"accepts_unicode": true, "title"`)

fn plan_for(who: Str, what: Str, description: Str = job) -> List<Entry> {
  json.decode_strict<Form>(description).plan(Map.of_pairs([("who", who), ("what", what)]))
}

test "there's an entry for each row, even one that's unused or stepped over" {
  expect plan_for("Ann", "the back door") == [
    Entry { caption: "Who", text: "ANN" },
    Entry { caption: "Priority", text: none },
    Entry { caption: "Work line 1", text: "Fix the" },
    Entry { caption: "Work line 2", text: "back door" },
    Entry { caption: "Work line 3", text: "" },
  ]
}

test "a field's first row has to show its text, and the others nothing" {
  shows = each(`"3 é"`, `" 3 é "`)
  description = job.replace(`"width": 1 }`, "\"width\": 5, \"rows\": 2, \"shows\": {shows} }")
  expect plan_for("Ann", "it", description)[1..3] == [
    Entry { caption: "Priority line 1", text: none, shows: "3 é" },
    Entry { caption: "Priority line 2", text: none, shows: "" },
  ]
}

test "a form has to say whether it moves on from a full row, and a field can differ" {
  description = job
    .replace(`_when_full": false`, `_when_full": true`)
    .replace(`"rows": 3`, `"rows": 3, "moves_on_when_full": false`)
  expect plan_for("Ann", "it", description).map(entry => entry.moves_on_when_full)
    == [true, true, false, false, false]
  expect plan_for("Ann", "it", job.replace(`"moves_on_when_full": false,`, "")) fails json.Error {
    ..,
  }
}

test "every field that won't fit is reported, with what's left over" {
  unfit = Unfit { problems: [:too_long("Who", "OKAFOR"), :too_long("Work", "front door too")] }
  expect plan_for("Ann Okafor", "the back door and the front door too") fails Unfit {
    problems: [:too_long("Who", "OKAFOR"), :too_long("Work", "front door too")],
    editable: [],
  }

  expect unfit.text() == `Who has no room for "OKAFOR". Work has no room for "front door too".`
}

test "a report only quotes the start of a long remainder" {
  unfit = Unfit { problems: [:too_long("Work", "x".repeat(500))] }
  expect unfit.text() == "Work has no room for \"{"x".repeat(119)}…\"."
}

test "text is measured after it has been reshaped" {
  expect plan_for(each("Renée", "Rene\u{301}e"), "")[0].text == "RENEE"
  expect plan_for("Ann ½", "") fails Unfit { problems: [:too_long("Who", "1/2")], editable: [] }
  expect plan_for("Strauß", "", unicode_job) fails Unfit {
    problems: [:too_long("Who", "S")],
    editable: [],
  }
}

test "a stand-in is used for the character that would have been typed" {
  description = job.replace(`"é": "e"`, each(`"É": "E"`, `"e\u0301": "e"`))
  expect plan_for("José", "", description)[0].text == "JOSE"
}

test "no character that has a stand-in is typed, however either side spells it" {
  spellings: List<Str> = ["é", "e\u{301}", "É", "E\u{301}"]
  (written, shown) = (each(spellings), each(spellings))
  entries = plan_for(shown, shown, unicode_job.replace(`"é": "e"`, "\"{written}\": \"x\""))
  typed = entries.filter_map(entry => copy entry.text).join("")
  expect not typed.contains(unicode.nfc(written))

  // Work isn't in capitals, so there a stand-in is only for its own case.
  is_same = unicode.nfc(written) == unicode.nfc(shown)
  expect entries[2].text == if is_same { "Fix x" } else { "Fix {unicode.nfc(shown)}" }
}

test "only a form that accepts Unicode is sent any" {
  expect plan_for("Ann", "čaj") fails Unfit { problems: [:untypable("Work", 'č')], editable: [] }
  expect plan_for("Ann", "čaj", unicode_job)[2].text == "Fix čaj"
  expect plan_for("Ann", "\u{1b}", unicode_job) fails Unfit {
    problems: [:untypable("Work", '\u{1b}')],
    editable: [],
  }

  expect plan_for("王", "", unicode_job.replace("6", "1")) fails Unfit {
    problems: [:too_narrow("Who")],
    editable: [],
  }
}

test "any text is either refused or planned in full" (what: Text) {
  entries = plan_for("Ann", what, unicode_job.replace(`"é": "e", "½": "1/2"`, "")) catch Unfit(_) {
    return
  }

  planned = entries[2..].filter_map(entry => copy entry.text)
  expect planned.all(line => line.char_list().sum(character => unicode.char_width(character)) <= 10)
  expect planned.join("").replace(" ", "")
    == unicode.words(unicode.nfc("Fix {what}")).list().join("")
}

test "every printable ASCII character can be typed, and no control character" {
  character = Char(u8(each(0x21..=0x9f)))
  what = "a{character}b"
  if character is '!'..='~' {
    expect plan_for("Ann", what)[2].text == "Fix {what}"
  } else if not character.is_space() {
    expect plan_for("Ann", what, each(job, unicode_job)) fails Unfit {
      problems: [:untypable("Work", _)],
      editable: [],
    }
  }
}

// Each is reshaped by hand.
table Sample | given: Str    | typed: Str {
  letter     | "a"           | "A"
  digit      | "7"           | "7"
  hyphen     | "-"           | "-"
  brace      | "\{"          | "\{"
  accent     | "e\u{301}"    | "E"
  half       | "½"           | "1/2"
  sharp_s    | "ß"           | "SS"
  spaces     | "x \u{a0}\ty" | "X Y"
}

test "reshaping changes each character as the office asked, and nothing else" (
  samples: List<Sample>,
) {
  times = each(1, 300)
  form = json.decode_strict<Form>(job)
  expect reshaping.reshape(form, samples.map(sample => sample.given).join("").repeat(times), true)
    == samples.map(sample => sample.typed).join("").repeat(times)
}

test "a refusal can only be corrected if every refused field is editable" {
  description = job.replace(`"upper": true`, `"upper": true, "editable": true`)
  (what, is_correctable) = each(("it", true), ("£5", false))
  _ = plan_for("Renée Okafor", what, description) catch Unfit(unfit) {
    expect unfit.editable == [FieldText { index: 0, text: "Renée Okafor" }]
    expect unfit.is_correctable() == is_correctable
    return
  }

  panic("Who is too long")
}

test "a preview has the rows that there's room for, and says whether they'd be typed" {
  form = json.decode_strict<Form>(job.replace(`"é": "e"`, `"é": "e", "*": ""`))
  work = form.fields[2]
  expect Preview.of(form, work, " the  café \{who}")
    == Preview { rows: ["the cafe", `{who}`, ""], verdict: :fits }
  expect Preview.of(form, work, each("", "  ", "\u{a0}", "* *"))
    == Preview { rows: ["", "", ""], verdict: :blank }
  expect Preview.of(form, work, "£5")
    == Preview { rows: ["£5"], verdict: :refused(:untypable("Work", '£')) }
  expect Preview.of(form, form.fields[0], "Ann Okafor")
    == Preview { rows: ["ANN"], verdict: :refused(:too_long("Who", "OKAFOR")) }
}

test "text that takes no room is blank, even where any character can be typed" {
  form = json.decode_strict<Form>(unicode_job)
  expect Preview.of(form, form.fields[2], each("\u{200b}", "\u{feff} \u{200b}")).verdict is :blank
  expect Preview.of(form, form.fields[2], "a\u{200b}").verdict is :fits
}

test "a correction is planned or refused just as it was previewed" (text: Text) {
  form = json.decode_strict<Form>(each(job, unicode_job))
  values: Record = Map.of_pairs([("who", "Ann"), ("what", "it")])
  preview = Preview.of(form, form.fields[2], text)
  entries = form.plan(values, Map.of_pairs([(2, copy text)])) catch unfit {
    expect preview.verdict is :refused(problem) and unfit.problems == [problem]
    return
  }

  expect preview.verdict is not :refused(_) and entries[..2] == form.plan(values)[..2]
  expect entries[2..].map(entry => Text(entry.text else "none")) == preview.rows
}
