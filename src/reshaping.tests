import json
import ./planning { job, plan_for, unicode_job }

test "a stand-in is used for the character that would have been typed" {
  description = job.replace(`"é": "e"`, each(`"É": "E"`, `"e\u0301": "e"`))
  expect plan_for("José", "", description)[0].text == "JOSE"
}

test "no character that has a stand-in is typed, however either side spells it" {
  spellings: List<Str> = ["é", "e\u{301}", "É", "E\u{301}"]
  (written, shown) = (each(spellings), each(spellings))
  entries = plan_for(shown, shown, unicode_job.replace(`"é": "e"`, "\"{written}\": \"x\""))
  typed = entries.filter_map(entry => copy entry.text).join("")
  expect not typed.contains(unicode.nfc(written))

  // Work isn't in capitals, so there a stand-in is only for its own case.
  is_same = unicode.nfc(written) == unicode.nfc(shown)
  expect entries[2].text == if is_same { "Fix x" } else { "Fix {unicode.nfc(shown)}" }
}

// Each is reshaped by hand.
table Sample | given: Str    | typed: Str {
  letter     | "a"           | "A"
  digit      | "7"           | "7"
  hyphen     | "-"           | "-"
  brace      | "\{"          | "\{"
  accent     | "e\u{301}"    | "E"
  half       | "½"           | "1/2"
  sharp_s    | "ß"           | "SS"
  spaces     | "x \u{a0}\ty" | "X Y"
}

test "reshaping changes each character as the office asked, and nothing else" (
  samples: List<Sample>,
) {
  times = each(1, 300)
  form = json.decode_strict<Form>(job)
  expect reshape(form, samples.map(sample => sample.given).join("").repeat(times), true)
    == samples.map(sample => sample.typed).join("").repeat(times)
}
