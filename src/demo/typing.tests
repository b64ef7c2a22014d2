// Filling in the form: fields that are stepped over, capitals and full rows.
import ../helpers { demo_file, demo_with_priority, switch_key }
import ./desk { Desk, copied, escape }
import ./jobs { Jobs, Row }
import ./tenancy { Request }

fn jobs_with_priority(text: Str, width: Size = 1) -> Jobs {
  var jobs = Jobs {}
  jobs.rows[2] = Row { label: "Priority:", width, text }
  jobs
}

test "an earlier tenant's Priority stops the copy before anything is typed" {
  var desk = Desk.new(jobs: jobs_with_priority("1"))
  expect desk.copy_record()
    == `Nothing was typed. Priority shows "1" instead of "3". Press Esc to go on.`
  expect desk.jobs.received.is_empty()

  desk.jobs.rows[2].text = "3"
  desk.draw_form()
  desk.press([escape, switch_key])
  expect desk.copy_record() == copied
  expect desk.jobs.received == "R-1\tALD-03-012\t\tANN LEE\t020 7946 0112\tTap drips.".bytes
}

test "a stepped-over field is left unchecked unless the office says what it shows" {
  var desk = Desk.new(demo_with_priority(`"width": 1`), jobs: jobs_with_priority("1"))
  expect desk.copy_record() == copied and desk.jobs.rows[2].text == "1"
}

test "a doubled character that lands in a stepped-over field fails the copy" {
  file = demo_with_priority(`"width": 4, "shows": ""`).replace(`{unit}"`, `{unit}-1"`)
  var desk = Desk.new(file, jobs: Jobs { ..jobs_with_priority("", 4), fault: :doubles_key(15) })
  expect desk.copy_record()
    == `Don't submit this form as it is. Priority shows "1" instead of "". Press Esc to go on.`
}

test "a field in capitals uses a letter's own stand-in before its capital's" {
  file = demo_file.replace(`"é": "e", "’": "'"`, `"ü": "ue", "Ü": "U"`)
  (tenant, contact) = each(("Jo Müller", "JO MUELLER"), ("JO MÜLLER", "JO MULLER"))
  var desk = Desk.new(file, Request { tenant })
  expect desk.copy_record() == copied and desk.jobs.rows[3].text == contact
}

test "a form that moves on against its office file stops the copy, whichever row is full first" {
  word = "x".repeat(32)
  (request, caption, last_typed) = each(
    (Request { phone: "0044 20 794601" }, "Tel", "0044 20 794601"),
    (Request { tenant: "Annabelle Lee-Fitzgerald" }, "Contact", "ANNABELLE LEE-FITZGERALD"),
    (Request { details: ["Tap", word, "drips."] }, "Work line 2", word),
  )

  var desk = Desk.new(demo_file.replace(`_when_full": true`, `_when_full": false`), request)
  expect desk.copy_record()
    == "Don't submit this form as it is. The cursor left {caption} by itself, which the office "
      + "file rules out. Press Esc to go on."
  expect desk.jobs.received.ends_with(last_typed)
}
