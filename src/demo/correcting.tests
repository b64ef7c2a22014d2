// Correcting refused text in the editor.
import ../helpers { Fault, copy_key, demo_file, switch_key }
import ../office { Side }
import ../view
import ./desk { Desk, copied, copied_with, editor_keys, escape, kept_heading, offer }
import ./jobs { ctrl_u }
import ./tenancy { Request, lukasz, pounds }

const mould = Request {
  number: "R-1043",
  tenant: "Ms Ruth Adler",
  phone: "020 7946 0987",
  block: "Birch House",
  floor: "G",
  apartment: "2",
  details: [
    "Black mould on the bedroom ceiling and behind the wardrobe,",
    "worse since the gutter broke in November. The extractor fan",
    "in the bathroom has stopped too, and the window is painted",
    "shut.",
  ],
}

test "a long description is shortened in the editor, and typed as it was shown" {
  problem = `Work has no room for "the bathroom has stopped too, and the window is painted shut.".`
  var desk = Desk.new(request: mould)
  expect desk.copy_record() == "Nothing was typed. {problem} {offer}"

  desk.press([copy_key])
  opened = desk.window()
  expect opened[..2] == ["Correct Work:", mould.details.join(" ")] and opened[1].size == 184
  desk.press_named("f9 enter")
  expect desk.window() == opened and desk.bar() == "{problem} {editor_keys}"

  desk.press_named("ctrl+w ".repeat(15))
  desk.type_text("Fan off, window stuck.")
  rows: List<Text> = [
    "Black mould on the bedroom",
    "ceiling and behind the wardrobe,",
    "worse since the gutter broke in",
    "November. Fan off, window stuck.",
  ]

  desk.press_named("enter")
  for _ in 0..10 { desk.wait() }
  expect desk.window()[1] == rows.join(" ") and desk.window()[3..] == rows
  expect desk.bar() == "It fits. {editor_keys}" and desk.has_sent_nothing()

  expect desk.copy_record() == copied_with("Work")
  expect desk.job() == "R-1043|BIR-00-002|3|MS RUTH ADLER|020 7946 0987|{rows.join("|")}"
  expect not desk.jobs.received.has('\r') and desk.sent_to_source.is_empty()
}

test "the editor takes the refused fields in the form's order" {
  var desk = Desk.editing(lukasz)
  expect desk.window()[..2] == ["Correct Contact:", "Łukasz José"]
  expect desk.bar() == "Contact can't take the character \"Ł\". {editor_keys}"
  desk.press_named("home delete l")
  expect desk.window()[1..] == ["lukasz José", "In the form:", "LUKASZ JOSE"]

  desk.press([copy_key])
  for _ in 0..10 { desk.wait() }
  expect desk.window()[..2] == ["Correct Tel:", "+44 20 7946 0112"]
  desk.press_named("home ctrl+right ctrl+w 0")
  expect desk.window()[1] == "020 7946 0112" and desk.has_sent_nothing()

  expect desk.copy_record() == copied_with("Contact, Tel")
  expect desk.job() == "R-1|ALD-03-012|3|LUKASZ JOSE|020 7946 0112|Tap drips.|||"
}

test "pasted braces are text, the original can be restored, and a blank can't be accepted" {
  var desk = Desk.editing(pounds)
  desk.press_named("backspace backspace")
  desk.paste("\{site} 5 pounds\rpaid")
  expect desk.window()[3..] == [`Tap {site} 5 pounds paid`]
  desk.press_named("ctrl+r")
  expect desk.window()[1] == "Tap £5"
  desk.type_text("e\u{301}")
  desk.press_named("backspace")
  expect desk.window()[1] == "Tap £5"

  desk.press_named("ctrl+w ctrl+w")
  expect desk.copy_record() == "Work can't be blank. {editor_keys}" and desk.has_sent_nothing()
}

test "an invisible character is refused and can be typed over, but U+2063 is left out" {
  var desk = Desk.new(request: Request { details: ["Tap\u{200b} drips"] })
  expect desk.copy_record() == "Nothing was typed. Work can't take the character \"\". {offer}"
  desk.press_named("f9 ctrl+w ctrl+w")
  desk.type_text("Tap drips")
  expect desk.has_sent_nothing()
  expect desk.copy_record() == copied_with("Work") and desk.jobs.rows[5].text == "Tap drips"

  desk.call_up(Request { details: ["Tap\u{2063} drips"] })
  expect desk.copy_record() == copied and desk.jobs.rows[5].text == "Tap drips"
}

// Returns the row under "In the form:" in a window of 20 by 24, and whether it's dimmed.
fn narrow_preview(desk: Desk) -> (Text, Bool) {
  frame = view.draw(desk.switcher, (20, 24))
  heading = frame.text().lines().find("In the form:") else panic("it's shown")
  [run] = frame.runs()[heading + 1] else panic("the row has one style")
  (run.text, run.style.dim)
}

test "a row that's wider than the window ends in an ellipsis, and is dimmed while it's refused" {
  var desk = Desk.editing(Request { details: ["Tap in the kitchen drips £5"] })
  expect narrow_preview(desk) == ("Tap in the kitchen …", true)
  desk.press_named("ctrl+w")
  expect narrow_preview(desk) == ("Tap in the kitchen …", false)
  expect desk.copy_record() == copied_with("Work")
  expect desk.jobs.rows[5].text == "Tap in the kitchen drips"
}

const philippa = Request { tenant: "Mrs Philippa Featherstonehaugh" }

fn with_name_shortened() -> Desk {
  var desk = Desk.editing(philippa)
  desk.press_named("ctrl+left ctrl+w")
  desk.type_text("P ")
  desk
}

test "nothing is typed if any of the record changes while the editor is open" {
  other = each(Request { number: "R-2", tenant: "Bob Ray" }, Request { ..philippa, number: "R-2" })
  var desk = with_name_shortened()
  desk.output(:source, other.screen())
  expect desk.copy_record()
    == "Nothing was typed. The record changed while it was being copied. Press Esc to go on."
  expect desk.has_sent_nothing()
}

test "the source's clock can tick while the editor is open" {
  var desk = with_name_shortened()
  desk.output(:source, "^7^[1;70H12:00:01^8")
  expect desk.copy_record() == copied_with("Contact")
  expect desk.jobs.rows[3].text == "MRS P FEATHERSTONEHAUGH"
}

test "the form has to be fresh once the editor has closed" {
  var desk = with_name_shortened()
  desk.jobs.rows[2].text = "1"
  desk.draw_form()
  expect desk.copy_record()
    == `Nothing was typed. Priority shows "1" instead of "3". Press Esc to go on.`
  expect desk.has_sent_nothing()
}

test "there's no offer if anything but an editable field's text is refused" {
  (request, reason) = each(
    (
      Request { ..pounds, block: "Dogwood Lodge" },
      `No rule gives the site for block "Dogwood Lodge".`,
    ),
    (
      Request { ..pounds, phone: "+44 20 7946 0112" },
      `Tel has no room for "0112". Work can't take the character "£".`,
    ),
    (Request { ..pounds, tenant: "" }, "Tenant is blank."),
  )

  var desk = Desk.new(demo_file.replace(`{phone}", "editable": true`, `{phone}"`), request)
  for _ in 0..2 {
    expect desk.copy_record() == "Nothing was typed. {reason} Press Esc to go on."
  }

  expect desk.has_sent_nothing()
}

test "the copy fails if either program ends while the editor is open" {
  (side, name) = each((Side.source, "Tenancy"), (Side.destination, "Jobs"))
  var desk = Desk.editing(pounds)
  desk.press_named(each("", "f8"))
  desk.switcher.handle_exit(side, "has ended")
  desk.wait()
  expect desk.bar() == "Nothing was typed. {name} has ended. Press Esc to go on."
}

test "the record can be consulted, and a copy that's stopped keeps what was accepted" {
  var desk = Desk.editing(lukasz)
  desk.press_named("home delete l f9")
  tel = desk.window()
  desk.press_named("f8 n ctrl+w f9 enter")
  desk.paste("n")
  expect desk.window()[0] == "REPAIR REQUEST"
    and desk.bar() == "F8 returns to the editor. Esc stops."
  desk.press_named("f8")
  expect desk.window() == tel and tel[0] == "Correct Tel:"

  desk.press_named(each("escape", "f8 escape"))
  stopped = "Nothing was typed. You stopped the copy. Press Esc to go on."
  expect desk.bar() == stopped and desk.copy_record() == stopped

  desk.press([escape])
  expect desk.copy_record().ends_with(offer)
  desk.press([copy_key])
  expect desk.window()[..2] == [kept_heading("Contact"), "lukasz José"] and desk.has_sent_nothing()
}

test "a copy that succeeds forgets its corrections, and one that fails doesn't" {
  (fault, opened) =
    each((Fault.none_at_all, philippa.tenant), (Fault.loses_key(0), "Mrs P Featherstonehaugh"))

  var desk = with_name_shortened()
  desk.jobs.fault = fault
  _ = desk.copy_record()
  desk.press([escape, ctrl_u, switch_key])
  expect desk.copy_record().ends_with(offer)
  desk.press([copy_key])
  expect desk.window()[1] == opened
}

test "it's the source that's consulted, even if the form was showing at the offer" {
  var desk = Desk.new(request: pounds)
  _ = desk.copy_record()
  desk.press_named("f8 enter")
  expect desk.window()[0] == "NEW JOB" and desk.bar().ends_with(offer)
  desk.press_named("f9 f8")
  expect desk.window()[0] == "REPAIR REQUEST" and desk.has_sent_nothing()
}

test "the office's own keys are named, and come before the editor's" {
  settings = `"copy_key": "ctrl+w", "switch_key": "home", "stop_key": "ctrl+r", "codes"`
  var desk = Desk.new(demo_file.replace(`"codes"`, settings), pounds)
  desk.press_named("ctrl+w")
  desk.wait()
  expect desk.bar().ends_with("Press Ctrl-R to go on. Press CTRL+W to correct it.")

  desk.press_named("ctrl+w ctrl+w home x home backspace backspace f9 f8 escape")
  expect desk.window()[1] == "Tap"
  expect desk.bar() == "It fits. CTRL+W accepts. HOME shows Tenancy. Ctrl-R stops."
  desk.press_named("ctrl+r")
  expect desk.bar() == "Nothing was typed. You stopped the copy. Press Ctrl-R to go on."
}

table EditorKey | pressed: Str {
  accept        | "f9"
  consult       | "f8"
  enter         | "enter"
  letter        | "a"
  space         | "space"
  accent        | "é"
  pound         | "£"
  left          | "ctrl+left"
  backspace     | "backspace"
  delete_word   | "ctrl+w"
}

type Happening = key(EditorKey) | paste(Text) | pause | redraw(is_same_record: Bool)

// Presses the copy key, and notes the rows that were showing if the window said that they fit.
fn accept_and_note(edit desk: Desk, edit accepted: List<Text>) {
  if desk.bar().starts_with("It fits.") {
    below = copy desk.window()[2..]
    accepted.extend(below[(below.find("In the form:") else panic("it's shown")) + 1..])
  }

  desk.press([copy_key])
}

test "whatever happens in the editor, the form gets the rows that it showed, or nothing" (
  happenings: List<Happening>,
) {
  request = Request { ..pounds, tenant: philippa.tenant }
  var desk = Desk.editing(request), accepted = List<Text>(), has_changed = false
  for happening in happenings {
    if desk.switcher.mode is :copying(_) { break }
    match happening {
      :key(:accept) => accept_and_note(edit desk, edit accepted)
      :key(key) => desk.press_named(key.pressed)
      :paste(text) => desk.paste(text)
      :pause => desk.wait()
      :redraw(is_same_record) => {
        has_changed = not is_same_record
        shown = if is_same_record { request } else { Request { ..request, phone: "" } }
        desk.output(:source, shown.screen())
      }
    }
  }

  // The clerk then cuts each field down until it fits.
  if desk.switcher.mode is :consulting(_) { desk.press([switch_key]) }
  while desk.switcher.mode is :editing(_) {
    accept_and_note(edit desk, edit accepted)
    desk.press_named(if desk.bar().contains("can't be blank. F9") { "a" } else { "end ctrl+w" })
  }

  expect desk.has_sent_nothing()
  report = desk.copy_record()
  if has_changed {
    expect report.contains("The record changed") and desk.has_sent_nothing()
  } else {
    accepted.grow_to(5, "")
    expect report == copied_with("Contact, Work")
    expect desk.job() == "R-1|ALD-03-012|3|{accepted[0]}|020 7946 0112|{accepted[1..].join("|")}"
    expect not desk.jobs.received.has('\r') and desk.sent_to_source.is_empty()
  }
}
