// These tests run the Switcher and its bar on the demo's office file, with a model of demo/jobs.py.
import extra/tui
import ./demo/desk { Desk, copied, copied_with, editor_keys, escape, offer }
import ./demo/jobs { ctrl_u }
import ./demo/tenancy { Request, at_each_value, labels, to_prompt }
import ./helpers { Fault, copy_key, demo_file, switch_key }
import ./office { Side }

const pounds = Request { details: ["Tap £5"] }
const lukasz = Request { tenant: "Łukasz José", phone: "+44 20 7946 0112" }

const mould = Request {
  number: "R-1043",
  tenant: "Ms Ruth Adler",
  phone: "020 7946 0987",
  block: "Birch House",
  floor: "G",
  apartment: "2",
  details: [
    "Black mould on the bedroom ceiling and behind the wardrobe,",
    "worse since the gutter broke in November. The extractor fan",
    "in the bathroom has stopped too, and the window is painted",
    "shut.",
  ],
}

fn earlier(field: Str) -> Text { "Correct {field} (your earlier text):" }

test "a long description is shortened in the editor, and typed as it was shown" {
  problem = `Work has no room for "the bathroom has stopped too, and the window is painted shut.".`
  var desk = Desk.new(request: mould)
  expect desk.copy_record() == "Nothing was typed. {problem} {offer}"

  desk.press([copy_key])
  opened = desk.window()
  expect opened[..2] == ["Correct Work:", mould.details.join(" ")] and opened[1].size == 184
  desk.press_named("f9 enter")
  expect desk.window() == opened and desk.bar() == "{problem} {editor_keys}"

  desk.press_named("ctrl+w ".repeat(15))
  desk.type_text("Fan off, window stuck.")
  rows: List<Text> = [
    "Black mould on the bedroom",
    "ceiling and behind the wardrobe,",
    "worse since the gutter broke in",
    "November. Fan off, window stuck.",
  ]

  desk.press_named("enter")
  for _ in 0..10 { desk.wait() }
  expect desk.window()[1] == rows.join(" ") and desk.window()[3..] == rows
  expect desk.bar() == "It fits. {editor_keys}" and desk.has_sent_nothing()

  expect desk.copy_record() == copied_with("Work")
  expect desk.job() == "R-1043|BIR-00-002|3|MS RUTH ADLER|020 7946 0987|{rows.join("|")}"
  expect not desk.jobs.received.has('\r') and desk.sent_to_source.is_empty()
}

test "the editor takes the refused fields in the form's order" {
  var desk = Desk.editing(lukasz)
  expect desk.window()[..2] == ["Correct Contact:", "Łukasz José"]
  expect desk.bar() == "Contact can't take the character \"Ł\". {editor_keys}"
  desk.press_named("home delete l")
  expect desk.window()[1..] == ["lukasz José", "In the form:", "LUKASZ JOSE"]

  desk.press([copy_key])
  for _ in 0..10 { desk.wait() }
  expect desk.window()[..2] == ["Correct Tel:", "+44 20 7946 0112"]
  desk.press_named("home ctrl+right ctrl+w 0")
  expect desk.window()[1] == "020 7946 0112" and desk.has_sent_nothing()

  expect desk.copy_record() == copied_with("Contact, Tel")
  expect desk.job() == "R-1|ALD-03-012|3|LUKASZ JOSE|020 7946 0112|Tap drips.|||"
}

test "pasted braces are text, the original can be restored, and a blank can't be accepted" {
  var desk = Desk.editing(pounds)
  desk.press_named("backspace backspace")
  desk.paste("\{site} 5 pounds\rpaid")
  expect desk.window()[3..] == [`Tap {site} 5 pounds paid`]
  desk.press_named("ctrl+r")
  expect desk.window()[1] == "Tap £5"
  desk.type_text("e\u{301}")
  desk.press_named("backspace")
  expect desk.window()[1] == "Tap £5"

  desk.press_named("ctrl+w ctrl+w")
  expect desk.copy_record() == "Work can't be blank. {editor_keys}" and desk.has_sent_nothing()
}

const philippa = Request { tenant: "Mrs Philippa Featherstonehaugh" }

fn with_name_shortened() -> Desk {
  var desk = Desk.editing(philippa)
  desk.press_named("ctrl+left ctrl+w")
  desk.type_text("P ")
  desk
}

test "nothing is typed if any of the record changes while the editor is open" {
  other = each(Request { number: "R-2", tenant: "Bob Ray" }, Request { ..philippa, number: "R-2" })
  var desk = with_name_shortened()
  desk.output(:source, other.screen())
  expect desk.copy_record()
    == "Nothing was typed. The record changed while it was being copied. Press Esc to go on."
  expect desk.has_sent_nothing()
}

test "the source's clock can tick while the editor is open" {
  var desk = with_name_shortened()
  desk.output(:source, "^7^[1;70H12:00:01^8")
  expect desk.copy_record() == copied_with("Contact")
  expect desk.jobs.rows[3].text == "MRS P FEATHERSTONEHAUGH"
}

test "the form has to be fresh once the editor has closed" {
  var desk = with_name_shortened()
  desk.jobs.rows[2].text = "1"
  desk.draw_form()
  expect desk.copy_record()
    == `Nothing was typed. Priority shows "1" instead of "3". Press Esc to go on.`
  expect desk.has_sent_nothing()
}

test "there's no offer if anything but an editable field's text is refused" {
  (request, reason) = each(
    (
      Request { ..pounds, block: "Dogwood Lodge" },
      `No rule gives the site for block "Dogwood Lodge".`,
    ),
    (
      Request { ..pounds, phone: "+44 20 7946 0112" },
      `Tel has no room for "0112". Work can't take the character "£".`,
    ),
    (Request { ..pounds, tenant: "" }, "Tenant is blank."),
  )

  var desk = Desk.new(demo_file.replace(`{phone}", "editable": true`, `{phone}"`), request)
  for _ in 0..2 {
    expect desk.copy_record() == "Nothing was typed. {reason} Press Esc to go on."
  }

  expect desk.has_sent_nothing()
}

test "the copy fails if either program ends while the editor is open" {
  (side, name) = each((Side.source, "Tenancy"), (Side.destination, "Jobs"))
  var desk = Desk.editing(pounds)
  desk.press_named(each("", "f8"))
  desk.switcher.handle_exit(side, "has ended")
  desk.wait()
  expect desk.bar() == "Nothing was typed. {name} has ended. Press Esc to go on."
}

test "the record can be consulted, and a copy that's stopped keeps what was accepted" {
  var desk = Desk.editing(lukasz)
  desk.press_named("home delete l f9")
  tel = desk.window()
  desk.press_named("f8 n ctrl+w f9 enter")
  desk.paste("n")
  expect desk.window()[0] == "REPAIR REQUEST"
    and desk.bar() == "F8 returns to the editor. Esc stops."
  desk.press_named("f8")
  expect desk.window() == tel and tel[0] == "Correct Tel:"

  desk.press_named(each("escape", "f8 escape"))
  stopped = "Nothing was typed. You stopped the copy. Press Esc to go on."
  expect desk.bar() == stopped and desk.copy_record() == stopped

  desk.press([escape])
  expect desk.copy_record().ends_with(offer)
  desk.press([copy_key])
  expect desk.window()[..2] == [earlier("Contact"), "lukasz José"] and desk.has_sent_nothing()
}

test "a copy that succeeds forgets its corrections, and one that fails doesn't" {
  (fault, opened) =
    each((Fault.none_at_all, philippa.tenant), (Fault.loses_key(0), "Mrs P Featherstonehaugh"))

  var desk = with_name_shortened()
  desk.jobs.fault = fault
  _ = desk.copy_record()
  desk.press([escape, ctrl_u, switch_key])
  expect desk.copy_record().ends_with(offer)
  desk.press([copy_key])
  expect desk.window()[1] == opened
}

test "it's the source that's consulted, even if the form was showing at the offer" {
  var desk = Desk.new(request: pounds)
  _ = desk.copy_record()
  desk.press_named("f8 enter")
  expect desk.window()[0] == "NEW JOB" and desk.bar().ends_with(offer)
  desk.press_named("f9 f8")
  expect desk.window()[0] == "REPAIR REQUEST" and desk.has_sent_nothing()
}

test "the office's own keys are named, and come before the editor's" {
  settings = `"copy_key": "ctrl+w", "switch_key": "home", "stop_key": "ctrl+r", "codes"`
  var desk = Desk.new(demo_file.replace(`"codes"`, settings), pounds)
  desk.press_named("ctrl+w")
  desk.wait()
  expect desk.bar().ends_with("Press Ctrl-R to go on. Press CTRL+W to correct it.")

  desk.press_named("ctrl+w ctrl+w home x home backspace backspace f9 f8 escape")
  expect desk.window()[1] == "Tap"
  expect desk.bar() == "It fits. CTRL+W accepts. HOME shows Tenancy. Ctrl-R stops."
  desk.press_named("ctrl+r")
  expect desk.bar() == "Nothing was typed. You stopped the copy. Press Ctrl-R to go on."
}

table EditorKey | pressed: Str {
  accept        | "f9"
  consult       | "f8"
  enter         | "enter"
  letter        | "a"
  space         | "space"
  accent        | "é"
  pound         | "£"
  left          | "ctrl+left"
  backspace     | "backspace"
  delete_word   | "ctrl+w"
}

type Happening = key(EditorKey) | paste(Text) | pause | redraw(is_same_record: Bool)

// Presses the copy key, and notes the rows that were showing if the window said that they fit.
fn accept_and_note(edit desk: Desk, edit accepted: List<Text>) {
  if desk.bar().starts_with("It fits.") {
    below = copy desk.window()[2..]
    accepted.extend(below[(below.find("In the form:") else panic("it's shown")) + 1..])
  }

  desk.press([copy_key])
}

test "whatever happens in the editor, the form gets the rows that it showed, or nothing" (
  happenings: List<Happening>,
) {
  request = Request { ..pounds, tenant: philippa.tenant }
  var desk = Desk.editing(request), accepted = List<Text>(), has_changed = false
  for happening in happenings {
    if desk.switcher.mode is :copying(_) { break }
    match happening {
      :key(:accept) => accept_and_note(edit desk, edit accepted)
      :key(key) => desk.press_named(key.pressed)
      :paste(text) => desk.paste(text)
      :pause => desk.wait()
      :redraw(is_same_record) => {
        has_changed = not is_same_record
        shown = if is_same_record { request } else { Request { ..request, phone: "" } }
        desk.output(:source, shown.screen())
      }
    }
  }

  // The clerk then cuts each field down until it fits.
  if desk.switcher.mode is :consulting(_) { desk.press([switch_key]) }
  while desk.switcher.mode is :editing(_) {
    accept_and_note(edit desk, edit accepted)
    desk.press_named(if desk.bar().contains("can't be blank. F9") { "a" } else { "end ctrl+w" })
  }

  expect desk.has_sent_nothing()
  report = desk.copy_record()
  if has_changed {
    expect report.contains("The record changed") and desk.has_sent_nothing()
  } else {
    accepted.grow_to(5, "")
    expect report == copied_with("Contact, Work")
    expect desk.job() == "R-1|ALD-03-012|3|{accepted[0]}|020 7946 0112|{accepted[1..].join("|")}"
    expect not desk.jobs.received.has('\r') and desk.sent_to_source.is_empty()
  }
}

fn spell_out_pounds(edit desk: Desk) {
  desk.press_named("ctrl+w")
  desk.type_text("5 pounds")
}

// Returns a desk where "Tap 5 pounds" was accepted, but the form had a stray letter in it.
fn after_stray_letter() -> Desk {
  var desk = Desk.new(request: pounds)
  desk.press_named("f8 x f8")
  desk.jobs.received.clear()
  expect desk.copy_record().ends_with(offer)
  desk.press([copy_key])
  spell_out_pounds(edit desk)
  expect desk.copy_record() == "Nothing was typed. Your ref isn't empty. Press Esc to go on."
  desk
}

test "the next try opens with the accepted text, which is kept until a copy succeeds" {
  var desk = after_stray_letter()
  desk.call_up(pounds)
  expect desk.copy_record() == "Nothing was typed. Work can't take the character \"£\". {offer}"
  desk.press([copy_key])
  expect desk.window()[..2] == [earlier("Work"), "Tap 5 pounds"]
  expect desk.bar() == "It fits. {editor_keys}"

  desk.type_text(".")
  expect desk.window()[..2] == ["Correct Work:", "Tap 5 pounds."]
  expect desk.copy_record() == copied_with("Work")
  expect desk.job() == "R-1|ALD-03-012|3|ANN LEE|020 7946 0112|Tap 5 pounds.|||"

  desk.press_named("enter")
  desk.try_again(pounds)
  expect desk.window()[..2] == ["Correct Work:", "Tap £5"]
}

test "the heading says so whenever the text is the kept text, however it got there" {
  var desk = after_stray_letter()
  desk.try_again(pounds)
  desk.press_named(each("home", "a backspace", "f8 f8", "ctrl+w p o u n d s"))
  expect desk.window()[0] == earlier("Work")
  desk.press_named("end space")
  expect desk.window()[0] == "Correct Work:"
}

test "text that was kept when the form lost a key isn't typed until it's accepted again" {
  var desk = Desk.editing(pounds)
  desk.jobs.fault = :loses_key(5)
  spell_out_pounds(edit desk)
  expect desk.copy_record().contains(`Location shows "AD-03-012"`)

  desk.jobs.fault = :none_at_all
  desk.try_again(pounds)
  for _ in 0..10 { desk.wait() }
  expect desk.window()[1] == "Tap 5 pounds" and desk.has_sent_nothing()
  expect desk.copy_record() == copied_with("Work") and desk.jobs.rows[5].text == "Tap 5 pounds"
}

test "changes that weren't accepted aren't kept" {
  var desk = Desk.editing(lukasz)
  desk.press_named("home delete l f9 ctrl+w escape")
  desk.try_again(lukasz)
  expect desk.window() == [earlier("Contact"), "lukasz José", "In the form:", "LUKASZ JOSE"]
  desk.press([copy_key])
  expect desk.window()[..2] == ["Correct Tel:", "+44 20 7946 0112"]
}

test "Ctrl-R restores the record's own text, and only accepting replaces the kept text" {
  var desk = after_stray_letter()
  desk.try_again(pounds)
  desk.press_named("ctrl+r")
  expect desk.window()[..2] == ["Correct Work:", "Tap £5"]
  desk.press_named(each("escape", "f9 escape"))

  desk.try_again(pounds)
  expect desk.window()[1] == "Tap 5 pounds"
  desk.press_named("ctrl+left ctrl+w f i v e space")
  desk.jobs.fault = :loses_key(5)
  expect desk.copy_record().starts_with("Don't submit this form as it is.")

  desk.try_again(pounds)
  expect desk.window()[..2] == [earlier("Work"), "Tap five pounds"]
}

test "kept text outlasts a program, and a try that doesn't accept it" {
  var desk = Desk.editing(lukasz)
  desk.press_named("home delete l f9 home ctrl+right ctrl+w 0 f9")
  while desk.jobs.received.is_empty() { desk.wait() }
  desk.switcher.handle_exit(:destination, "has ended")
  desk.wait()
  expect desk.bar() == "Don't submit this form as it is. Jobs has ended. Press Esc to go on."

  desk.press_named("escape enter")
  desk.try_again(lukasz)
  desk.press_named(each("escape", "f9 escape"))
  desk.try_again(lukasz)
  expect desk.window()[..2] == [earlier("Contact"), "lukasz José"]
  desk.press([copy_key])
  expect desk.window()[..2] == [earlier("Tel"), "020 7946 0112"]
  expect desk.copy_record() == copied_with("Contact, Tel")
  expect desk.job() == "R-1|ALD-03-012|3|LUKASZ JOSE|020 7946 0112|Tap drips.|||"
}

test "another record doesn't get the kept text, and its own failed copy doesn't replace it" {
  other = each(
    Request { number: "R-2", tenant: "Bob Ray", details: ["Door £5"] },
    Request { ..pounds, number: "R-2" },
    Request { ..pounds, phone: "" },
  )

  var desk = after_stray_letter()
  desk.try_again(other)
  expect desk.window()[..2] == ["Correct Work:", other.details[0]]
  desk.press_named("ctrl+w ctrl+w x f9 escape")

  desk.try_again(pounds)
  expect desk.window()[..2] == [earlier("Work"), "Tap 5 pounds"]
  desk.try_again(other)
  expect desk.window()[..2] == [earlier("Work"), "x"]
}

test "a record that fits is copied as it stands, and its success ends all kept text" {
  var desk = after_stray_letter()
  desk.call_up(Request {})
  expect desk.copy_record() == copied and desk.jobs.rows[5].text == "Tap drips."
  desk.try_again(pounds)
  expect desk.window()[..2] == ["Correct Work:", "Tap £5"]
}

test "each field's kept text has to be drawn before it can be accepted" {
  var desk = Desk.editing(lukasz)
  desk.press_named("home delete l f9 home ctrl+right ctrl+w 0 f9")
  desk.call_up(lukasz)
  expect desk.copy_record().ends_with(offer)

  for field in ["Contact", "Tel"] {
    desk.press_ahead(3)
    for _ in 0..10 { desk.wait() }
    expect desk.window()[0] == earlier(field) and desk.has_sent_nothing()
  }

  expect desk.copy_record() == copied_with("Contact, Tel")
}

test "at a field with no kept text, the clerk can type ahead of the window" {
  var desk = Desk.new(request: pounds)
  _ = desk.copy_record()
  events: List<tui.Event> = [:key(:function(9), :plain), :key(:char('w'), :ctrl)]
  for event in events { desk.switcher.handle_input(event, desk.now) }
  expect desk.copy_record() == copied_with("Work") and desk.jobs.rows[5].text == "Tap"
}

// How a try ends once its last field has been accepted.
type Ending = success | stop | stray_letter | lost_key | record_changes | program_ends

// The clerk gives the fields new text in turn, and accepts this many of the two.
data Try { is_other_record: Bool, accepted: AcceptedCount, ending: Ending }

type AcceptedCount = Int where 0 <= it <= 2
type Tries = List<Try> where it.size <= 8

fn end_try(edit desk: Desk, ending: Ending) {
  match ending {
    :success => {}
    :stop => desk.press([escape])
    :stray_letter => desk.jobs.obey('x')
    :lost_key => desk.jobs.fault = :loses_key(5)
    :record_changes => desk.output(:source, pounds.screen())
    :program_ends => desk.switcher.handle_exit(:destination, "has ended")
  }

  desk.draw_form()
  expect (desk.copy_record() == copied_with("Contact, Tel")) == (ending is :success)
  desk.jobs.fault = :none_at_all
  if ending is :program_ends { desk.press_named("escape f8 enter") }
}

test "over any run of tries, a field opens with what was last accepted for its own record" (
  tries: Tries,
) {
  var desk = Desk.new(), kept = Map<(Text, Text), Text>()
  for number, attempt in tries {
    request = if attempt.is_other_record { Request { ..lukasz, number: "R-2" } } else { lukasz }
    desk.try_again(request)
    fields: List<(Text, Text)> = [("Contact", request.tenant), ("Tel", request.phone)]
    for position, (field, original) in fields {
      expected: List<Text> = if kept.get((request.number, field)) is some(text) {
        [earlier(field), text]
      } else {
        ["Correct {field}:", original]
      }

      expect desk.window()[..2] == expected and desk.has_sent_nothing()
      desk.press_named("ctrl+w ".repeat(4))
      desk.type_text("{position}.{number}")
      if position == attempt.accepted { break }
      desk.press([copy_key])
      kept[(request.number, field)] = "{position}.{number}"
    }

    if attempt.accepted < 2 { continue }
    end_try(edit desk, attempt.ending)
    if attempt.ending is :success {
      expect desk.job() == "{request.number}|ALD-03-012|3|0.{number}|1.{number}|Tap drips.|||"
      kept.clear()
    }
  }
}

fn cannot_follow(name: Str) -> Text {
  "Nothing was typed. {name} draws its screen in a way that carry can't follow. Press Esc to go on."
}

// A selective erase leaves these alone.
const protected_labels = `^[1"q` + labels + `^[0"q`

const ann = Request { details: ["Tap drips. Key is under the mat"] }

const bob = Request {
  number: "R-2",
  tenant: "Bob Ray",
  phone: "",
  apartment: "7",
  details: ["Door stuck"],
}

const bobs_job = "R-2|ALD-03-007|3|BOB RAY||Door stuck|||"

fn showing_ann() -> Desk {
  var desk = Desk.new()
  desk.output(:source, "^[2J{protected_labels}{ann.values()}")
  desk
}

test "a record isn't copied after a selective erase, or one of a rectangle" {
  erasing = each("^[?2J", "^[?K", "^[AREA$z", `^[AREA${`, "^[32;AREA$x")
  var desk = showing_ann()
  desk.output(:source, at_each_value(erasing) + bob.values(), each(1, 4096))
  expect desk.copy_record() == cannot_follow("Tenancy") and desk.has_sent_nothing()
}

test "a pound sign in the British character set isn't copied as #" {
  var desk = showing_ann()
  desk.output(:source, "^[5;13H^[KTap ^(A#^(B5{to_prompt}", each(1, 4096))
  expect desk.copy_record() == `Nothing was typed. Work can't take the character "£". ` + offer
}

test "a record is copied once it's been cleared in the ordinary way" {
  clearing = each(
    "^[?2J^[2J{protected_labels}",
    at_each_value("^[1;31m^]0;Bob’s request\u{7}\u{7}^[5 q^[WIDTHX^[m"),
  )

  var desk = showing_ann()
  desk.output(:source, clearing + bob.values(), each(1, 4096))
  expect desk.copy_record() == copied and desk.job() == bobs_job
}

test "a form that can't be followed is refused until it's cleared or started again" {
  var desk = Desk.new()
  desk.output(:destination, "^[?K")
  desk.draw_form()
  expect desk.copy_record() == cannot_follow("Jobs") and desk.has_sent_nothing()
  desk.press([escape])
  expect desk.copy_record() == cannot_follow("Jobs") and desk.has_sent_nothing()

  desk.press([escape])
  if each(false, true) {
    desk.switcher.handle_exit(:destination, "has ended")
    desk.press([switch_key, "\r", switch_key])
  } else {
    desk.output(:destination, "^[2J")
  }

  desk.draw_form()
  expect desk.copy_record() == copied
}

test "a copy stops typing once either screen can't be followed" {
  (side, name) = each((Side.source, "Tenancy"), (Side.destination, "Jobs"))
  var desk = Desk.new()
  desk.press([copy_key])
  while desk.jobs.received.is_empty() { desk.wait() }

  desk.output(side, "^[?K")
  desk.wait()
  expect desk.jobs.received == "R-1".bytes
  expect desk.bar()
    == cannot_follow(name).replace("Nothing was typed.", "Don't submit this form as it is.")
}

test "a screen that's cleared before it has settled isn't refused" {
  var desk = showing_ann()
  desk.output(:source, "^[?2J")
  desk.press([copy_key])
  desk.switcher.advance(desk.now)
  desk.output(:source, "^[2J{protected_labels}{bob.values()}")
  expect desk.copy_record() == copied and desk.job() == bobs_job
}

// Output that begins at Ann's details, and the details that an xterm then shows. LABELS stands for
// drawing the rest of her request again.
const redrawings: List<(Text, Text)> = [
  ("^[?KLeak", "Leak"),
  ("^[?JLeak^[9HCommand:", "Leak"),
  ("\u{9b}KLeak", "Leak"),
  ("^[?\u{0}0\u{7f}KLeak", "Leak"),
  ("^]0;title^[?KLeak", "Leak"),
  ("^]0;title\u{9c}Leak^[K", "Leak"),
  ("^[K^Pzz\u{7}no^\\Leak", "Leak"),
  ("^[5;16;5;80$z", "Tap"),
  ("^[6;16;6;80;1;5;16;1$v", "Tap"),
  ("^[5;6r^[5;13H^[11'~^[r", "Key is under the mat"),
  ("^[5;6r^[5;16H^[70'}^[r", "Tap"),
  ("^[5;6r^[11 @^[r^[5HDetails:    ", "Key is under the mat"),
  ("^[5;6r^[70 A^[r^[5H^[12XDetails:^[5;13HLeak^[5;70H^[K", "Leak"),
  ("^[?69h^[13;22s^[5;13H^[10P^[?69l^[5;13HLeak.", "Leak. Key is under the mat"),
  ("^[?45h^[6H\u{8}^[64D^[K", "Tap"),
  ("^[?1048h^[7H^[?1048l^[KLeak", "Leak"),
  ("^7^[7H^[?1049l^[KLeak", "Leak"),
  ("^[?1049hLABELSold text^[?1049hLABELSLeak", "Leak"),
  ("^[7H^[?47h^[5;13H^[?47l^[KLeak", "Leak"),
  ("^[?40h^[?3lLABELSLeak", "Leak"),
  ("^[?6s^[3;20r^[?6h^[?6r^[5;13H^[KLeak^[?6l", "Leak"),
  ("^[?2l^KLeak^<", "Leak"),
  ("^[5iPrinted^[4i", "Tap drips. Key is under the mat"),
  ("^[K^)A\u{e}#\u{f}5", "£5"),
  ("^[K^*A^N#5", "£5"),
  ("^[K^+A^o#\u{f}5", "£5"),

  // What one screen lost isn't made good by clearing the other.
  ("^[?KLeak^[?1049h^[2J^[?1049l", "Leak"),
  ("^[?47hLABELSLeak^[?47l^[2J^[?47hLABELS^[5;18Hhere", "Leak here"),

  // Nor does clearing the screen end a mode.
  ("^(A^[2JLABELS#5", "£5"),
  ("^(K^[2JLABELST}r", "Tür"),
  ("^(A^7^(B^[2JLABELS^8#5", "£5"),
  ("^(A^[?1049h^(B^7^[?1049l^[2JLABELS#5", "£5"),
  ("^%@^[2JLABELS£5", "Â£5"),
  ("^[?69h^[1;70s^[2JLABELSTap^[5;71H12^[5;16H^[99P", "Tap 12"),
  ("^[?45h^[2JLABELSTap drips^[6H\u{8}^[64D^[K", "Tap"),
]

test "however the details are drawn again, they're read as an xterm shows them or refused" {
  (output, details) = each(redrawings)
  rest = protected_labels + Request { ..ann, details: [] }.values() + "^[5;13H"
  var desk = showing_ann(), plain = Desk.new(request: Request { details: [details] })
  desk.output(:source, "^[5;13H{output.replace("LABELS", rest)}{to_prompt}", each(1, 4096))

  report = desk.copy_record()
  if report == cannot_follow("Tenancy") {
    expect desk.has_sent_nothing()
  } else {
    expect report == plain.copy_record() and desk.job() == plain.job()
  }
}

const textless_controls: List<Text> = [
  "\u{7}",
  "\u{0}",
  "\u{e}\u{f}",
  "\u{99}",
  "^[38;5;8m",
  "^[38:2::1:2:3;4:3;5m",
  "^(B^[m",
  "^[3 q",
  "^]2;Über [?2J\u{7}",
  "^]8;;link^\\",
  "^]4;1;rgb:ff/00/00^\\",
  "^P$qm^\\",
  "^P+q544e^\\",
  "^_x^\\",
  "^[22;0;0t",
  "^[?5h^[?5l",
  "^[?25l^[?12;25h",
  "^[?1h^=",
  "^[?1l^>",
  "^[?1006;1000h",
  "^[?2004h",
  "^[?1001s^[?1001r",
  "^[?2026h^[?2026l",
  "^[!p^[?3;4l^[4l",
  "^[>4;2m",
  "^[>1u",
  "^[<u",
  "^[?u",
  "^[c",
  "^[>c",
  "^[6n",
  "^[?7$p",
  `^[1"q`,
  `^[62;1"p`,
  "^[1;1;5;80;7$r",
  "^[2*x",
  "^V^W",
  "^[3J",
  "^[1q",
  "^)0",
  "^)K",
  "^*A",
  "^(K^(B",
  "^%G",
  "^ F",
  "^#5",
  "^[?40h",
  "^[?45h",
  "^[?69h",
  "^[?69l",
  "^[i",
  "^[1;2;3;4;5T",
  "^[?2\u{18}",
]

test "a control that changes no text never causes a refusal" {
  var desk = showing_ann()
  desk.output(:source, at_each_value("^[WIDTHX") + each(textless_controls) + bob.values())
  expect desk.copy_record() == copied and desk.job() == bobs_job
}
