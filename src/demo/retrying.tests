// Trying a copy again, with the text that was kept from an earlier try.
import extra/tui
import ../helpers { copy_key }
import ./desk { Desk, copied, copied_with, editor_keys, escape, kept_heading, offer }
import ./tenancy { Request, lukasz, pounds }

fn spell_out_pounds(edit desk: Desk) {
  desk.press_named("ctrl+w")
  desk.type_text("5 pounds")
}

// Returns a desk where "Tap 5 pounds" was accepted, but the form had a stray letter in it.
fn after_stray_letter() -> Desk {
  var desk = Desk.new(request: pounds)
  desk.press_named("f8 x f8")
  desk.jobs.received.clear()
  expect desk.copy_record().ends_with(offer)
  desk.press([copy_key])
  spell_out_pounds(edit desk)
  expect desk.copy_record() == "Nothing was typed. Your ref isn't empty. Press Esc to go on."
  desk
}

test "the next try opens with the accepted text, which is kept until a copy succeeds" {
  var desk = after_stray_letter()
  desk.call_up(pounds)
  expect desk.copy_record() == "Nothing was typed. Work can't take the character \"£\". {offer}"
  desk.press([copy_key])
  expect desk.window()[..2] == [kept_heading("Work"), "Tap 5 pounds"]
  expect desk.bar() == "It fits. {editor_keys}"

  desk.type_text(".")
  expect desk.window()[..2] == ["Correct Work:", "Tap 5 pounds."]
  expect desk.copy_record() == copied_with("Work")
  expect desk.job() == "R-1|ALD-03-012|3|ANN LEE|020 7946 0112|Tap 5 pounds.|||"

  desk.press_named("enter")
  desk.try_again(pounds)
  expect desk.window()[..2] == ["Correct Work:", "Tap £5"]
}

test "the heading says so whenever the text is the kept text, however it got there" {
  var desk = after_stray_letter()
  desk.try_again(pounds)
  desk.press_named(each("home", "a backspace", "f8 f8", "ctrl+w p o u n d s"))
  expect desk.window()[0] == kept_heading("Work")
  desk.press_named("end space")
  expect desk.window()[0] == "Correct Work:"
}

test "text that was kept when the form lost a key isn't typed until it's accepted again" {
  var desk = Desk.editing(pounds)
  desk.jobs.fault = :loses_key(5)
  spell_out_pounds(edit desk)
  expect desk.copy_record().contains(`Location shows "AD-03-012"`)

  desk.jobs.fault = :none_at_all
  desk.try_again(pounds)
  for _ in 0..10 { desk.wait() }
  expect desk.window()[1] == "Tap 5 pounds" and desk.has_sent_nothing()
  expect desk.copy_record() == copied_with("Work") and desk.jobs.rows[5].text == "Tap 5 pounds"
}

test "changes that weren't accepted aren't kept" {
  var desk = Desk.editing(lukasz)
  desk.press_named("home delete l f9 ctrl+w escape")
  desk.try_again(lukasz)
  expect desk.window() == [kept_heading("Contact"), "lukasz José", "In the form:", "LUKASZ JOSE"]
  desk.press([copy_key])
  expect desk.window()[..2] == ["Correct Tel:", "+44 20 7946 0112"]
}

test "Ctrl-R restores the record's own text, and only accepting replaces the kept text" {
  var desk = after_stray_letter()
  desk.try_again(pounds)
  desk.press_named("ctrl+r")
  expect desk.window()[..2] == ["Correct Work:", "Tap £5"]
  desk.press_named(each("escape", "f9 escape"))

  desk.try_again(pounds)
  expect desk.window()[1] == "Tap 5 pounds"
  desk.press_named("ctrl+left ctrl+w f i v e space")
  desk.jobs.fault = :loses_key(5)
  expect desk.copy_record().starts_with("Don't submit this form as it is.")

  desk.try_again(pounds)
  expect desk.window()[..2] == [kept_heading("Work"), "Tap five pounds"]
}

test "kept text outlasts a program, and a try that doesn't accept it" {
  var desk = Desk.editing(lukasz)
  desk.press_named("home delete l f9 home ctrl+right ctrl+w 0 f9")
  while desk.jobs.received.is_empty() { desk.wait() }
  desk.switcher.handle_exit(:destination, "has ended")
  desk.wait()
  expect desk.bar() == "Don't submit this form as it is. Jobs has ended. Press Esc to go on."

  desk.press_named("escape enter")
  desk.try_again(lukasz)
  desk.press_named(each("escape", "f9 escape"))
  desk.try_again(lukasz)
  expect desk.window()[..2] == [kept_heading("Contact"), "lukasz José"]
  desk.press([copy_key])
  expect desk.window()[..2] == [kept_heading("Tel"), "020 7946 0112"]
  expect desk.copy_record() == copied_with("Contact, Tel")
  expect desk.job() == "R-1|ALD-03-012|3|LUKASZ JOSE|020 7946 0112|Tap drips.|||"
}

test "another record doesn't get the kept text, and its own failed copy doesn't replace it" {
  other = each(
    Request { number: "R-2", tenant: "Bob Ray", details: ["Door £5"] },
    Request { ..pounds, number: "R-2" },
    Request { ..pounds, phone: "" },
  )

  var desk = after_stray_letter()
  desk.try_again(other)
  expect desk.window()[..2] == ["Correct Work:", other.details[0]]
  desk.press_named("ctrl+w ctrl+w x f9 escape")

  desk.try_again(pounds)
  expect desk.window()[..2] == [kept_heading("Work"), "Tap 5 pounds"]
  desk.try_again(other)
  expect desk.window()[..2] == [kept_heading("Work"), "x"]
}

test "a record that fits is copied as it stands, and its success ends all kept text" {
  var desk = after_stray_letter()
  desk.call_up(Request {})
  expect desk.copy_record() == copied and desk.jobs.rows[5].text == "Tap drips."
  desk.try_again(pounds)
  expect desk.window()[..2] == ["Correct Work:", "Tap £5"]
}

test "each field's kept text has to be drawn before it can be accepted" {
  var desk = Desk.editing(lukasz)
  desk.press_named("home delete l f9 home ctrl+right ctrl+w 0 f9")
  desk.call_up(lukasz)
  expect desk.copy_record().ends_with(offer)

  for field in ["Contact", "Tel"] {
    desk.press_ahead(3)
    for _ in 0..10 { desk.wait() }
    expect desk.window()[0] == kept_heading(field) and desk.has_sent_nothing()
  }

  expect desk.copy_record() == copied_with("Contact, Tel")
}

test "at a field with no kept text, the clerk can type ahead of the window" {
  var desk = Desk.new(request: pounds)
  _ = desk.copy_record()
  events: List<tui.Event> = [:key(:function(9), :plain), :key(:char('w'), :ctrl)]
  for event in events { desk.switcher.handle_input(event, desk.now) }
  expect desk.copy_record() == copied_with("Work") and desk.jobs.rows[5].text == "Tap"
}

// How a try ends once its last field has been accepted.
type Ending = success | stop | stray_letter | lost_key | record_changes | program_ends

// The clerk gives the fields new text in turn, and accepts this many of the two.
data Try { is_other_record: Bool, accepted: AcceptedCount, ending: Ending }

type AcceptedCount = Int where 0 <= it <= 2
type Tries = List<Try> where it.size <= 8

fn end_try(edit desk: Desk, ending: Ending) {
  match ending {
    :success => {}
    :stop => desk.press([escape])
    :stray_letter => desk.jobs.obey('x')
    :lost_key => desk.jobs.fault = :loses_key(5)
    :record_changes => desk.output(:source, pounds.screen())
    :program_ends => desk.switcher.handle_exit(:destination, "has ended")
  }

  desk.draw_form()
  expect (desk.copy_record() == copied_with("Contact, Tel")) == (ending is :success)
  desk.jobs.fault = :none_at_all
  if ending is :program_ends { desk.press_named("escape f8 enter") }
}

test "over any run of tries, a field opens with what was last accepted for its own record" (
  tries: Tries,
) {
  var desk = Desk.new(), kept = Map<(Text, Text), Text>()
  for number, attempt in tries {
    request = if attempt.is_other_record { Request { ..lukasz, number: "R-2" } } else { lukasz }
    desk.try_again(request)
    fields: List<(Text, Text)> = [("Contact", request.tenant), ("Tel", request.phone)]
    for position, (field, original) in fields {
      expected: List<Text> = if kept.get((request.number, field)) is some(text) {
        [kept_heading(field), text]
      } else {
        ["Correct {field}:", original]
      }

      expect desk.window()[..2] == expected and desk.has_sent_nothing()
      desk.press_named("ctrl+w ".repeat(4))
      desk.type_text("{position}.{number}")
      if position == attempt.accepted { break }
      desk.press([copy_key])
      kept[(request.number, field)] = "{position}.{number}"
    }

    if attempt.accepted < 2 { continue }
    end_try(edit desk, attempt.ending)
    if attempt.ending is :success {
      expect desk.job() == "{request.number}|ALD-03-012|3|0.{number}|1.{number}|Tap drips.|||"
      kept.clear()
    }
  }
}
