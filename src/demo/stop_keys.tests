// The key that stops a copy, and dismisses a report.
import json
import extra/tui
import ../helpers { Fault, copy_key, demo_with_keys, switch_key }
import ../office { Office }
import ./desk { Desk, bytes_of, escape }
import ./jobs { Jobs, ctrl_u }

const ctrl_g = "\u{7}"

test "where Esc submits, only the office's stop key dismisses a report or stops a copy" {
  var desk = Desk.new(demo_with_keys("escape", "ctrl+g"), jobs: Jobs { fault: :loses_key(5) })
  report = desk.copy_record()
  expect report
    == `Don't submit this form as it is. Location shows "AD-03-012" instead of "ALD-03-012". `
      + "Press Ctrl-G to go on."

  desk.press([escape, escape])
  expect desk.bar() == report
  desk.press([ctrl_g])
  expect desk.bar() == "Jobs | F8: switch to Tenancy"
  expect desk.jobs.received == "R-1\tALD-03-012".bytes

  desk.press([ctrl_u, switch_key, copy_key, escape])
  expect desk.bar() == "Reading the record. Ctrl-G stops."
  while desk.jobs.rows[0].text.is_empty() { desk.wait() }

  desk.press([escape])
  expect desk.bar() == "Filling in the form. Ctrl-G stops."
  desk.press([ctrl_g])
  expect desk.bar()
    == "Don't submit this form as it is. You stopped the copy. Press Ctrl-G to go on."
  expect desk.jobs.received == "R-1\tALD-03-012{ctrl_u}R-1".bytes and desk.sent_to_source.is_empty()
}

const key_names: List<Text> = [
  "escape", "ctrl+[", "alt+escape", "enter", "ctrl+m", "ctrl+j", "alt+enter", "ctrl+alt+j",
  "ctrl+s", "ctrl+shift+s", "ctrl+alt+s", "alt+s", "f5", "shift+f5", "alt+f5", "home", "f8", "f9",
]

// Lists the keys that a curses program reads. To it, Alt-S is Esc and then S, and Ctrl-J is Enter.
fn keys_read(bytes: [u8]) -> Text {
  var parser = tui.InputParser.new(64), listed = ""
  parser.push(bytes.replace("\n", "\r"))
  parser.flush()
  while parser.next_without_alt() is some(event) {
    listed.add("<{tui.Keystroke.from_event(event) else panic("it's a key")}>")
  }

  listed
}

test "whenever and however often it's pressed, the key that the bar names submits nothing" {
  submit_key = each(key_names)
  for stop_key in key_names + [""] {
    file = demo_with_keys(submit_key, stop_key)
    if json.decode_strict<Office>(file) fails _ { continue }

    // The clerk reads the bar, and presses its key three times, now or once the copy is over.
    moments: List<(Fault, Bool)> = [
      (:none_at_all, false),
      (:none_at_all, true),
      (:loses_key(0), true),
    ]
    for (fault, is_late) in moments {
      var desk = Desk.new(file, jobs: Jobs { fault })
      desk.press([copy_key])
      desk.wait()
      key = desk.advised_key()
      while is_late and desk.switcher.mode is :copying(_) { desk.wait() }
      if desk.switcher.mode is :failed(..) { expect desk.advised_key() == key }

      desk.press([key, key, key])
      expect desk.switcher.mode is :idle(none) and desk.jobs.received.ends_with(key)
      expect not keys_read(desk.jobs.received).contains(keys_read(bytes_of(submit_key)))
    }
  }
}

test "a stop key is only refused if it could submit, is a hotkey or couldn't be one" {
  (submit_key, stop_key) = (each(key_names), each(key_names))
  if submit_key == "f8" or submit_key == "f9" { return }

  twice = bytes_of(stop_key) + bytes_of(stop_key)
  escape_submits = submit_key == "escape" or submit_key == "ctrl+["
  is_usable = not ["ctrl+[", "alt+escape", "ctrl+m", "ctrl+shift+s", "f8", "f9"].has(stop_key)
    and not keys_read(twice).contains(keys_read(bytes_of(submit_key)))
    and not (escape_submits and twice.starts_with(escape))
    and stop_key != "alt+{submit_key}"
  expect (json.decode_strict<Office>(demo_with_keys(submit_key, stop_key)) fails _) == not is_usable
}
