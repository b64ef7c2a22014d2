import json
import ./helpers { office_file }
import ./office { Office }

const start = MonotonicTime.distant_past() + 1h

// Presses the hotkey on this tenant's request, with a form that answers no keys.
fn after_copying(tenant: Str) -> Switcher {
  var switcher = Switcher.new(json.decode_strict<Office>(office_file))
  record = "REPAIR\r\nTenant: {tenant}\r\nBlock: Alder\r\nDetails: Tap\r\nCommand: "
  switcher.handle_output(:source, record, start)
  switcher.handle_output(:destination, "NEW JOB\r\nSite:\r\nName:\r\nWork:\u{1b}[2;7H", start)
  switcher.handle_input(:key(:function(9), :plain), start)
  for second in 1..20 { switcher.advance(start + 1s * second) }

  switcher
}

test "a failure is reported in red, even in a window that's too small for the program" {
  (tenant, report) = each(
    ("Ann Okafor", `Nothing was typed. Name has no room for "Okafor".`),
    ("Ann", `Don't submit this form as it is. Site shows "" instead of "ALD".`),
  )

  frame = draw(after_copying(tenant), each((80, 21), (80, 20), (30, 10)))
  red = frame.runs().flat_map(row => row.filter(run => run.style.background is :red))
  expect red.flat_map(run => run.text.words().map(word => Text(word))).join(" ")
    == "{report} Press Esc to go on."
}

test "only a checked copy gets a green bar" {
  switcher = after_copying("Ann")
  hint = each(Hint.key_help, Hint.wrong_program, Hint.copied([]), Hint.copied(["Name"]))
  expect (hint_bar(switcher, hint).style.background is :green) == (hint is :copied(_))
}

test "the stop key is named as it's printed on a keyboard" {
  (written, name) = each(
    ("escape", "Esc"),
    ("f7", "F7"),
    ("ctrl+g", "Ctrl-G"),
    ("ctrl+alt+pageup", "Ctrl-Alt-Pageup"),
    ("alt++", "Alt-+"),
  )

  expect tui.Keystroke.read(written).map(key => stop_key_name(key)) == name
}
