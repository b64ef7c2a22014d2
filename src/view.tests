import json
import ./glyphs
import ./helpers { office_file }
import ./planning { FieldText }
import ./transfer { Offer }

const start = MonotonicTime.distant_past() + 1h

// Presses the hotkey on this tenant's request, with a form that answers no keys.
fn after_copying(tenant: Str) -> Switcher {
  var switcher = Switcher.new(json.decode_strict<Office>(office_file))
  record = "REPAIR\r\nTenant: {tenant}\r\nBlock: Alder\r\nDetails: Tap\r\nCommand: "
  switcher.handle_output(:source, record, start)
  switcher.handle_output(:destination, "NEW JOB\r\nSite:\r\nName:\r\nWork:\u{1b}[2;7H", start)
  switcher.handle_input(:key(:function(9), :plain), start)
  for second in 1..20 { switcher.advance(start + 1s * second) }

  switcher
}

test "a failure is reported in red, even in a window that's too small for the program" {
  (tenant, report) = each(
    ("Ann Okafor", `Nothing was typed. Name has no room for "Okafor".`),
    ("Ann", `Don't submit this form as it is. Site shows "" instead of "ALD".`),
  )

  frame = draw(after_copying(tenant), each((80, 21), (80, 20), (30, 10)))
  red = frame.runs().flat_map(row => row.filter(run => run.style.background is :red))
  expect red.flat_map(run => run.text.words().map(word => Text(word))).join(" ")
    == "{report} Press Esc to go on."
}

test "only a checked copy gets a green bar" {
  switcher = after_copying("Ann")
  hint = each(Hint.key_help, Hint.wrong_program, Hint.copied([]), Hint.copied(["Name"]))
  expect (hint_bar(switcher, hint).style.background is :green) == (hint is :copied(_))
}

test "the stop key is named as it's printed on a keyboard" {
  (written, name) = each(
    ("escape", "Esc"),
    ("f7", "F7"),
    ("ctrl+g", "Ctrl-G"),
    ("ctrl+alt+pageup", "Ctrl-Alt-Pageup"),
    ("alt++", "Alt-+"),
  )

  expect tui.Keystroke.read(written).map(key => stop_key_name(key)) == name
}

fn editor_for_work(text: Str) -> Editor {
  Editor.new(Offer { reason: "", record: Map(), fields: [FieldText { index: 2, text }] })
}

// Work is 10 columns wide.
fn office_with_work_rows(rows: Int) -> Office {
  json.decode_strict<Office>(office_file.replace(`"rows": 3`, "\"rows\": {rows}"))
}

test "the cursor is in sight and on its own character, whatever the window's size" {
  office = office_with_work_rows(3)
  filler = each("word ", "x", " ", "王", "e\u{301}")
  for count in [0, 18, 19, 20, 79, 80, 700, 3000] {
    var editor = editor_for_work("#" + filler.repeat(700))
    editor.handle_input(:key(:home, :plain))
    editor.handle_input(:paste(filler.repeat(count)))
    for size in [(80, 24), (20, 6), (7, 3), (200, 50), (5, 2)] {
      frame = draw_editor(editor, office, size)
      (column, row) = frame.cursor else panic("it's shown")
      expect glyphs.cells(frame.text().lines()[row]).get(column) == "#"
    }
  }
}

test "spaces at the end don't take the cursor past the window's edge" {
  editor = editor_for_work("word" + " ".repeat(each(0..50)))
  frame = draw_editor(editor, office_with_work_rows(3), (20, 24))
  expect frame.cursor is some((column, _)) and column < 20
}

test "the editor can be drawn in a window with no room for it" {
  size = (each(0..4), each(0..4))
  expect draw_editor(editor_for_work("王 x"), office_with_work_rows(3), size).rows == size.1
}

fn numbered_words(count: Size) -> List<Text> { List.filled_by(count, index => "word-{index + 1}") }

test "long text scrolls, so that all of the rows can be seen" {
  words = numbered_words(20)
  text = draw_editor(editor_for_work(words.join(" ")), office_with_work_rows(30), (80, 24)).text()
  expect text.lines()[1].ends_with("word-19 word-20")
  expect text.lines()[2..23].join(" ") == "In the form: {words.join(" ")}"
  expect text.lines()[23].starts_with(" It fits.")
}

test "rows that can't all be seen follow the cursor, and say which they are" {
  words = numbered_words(30)
  (steps_back, first) = each((0, 12), (15, 5), (30, 0))
  var editor = editor_for_work(words.join(" "))
  for _ in 0..steps_back { editor.handle_input(:key(:left, :ctrl)) }

  text = draw_editor(editor, office_with_work_rows(40), (80, 24)).text()
  expect text.lines()[4] == "In the form, rows {first + 1} to {first + 18} of 30:"
  expect text.lines()[5..23].join(" ") == words[first..first + 18].join(" ")
}
