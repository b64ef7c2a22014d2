// Draws the window: the visible program's screen or the editor, and a bar below it.
import unicode
import extra/tui
import ./editor { Editor }
import ./form { Verdict }
import ./office { Office }
import ./switcher { Hint, Switcher }

const plain_bar = tui.Style { reverse: true }
const success_bar = tui.Style { color: :black, background: :green }
const failure_bar = tui.Style { color: :numbered(15), background: :red, bold: true }
const warning_bar = tui.Style { color: :black, background: :yellow }
const heading = tui.Style { bold: true }

data Bar { text: Text, style: tui.Style }

pub fn draw(switcher: Switcher, size: (Int, Int)) -> tui.Frame {
  if switcher.mode is :editing(editor) { return draw_editor(editor, switcher.office, size) }

  var frame = tui.Frame.new(size)
  screen = switcher.terminal(switcher.visible).pane.frame(0)
  frame.put_frame(0, 0, screen)
  frame.cursor = screen.cursor

  // In a window with no spare row, the bar only covers the screen when it has something to say.
  if news(switcher, frame) is some(bar) {
    put_bar(edit frame, bar)
  } else if frame.rows > screen.rows {
    put_bar(edit frame, Bar { text: key_help(switcher), style: plain_bar })
  }

  frame
}

fn news(switcher: Switcher, frame: tui.Frame) -> Bar? {
  stop = stop_key_name(switcher.office.stop_key)
  match switcher.mode {
    :idle(hint) => warning(switcher, frame) else hint.map(which => hint_bar(switcher, which))
    :copying(transfer) => {
      doing = if transfer.has_read_record() { "Filling in the form" } else { "Reading the record" }
      Bar { text: "{doing}. {stop} stops.", style: warning_bar }
    }
    :failed(reason, has_typed) => Bar { text: report(reason, has_typed, stop), style: failure_bar }
    :offering(offer) => {
      correct = key_name(switcher.office.copy_key)
      Bar {
        text: "{report(offer.reason, false, stop)} Press {correct} to correct it.",
        style: failure_bar,
      }
    }
    :consulting(_) => {
      back = key_name(switcher.office.switch_key)
      Bar { text: "{back} returns to the editor. {stop} stops.", style: warning_bar }
    }
    :editing(_) => none
  }
}

fn report(reason: Str, has_typed: Bool, stop: Str) -> Text {
  result = if has_typed { "Don't submit this form as it is." } else { "Nothing was typed." }
  "{result} {reason} Press {stop} to go on."
}

fn hint_bar(switcher: Switcher, hint: Hint) -> Bar {
  match hint {
    :key_help => Bar { text: key_help(switcher), style: plain_bar }
    :wrong_program => {
      office = switcher.office
      text =
        "To copy a record, first press {key_name(office.switch_key)} to show {office.source.name}."
      Bar { text, style: warning_bar }
    }
    :copied(corrected) => {
      changes = if corrected.is_empty() {
        ""
      } else {
        ", with your changes to {corrected.join(", ")}"
      }

      submit = key_name(switcher.office.form.keys.value.submit_key.key)
      Bar {
        text: "Copied and checked{changes}. Look it over, and press {submit} to submit it.",
        style: success_bar,
      }
    }
  }
}

fn warning(switcher: Switcher, frame: tui.Frame) -> Bar? {
  program = switcher.office.program(switcher.visible)
  if switcher.terminal(switcher.visible).ending is some(ending) {
    text = "{program.name} {ending}. Enter starts it again. To leave, end both programs."
    return Bar { text, style: warning_bar }
  }

  if frame.columns < program.columns or frame.rows < program.rows {
    text = "{program.name} needs a window of {program.columns} by {program.rows}."
    return Bar { text, style: warning_bar }
  }

  none
}

fn key_help(switcher: Switcher) -> Text {
  office = switcher.office
  here = office.program(switcher.visible).name
  there = office.program(switcher.visible.other).name
  help = "{here} | {key_name(office.switch_key)}: switch to {there}"
  if switcher.visible is :source {
    "{help} | {key_name(office.copy_key)}: copy this record"
  } else {
    help
  }
}

fn draw_editor(editor: Editor, office: Office, size: (Int, Int)) -> tui.Frame {
  var frame = tui.Frame.new(size)
  place = editor.field(office.form).place.value
  preview = editor.preview(office.form)
  (text, (column, row)) = editor.draft.input.rows(frame.columns)

  frame.put(0, 0, "Correct {place.caption()}:", heading)
  for index, runs in text { frame.put_row(0, index + 1, runs) }
  frame.cursor = (column, row + 1)

  frame.put(0, text.size + 1, "In the form:", heading)
  style = tui.Style { underline: true, dim: preview.verdict is not :fits }
  for index, typed in preview.rows {
    frame.put(0, text.size + 2 + index, unicode.pad_end(typed, place.width), style)
  }

  put_bar(edit frame, editor_bar(office, place.caption(), preview.verdict))
  frame
}

fn editor_bar(office: Office, caption: Str, verdict: Verdict) -> Bar {
  keys = "{key_name(office.copy_key)} accepts. {key_name(office.switch_key)} shows "
    + "{office.source.name}. {stop_key_name(office.stop_key)} stops."
  match verdict {
    :fits => Bar { text: "It fits. {keys}", style: warning_bar }
    :blank => Bar { text: "{caption} can't be blank. {keys}", style: failure_bar }
    :refused(problem) => Bar { text: "{problem} {keys}", style: failure_bar }
  }
}

fn key_name(key: tui.Keystroke) -> Text { key.text().upper_ascii() }

// Such as Esc or Ctrl-G.
fn stop_key_name(key: tui.Keystroke) -> Text {
  if key.key is :escape { return "Esc" }
  var name = ""
  for character in key.text().chars {
    begins_word = name.is_empty() or name.ends_with("-")
    name.push_char(
      if begins_word { character.upper_ascii() } else if character == '+' { '-' } else { character }
    )
  }

  name
}

// Covers as many of the last rows as the text needs.
fn put_bar(edit frame: tui.Frame, bar: Bar) {
  rows = tui.wrap([tui.Run { text: bar.text, style: bar.style }], max(frame.columns - 2, 1))
  top = max(frame.rows - rows.size, 0)
  for index, row in rows {
    frame.put(0, top + index, " ".repeat(frame.columns), bar.style)
    frame.put_row(1, top + index, row)
  }

  if frame.cursor is some((column, row)) and (column >= frame.columns or row >= top) {
    frame.cursor = none
  }
}
