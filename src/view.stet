// Draws the window: the visible program's screen or the editor, and a bar below it.
import unicode
import extra/tui
import ./editor { Editor }
import ./form { Form }
import ./office { Office, Side }
import ./preview { Preview, Verdict }
import ./switcher { Hint, Switcher }

const plain_bar = tui.Style { reverse: true }
const success_bar = tui.Style { color: :black, background: :green }
const failure_bar = tui.Style { color: :numbered(15), background: :red, bold: true }
const warning_bar = tui.Style { color: :black, background: :yellow }
const heading = tui.Style { bold: true }

data Bar { text: Text, style: tui.Style }

pub fn draw(switcher: Switcher, size: (Int, Int)) -> tui.Frame {
  if switcher.mode is :editing(editor) { return draw_editor(editor, switcher.office, size) }

  var frame = tui.Frame.new(size)
  picture = switcher.terminal(switcher.visible).emulator.frame()
  frame.put_frame(0, 0, picture)
  frame.cursor = picture.cursor

  // In a window with no spare row, the bar only covers the screen when it has something to say.
  if news(switcher, frame) is some(bar) {
    put_bar(edit frame, bar)
  } else if frame.rows > picture.rows {
    put_bar(edit frame, Bar { text: key_help(switcher), style: plain_bar })
  }

  frame
}

// What's printed once the window has closed, if neither program started.
pub fn start_failure(switcher: Switcher) -> Text? {
  if not switcher.has_failed_to_start() { return none }

  var lines = List<Text>()
  for side in Side.all {
    terminal = switcher.terminal(side)
    ending = terminal.ending else panic("both programs have ended")
    lines.push("{switcher.office.program(side).name} {ending}.")
    for row in terminal.emulator.lines() {
      if not row.is_blank() { lines.push(row) }
    }
  }

  lines.join("\n")
}

fn news(switcher: Switcher, frame: tui.Frame) -> Bar? {
  stop = stop_key_name(switcher.office.stop_key)
  match switcher.mode {
    :idle(hint) => warning(switcher, frame) else hint.map(which => hint_bar(switcher, which))
    :copying(transfer) => {
      doing = if transfer.has_read_record() { "Filling in the form" } else { "Reading the record" }
      Bar { text: "{doing}. {stop} stops.", style: warning_bar }
    }
    :failed(reason, has_typed) => Bar { text: report(reason, has_typed, stop), style: failure_bar }
    :offering(offer) => {
      correct = key_name(switcher.office.copy_key)
      Bar {
        text: "{report(offer.reason, false, stop)} Press {correct} to correct it.",
        style: failure_bar,
      }
    }
    :consulting(_) => {
      back = key_name(switcher.office.switch_key)
      Bar { text: "{back} returns to the editor. {stop} stops.", style: warning_bar }
    }
    :editing(_) => none
  }
}

fn report(reason: Str, has_typed: Bool, stop: Str) -> Text {
  result = if has_typed { "Don't submit this form as it is." } else { "Nothing was typed." }
  "{result} {reason} Press {stop} to go on."
}

fn hint_bar(switcher: Switcher, hint: Hint) -> Bar {
  match hint {
    :key_help => Bar { text: key_help(switcher), style: plain_bar }
    :wrong_program => {
      office = switcher.office
      text =
        "To copy a record, first press {key_name(office.switch_key)} to show {office.source.name}."
      Bar { text, style: warning_bar }
    }
    :copied(corrected) => {
      changes = if corrected.is_empty() {
        ""
      } else {
        ", with your changes to {corrected.join(", ")}"
      }

      submit = key_name(switcher.office.form.keys.value.submit_key.key)
      Bar {
        text: "Copied and checked{changes}. Look it over, and press {submit} to submit it.",
        style: success_bar,
      }
    }
  }
}

fn warning(switcher: Switcher, frame: tui.Frame) -> Bar? {
  program = switcher.office.program(switcher.visible)
  if switcher.terminal(switcher.visible).ending is some(ending) {
    text = "{program.name} {ending}. Enter starts it again. To leave, end both programs."
    return Bar { text, style: warning_bar }
  }

  if frame.columns < program.columns or frame.rows < program.rows {
    text = "{program.name} needs a window of {program.columns} by {program.rows}."
    return Bar { text, style: warning_bar }
  }

  none
}

fn key_help(switcher: Switcher) -> Text {
  office = switcher.office
  here = office.program(switcher.visible).name
  there = office.program(switcher.visible.other).name
  help = "{here} | {key_name(office.switch_key)}: switch to {there}"
  if switcher.visible is :source {
    "{help} | {key_name(office.copy_key)}: copy this record"
  } else {
    help
  }
}

// From the top, it has the field's name, its text, the rows that would be typed, and the bar.
fn draw_editor(editor: Editor, office: Office, size: (Int, Int)) -> tui.Frame {
  var frame = tui.Frame.new(size)
  place = editor.field(office.form).place.value
  preview = editor.preview(office.form)
  bar = editor_bar(office, place.caption(), preview.verdict)
  put_bar(edit frame, bar)

  // In a very small window, the name and the cursor's row cover the start of the bar.
  var page = tui.Frame.new((frame.columns, max(frame.rows - bar.rows(frame.columns).size, 2)))
  remark = if editor.shows_kept_text() { " (your earlier text)" } else { "" }
  page.put(0, 0, "Correct {place.caption()}{remark}:", heading)

  // The text gives way if that lets all of the rows be seen. Otherwise each gets half.
  used = preview.rows_in_use()
  room = page.rows - 2
  height = if used < room { room - used } else { max(room / 2, 1) }
  (text, (column, row)) = editor.draft.input.visible_rows(page.columns, height)
  for index, runs in text { page.put_row(0, index + 1, runs) }
  put_preview(edit page, text.size + 1, editor, office.form, preview)

  frame.put_frame(0, 0, page)
  frame.cursor = (column, row + 1)
  frame
}

// Fills the page from `top` down. If the rows in use can't all be seen, they follow the cursor.
fn put_preview(edit page: tui.Frame, top: Int, editor: Editor, form: Form, preview: Preview) {
  height = page.rows - top - 1
  if height < 1 { return }

  used = preview.rows_in_use()
  var first = 0, title = "In the form:"
  if used > height {
    first = (editor.row_at_cursor(form) - height / 2).clamp(0, used - height)
    title = "In the form, rows {first + 1} to {first + height} of {used}:"
  }

  page.put(0, top, title, heading)
  width = editor.field(form).place.value.width
  style = tui.Style { underline: true, dim: preview.verdict is not :fits }
  for index, typed in preview.rows[first..].first_items(height) {
    page.put(0, top + 1 + index, unicode.pad_end(tui.truncate(typed, page.columns), width), style)
  }
}

fn editor_bar(office: Office, caption: Str, verdict: Verdict) -> Bar {
  keys = "{key_name(office.copy_key)} accepts. {key_name(office.switch_key)} shows "
    + "{office.source.name}. {stop_key_name(office.stop_key)} stops."
  match verdict {
    :fits => Bar { text: "It fits. {keys}", style: warning_bar }
    :blank => Bar { text: "{caption} can't be blank. {keys}", style: failure_bar }
    :refused(problem) => Bar { text: "{problem} {keys}", style: failure_bar }
  }
}

fn key_name(key: tui.Keystroke) -> Text { key.text().upper_ascii() }

// Such as Esc or Ctrl-G.
fn stop_key_name(key: tui.Keystroke) -> Text {
  if key.key is :escape { return "Esc" }
  var name = ""
  for character in key.text().chars {
    begins_word = name.is_empty() or name.ends_with("-")
    name.push_char(
      if begins_word { character.upper_ascii() } else if character == '+' { '-' } else { character }
    )
  }

  name
}

fn Bar.rows(self, columns: Size) -> List<List<tui.Run>> {
  tui.wrap([tui.Run { text: @text, style: @style }], max(columns - 2, 1))
}

// Covers as many of the last rows as the text needs.
fn put_bar(edit frame: tui.Frame, bar: Bar) {
  rows = bar.rows(frame.columns)
  top = max(frame.rows - rows.size, 0)
  for index, row in rows {
    frame.put(0, top + index, " ".repeat(frame.columns), bar.style)
    frame.put_row(1, top + index, row)
  }

  if frame.cursor is some((column, row)) and (column >= frame.columns or row >= top) {
    frame.cursor = none
  }
}
