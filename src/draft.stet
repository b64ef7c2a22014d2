// One field's text while the clerk is correcting it, and the keys that change it.
import unicode
import extra/tui

pub type Draft { original: Text, pub readonly input: tui.Editor }

// It starts with the `kept` text, if there is any. The cursor is at the end.
pub fn Draft.new(original: Str, kept: Text? = none) -> Draft {
  Draft { original, input: tui.Editor.with_text(kept else original, []) }
}

pub fn Draft.text(self) -> Text { @input.text() }

// tui's editor has many more keys, and other ideas of a word and a line, so few are passed to it.
pub fn Draft.handle_input(edit self, event: tui.Event) {
  cursor = @input.before_cursor.size
  match event {
    :key(:char(character), :plain) => _ = @input.replace(cursor, cursor, on_one_line("{character}"))
    :paste(text) => _ = @input.replace(cursor, cursor, on_one_line(text))
    :key(:left | :right | :backspace | :delete, :plain) => _ = @input.handle_event(event)
    // Some terminals send this for Backspace.
    :key(:char('h'), :ctrl) => _ = @input.handle_event(:key(:backspace, :plain))
    :key(:home, :plain) => @input.set_cursor(0)
    :key(:end, :plain) => @input.set_cursor(@text().size)
    :key(:left, :ctrl) => @input.set_cursor(word_before(@text(), cursor))
    :key(:right, :ctrl) => @input.set_cursor(word_after(@text(), cursor))
    :key(:char('w'), :ctrl) => _ = @input.replace(word_before(@text(), cursor), cursor, "")
    :key(:char('r'), :ctrl) => @input.set_text(@original, "")
    else => {}
  }
}

fn on_one_line(text: Str) -> Text {
  var line = ""
  for character in text.replace("\r\n", "\n").chars {
    if character is '\t'..='\r' | '\u{85}' | '\u{2028}' | '\u{2029}' {
      line.push(' ')
    } else if unicode.category(character).label != "Cc" {
      line.push_char(character)
    }
  }

  line
}

fn word_before(text: Str, cursor: Size) -> Size {
  word_starts(text).last_where(start => start < cursor) else 0
}

fn word_after(text: Str, cursor: Size) -> Size {
  word_starts(text).first_where(start => start > cursor) else text.size
}

// Returns offsets in bytes, each between two whole characters.
fn word_starts(text: Str) -> List<Size> {
  var starts = List<Size>(), at: Size = 0, is_in_word = false
  for letter in unicode.graphemes(text) {
    if letter != " " and not is_in_word { starts.push(at) }
    is_in_word = letter != " "
    at += letter.size
  }

  starts
}
