// Fits a field's text into its rows, or says why the field can't take it.
part proofs/fitting

import unicode
import ./form { Field, Form }
import ./glyphs { Glyph }
import ./keys { Printable }
import ./layout { Place }
import ./lines { Line }
import ./reshaping

pub type Problem =
  | too_long(caption: Text, left_over: Text)
  | too_narrow(caption: Text)
  | untypable(caption: Text, character: Char)

// A longer quotation would push the other problems out of the window.
const max_quoted_columns = 120

pub Problem is Shown {
  fn text(self) -> Text {
    match self {
      :too_long(caption, left_over) =>
        "{caption} has no room for \"{unicode.truncate(left_over, max_quoted_columns)}\"."
      :too_narrow(caption) => "{caption} is too narrow for a wide character."
      :untypable(caption, character) => "{caption} can't take the character \"{character}\"."
    }
  }
}

// Reshapes the text, and returns what's to be typed in each of the field's rows.
pub fn rows_to_type(form: Form, field: Field, given: Str) -> List<Printable> {
  claim if succeeds { holds_all_of(form, given, field, result) }

  text = reshaping.reshape(form, given, field.upper)
  if text.char_list().first_where(character => not accepts(form, character)) is some(character) {
    fail Problem.untypable(field.place.value.caption(), character)
  }

  fit(text, field.place.value)
}

pub spec fn holds_all_of(form: Form, given: Str, field: Field, rows: [Printable]) -> Bool {
  text = reshaping.reshape(form, given, field.upper)
  is_fitted(text, field.place.value, rows)
    and (form.accepts_unicode or every character in text.char_list() { character is ' '..='~' })
}

fn accepts(form: Form, character: Char) -> Bool {
  character is ' '..='~' or (form.accepts_unicode and unicode.category(character).label != "Cc")
}

// Returns the text for each of the place's rows. Unused rows are empty.
fn fit(text: Str, place: Place) -> List<Printable> {
  claim if succeeds { is_fitted(text, place, result) }
  claim if glyphs.of(text).sum(glyph => glyph.width) <= place.width { succeeds }

  letters = glyphs.of(text)
  divided = lines.divide(letters, place.width) else fail Problem.too_narrow(place.caption())
  if divided.size > place.rows {
    left_over = divided[place.rows..].flat_map(line => line.shown + line.gap)
    fail Problem.too_long(place.caption(), glyphs.to_text(left_over))
  }

  var rows: List<Printable> = divided.map(line => {
    Printable.of(glyphs.to_text(line.shown)) else panic("control characters were refused")
  })

  rows.grow_to(place.rows, "")
  proof rows_hold_lines(divided, rows, place.width)
  rows
}

// Returns as many of the text's rows as the place has room for.
pub fn first_rows(text: Str, place: Place) -> List<Text> {
  divided = lines.divide(glyphs.of(text), place.width) else return []
  divided.first_items(place.rows).map(line => glyphs.to_text(line.shown))
}

// The rows fill the place, hold all of the text, and are each narrow enough.
spec fn is_fitted(text: Str, place: Place, rows: [Printable]) -> Bool {
  opaque
  rows.size == place.rows
    and is_divided_into(text, rows)
    and every row in rows { is_within(row, glyphs.of(text), place.width) }
}

// The text is these rows in order, with nothing else but spaces after each.
spec fn is_divided_into(text: [u8], rows: [Printable]) -> Bool {
  row = rows.last() else return text.is_empty()
  any start in 0..=text.size {
    is_divided_into(text[..start], rows[..rows.size - 1])
      and text[start..].starts_with(row)
      and text[start + row.size..].all(byte => byte == ' ')
  }
}

// The row is a stretch of these glyphs that takes no more than this many columns.
spec fn is_within(row: [u8], letters: [Glyph], width: Int) -> Bool {
  any end in 0..=letters.size {
    any start in 0..=end {
      row == glyphs.spelling(letters[start..end])
        and letters[start..end].sum(glyph => glyph.width) <= width
    }
  }
}
