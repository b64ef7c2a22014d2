// Text as a terminal lays it out, where a letter may take two columns and its accent takes none.
import unicode
import extra/tui

pub type Columns = Size where it >= 1

pub data Glyph { text: Text, width: Columns }

pub fn Glyph.is_space(self) -> Bool { @text == " " }

pub spec fn spelling(glyphs: [Glyph]) -> [u8] { glyphs.flat_map(glyph => glyph.text.bytes) }

pub fn of(text: Str) -> List<Glyph> {
  claim spelling(result) == text

  var glyphs = List<Glyph>(), graphemes = unicode.graphemes(text)
  while not graphemes.rest.is_empty() {
    invariant spelling(glyphs) + graphemes.rest == text

    grapheme = graphemes.next() else panic("any text begins with a grapheme")
    width = width_of(grapheme)
    if width == 0 and edit glyphs.last() is some(previous) {
      previous.text.add(grapheme)
    } else {
      glyphs.push(Glyph { text: grapheme, width: max(width, 1) })
    }
  }

  glyphs
}

// Each code point counts by itself, even in an emoji that's made of several.
pub fn width_of(text: Str) -> Size {
  var width: Size = 0
  for character in text.chars { width += unicode.char_width(character) }
  width
}

pub fn to_text(glyphs: [Glyph]) -> Text {
  claim result == spelling(glyphs)

  glyphs.map(glyph => copy glyph.text).join("")
}

// It has nothing but spaces and characters that take no room.
pub fn is_blank(text: Str) -> Bool {
  text.is_empty() or tui.display_width(text) == text.count(" ")
}

// Each run of spaces becomes one, and those at the ends go.
pub fn single_spaced(text: Str) -> Text { unicode.words(text).join(" ") }

// Returns the text in each column. The second column of a wide character is empty.
pub fn cells(text: Str) -> List<Text> {
  var result = List<Text>()
  for glyph in of(text) {
    result.push(glyph.text)
    result.grow_by(glyph.width - 1, "")
  }

  result
}

expect single_spaced(" the  tap\u{a0}\tdrips ") == "the tap drips"
expect cells("e\u{301}王x") == ["e\u{301}", "王", "", "x"]
expect cells("a\u{200b}b") == ["a\u{200b}", "b"]
expect cells("\u{26a0}\u{fe0f}👍🏽x") == ["\u{26a0}\u{fe0f}", "👍🏽", "", "", "", "x"]
