// Divides a long text among short lines.
import ./glyphs { Columns, Glyph }

// `gap` is the spaces that the break after this line stands for.
pub data Line { shown: List<Glyph>, gap: List<Glyph> }

// Puts as many whole words as will fit on each line, and only splits a word that's wider than one.
// Returns none if a single character is wider than a line.
pub fn divide(text: [Glyph], width: Columns) -> List<Line>? {
  claim if result is none {
    any glyph in text { glyph.width > width }
  }

  // Text that fits on one line isn't divided.
  claim if text.sum(glyph => glyph.width) <= width { result is some(lines) and lines.size <= 1 }

  // Nothing is lost, repeated or reordered, and only spaces are left out of the lines.
  claim if result is some(lines) { lines.flat_map(line => line.shown + line.gap) == text }
  claim if result is some(lines) {
    every line in lines {
      line.gap.all(glyph => glyph.text == " ") and line.shown.sum(glyph => glyph.width) <= width
    }
  }

  var lines = List<Line>(), start: Size = 0
  while start < text.size {
    line = try first_line(text[start..], width)
    start += line.shown.size + line.gap.size
    lines.push(line)
  }

  lines
}

fn first_line(text: [Glyph], width: Columns) -> Line? {
  require not text.is_empty()
  claim if result is none { text[0].width > width }
  claim if text.sum(glyph => glyph.width) <= width { result is some(line) and line.shown == text }
  claim if result is some(line) {
    0 < line.shown.size + line.gap.size <= text.size
      and line.shown + line.gap == text[..line.shown.size + line.gap.size]
      and line.gap.all(glyph => glyph.text == " ")
      and line.shown.sum(glyph => glyph.width) <= width
  }

  fitting = count_fitting(text, width)
  if fitting == 0 { return none }
  if fitting == text.size { return Line { shown: copy text, gap: [] } }

  end = text[..fitting + 1].find_last_where(glyph => glyph.is_space()) else fitting
  next = end + (text[end..].find_where(glyph => not glyph.is_space()) else text.size - end)
  Line { shown: copy text[..end], gap: copy text[end..next] }
}

fn count_fitting(text: [Glyph], width: Columns) -> Size {
  claim result <= text.size and text[..result].sum(glyph => glyph.width) <= width
  claim result == text.size or text[..result + 1].sum(glyph => glyph.width) > width

  var used = 0
  for count, glyph in text {
    used += glyph.width
    if used > width { return count }
  }

  text.size
}
