// The lemmas for fitting.stet.
part of fitting

proof fn rows_hold_lines(divided: [Line], rows: [Printable], width: Int) {
  require divided.size <= rows.size, width >= 0
  require every index, line in divided {
    rows[index] == glyphs.spelling(line.shown)
      and line.gap.all(glyph => glyph.text == " ")
      and line.shown.sum(glyph => glyph.width) <= width
  }

  require every index in divided.size..rows.size { rows[index] == "" }

  spec letters = divided.flat_map(line => line.shown + line.gap)
  claim is_divided_into(glyphs.spelling(letters), rows)
  claim every row in rows { is_within(row, letters, width) }

  decreases rows.size

  if rows.size > 0 {
    last = rows.size - 1
    earlier_lines = divided[..min(divided.size, last)]
    earlier = earlier_lines.flat_map(line => line.shown + line.gap)
    rows_hold_lines(earlier_lines, rows[..last], width)
    if last < divided.size {
      line = divided[last]
      add_line(earlier, line.shown, line.gap, rows, width)
    }
  }
}

proof fn add_line(earlier: [Glyph], shown: [Glyph], gap: [Glyph], rows: [Printable], width: Int) {
  require rows.size > 0, rows[rows.size - 1] == glyphs.spelling(shown)
  require gap.all(glyph => glyph.text == " "), shown.sum(glyph => glyph.width) <= width
  require is_divided_into(glyphs.spelling(earlier), rows[..rows.size - 1])
  require every row in rows[..rows.size - 1] { is_within(row, earlier, width) }

  spec letters = earlier + shown + gap
  claim is_divided_into(glyphs.spelling(letters), rows)
  claim every row in rows { is_within(row, letters, width) }

  start = glyphs.spelling(earlier).size
  prove glyphs.spelling(gap).all(byte => byte == ' ')
  prove glyphs.spelling(letters)[..start] == glyphs.spelling(earlier)
  prove letters[earlier.size..earlier.size + shown.size] == shown
}
