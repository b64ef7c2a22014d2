// The rule for a word at a field's edge. A field can't be read if either of its edges is inside a
// word, which may be between two letters, beside the mark in O'Neill, or after the sign in -1.
import unicode
import ./grid { Grid, Position, Slot }
import ./layout { Filler, Location }

// One row of a screen, and where the office file's labels and fields are.
data Row { number: Size, cells: [Text], filler: read Filler, listed: [Location] }

// An edge is between two columns, of which one is in the field.
data Edge { inside: Int, outside: Int }

// Returns whether a word runs past either edge of this row of a field.
pub fn is_cut_off(screen: Grid, slot: Slot, filler: Filler, listed: [Location]) -> Bool {
  row = Row { number: slot.row, cells: screen.rows[slot.row], filler, listed }
  left = Edge { inside: slot.column, outside: slot.column - 1 }
  right = Edge { inside: slot.end() - 1, outside: slot.end() }
  [left, right].any(edge => {
    splits_letters(row.cells, edge.column_after())
      or row.splits_at_mark(edge)
      or row.splits_off_sign(edge)
  })
}

fn Edge.column_before(self) -> Int { min(@inside, @outside) }
fn Edge.column_after(self) -> Int { max(@inside, @outside) }

// Returns whether an edge just before this column is between letters or digits, or inside a wide
// character. That's all that's asked of a label's edges.
pub fn splits_letters(cells: [Text], column: Size) -> Bool {
  if column == 0 or column >= cells.size { return false }
  cells[column].is_empty() or (is_word_part(cells[column - 1]) and is_word_part(cells[column]))
}

// The mark may be on either side of the edge, with the rest of the word one column further out. If
// that's in a listed label or field, the mark only separates the two, as in "Flat:12/07".
fn Row.splits_at_mark(self, edge: Edge) -> Bool {
  outward = edge.outside - edge.inside
  [edge.inside, edge.outside].any(
    mark => @has_joining_mark(mark) and not @is_listed(mark + outward)
  )
}

// Either the sign or its digit is outside the field. No number is cut if that one is in a listed
// label or field, or if the sign touches the text of the field before, as the hyphen in 3-12 does.
fn Row.splits_off_sign(self, edge: Edge) -> Bool {
  sign = edge.column_before()
  @has_sign(sign) and not @is_listed(edge.outside) and not @separates_fields(sign)
}

const joining_marks: List<Text> = ["-", "'", "’", "/", ".", ",", ":", "@", "&"]

// Returns whether this column has a mark that joins two parts of a word, as in O'Neill or 12/3.
fn Row.has_joining_mark(self, column: Int) -> Bool {
  0 < column < @cells.size - 1
    and joining_marks.has(@cells[column])
    and is_word_part(@cells[column - 1])
    and is_word_part(@cells[column + 1])
}

// Returns whether this column has a plus or a minus that's directly before a digit.
fn Row.has_sign(self, column: Int) -> Bool {
  0 <= column < @cells.size - 1
    and @cells[column].chars.first() is some('+' | '-' | '−')
    and @cells[column + 1].chars.first() is some(next)
    and unicode.is_digit(next)
}

// Returns whether a field's text comes directly before this column, and another field directly
// after. Padding isn't text, since the mark in "3 -12" could be a sign.
fn Row.separates_fields(self, column: Int) -> Bool {
  @is_in_field(column - 1)
    and not layout.without_padding(@cells[column - 1], @filler).is_empty()
    and @is_in_field(column + 1)
}

fn Row.is_listed(self, column: Int) -> Bool {
  @is_in_field(column) or @listed.any(location => @is_in(location.label, column))
}

fn Row.is_in_field(self, column: Int) -> Bool {
  @listed.any(location => location.rows.any(slot => @is_in(slot, column)))
}

fn Row.is_in(self, slot: Slot, column: Int) -> Bool {
  column >= 0 and slot.contains(Position { row: @number, column })
}

// An empty cell is the second half of a wide character.
fn is_word_part(cell: Str) -> Bool {
  first = cell.chars.first() else return true
  unicode.is_letter(first) or unicode.is_digit(first)
}
