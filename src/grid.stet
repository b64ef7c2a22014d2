// A copy of one program's screen at one instant, as plain text in rows and columns.
import unicode
import extra/tui
import ./emulator { Emulator }
import ./glyphs

pub data Position { row: Size, column: Size }

// A stretch of one row.
pub data Slot { row: Size, column: Size, width: tui.Dimension }

pub fn Slot.end(self) -> Int { @column + @width }

pub fn Slot.contains(self, position: Position) -> Bool {
  position.row == @row and @column <= position.column < @end()
}

// `cursor` is none while the program hides it.
pub type Grid { pub readonly rows: List<List<Text>>, pub readonly cursor: Position? }

pub fn Grid.of(emulator: Emulator) -> Grid {
  var rows = emulator.lines().map(line => glyphs.cells(line))
  frame = emulator.frame()
  rows.grow_to(frame.rows, [])
  for edit row in rows { row.grow_to(frame.columns, " ") }

  Grid { rows, cursor: frame.cursor.map(((column, row)) => Position { row, column }) }
}

pub fn Grid.has_room_for(self, slot: Slot) -> Bool {
  @rows.get(slot.row) is some(row) and slot.end() <= row.size
}

pub spec fn Grid.has_text_in(self, slot: Slot, text: [u8]) -> Bool {
  @rows.get(slot.row) is some(cells)
    and slot.column + slot.width <= cells.size
    and text == cells[slot.column..slot.column + slot.width].flat_map(cell => cell.bytes)
}

pub fn Grid.text_in(self, slot: Slot) -> Text {
  require @has_room_for(slot)
  claim @has_text_in(slot, result)

  text_of(@rows[slot.row][slot.column..slot.end()])
}

pub fn text_of(cells: [Text]) -> Text {
  claim result == cells.flat_map(cell => cell.bytes)

  cells.join("")
}

// Returns whether an edge just before this column would cut a word or a wide character in two.
pub fn Grid.cuts_word(self, row: Size, column: Size) -> Bool {
  cells = @rows[row]
  if column == 0 or column >= cells.size { return false }
  cells[column].is_empty() or (is_word_part(cells[column - 1]) and is_word_part(cells[column]))
}

const joining_marks: List<Text> = ["-", "'", "’", "/", ".", ",", ":", "@", "&"]

// Returns whether this column has a mark that joins two parts of a word, as in O'Neill or 12/3.
pub fn Grid.joins_word(self, row: Size, column: Int) -> Bool {
  cells = @rows[row]
  0 < column < cells.size - 1
    and joining_marks.has(cells[column])
    and is_word_part(cells[column - 1])
    and is_word_part(cells[column + 1])
}

// Returns whether this column has a plus or a minus that's directly before a digit.
pub fn Grid.has_sign(self, row: Size, column: Int) -> Bool {
  cells = @rows[row]
  0 <= column < cells.size - 1
    and cells[column].chars.first() is some('+' | '-' | '−')
    and cells[column + 1].chars.first() is some(next)
    and unicode.is_digit(next)
}

fn is_word_part(cell: Str) -> Bool {
  first = cell.chars.first() else return true
  unicode.is_letter(first) or unicode.is_digit(first)
}

// Returns whether these cells are shown at the position, and not as part of a longer word.
pub fn Grid.shows(self, cells: [Text], at: Position) -> Bool {
  row = @rows[at.row]
  end = at.column + cells.size
  end <= row.size
    and row[at.column..end] == cells
    and not @cuts_word(at.row, at.column)
    and not @cuts_word(at.row, end)
}
