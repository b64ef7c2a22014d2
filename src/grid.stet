// A copy of one program's screen at one instant, as plain text in rows and columns.
import extra/tui
import ./emulator { Emulator }
import ./glyphs

pub data Position { row: Size, column: Size }

// A stretch of one row.
pub data Slot { row: Size, column: Size, width: tui.Dimension }

pub fn Slot.end(self) -> Int { @column + @width }

pub fn Slot.contains(self, position: Position) -> Bool {
  position.row == @row and @column <= position.column < @end()
}

// `cursor` is none while the program hides it.
pub type Grid { pub readonly rows: List<List<Text>>, pub readonly cursor: Position? }

pub fn Grid.of(emulator: Emulator) -> Grid {
  var rows = emulator.lines().map(line => glyphs.cells(line))
  frame = emulator.frame()
  rows.grow_to(frame.rows, [])
  for edit row in rows { row.grow_to(frame.columns, " ") }

  Grid { rows, cursor: frame.cursor.map(((column, row)) => Position { row, column }) }
}

pub fn Grid.has_room_for(self, slot: Slot) -> Bool {
  @rows.get(slot.row) is some(row) and slot.end() <= row.size
}

pub spec fn Grid.has_text_in(self, slot: Slot, text: [u8]) -> Bool {
  @rows.get(slot.row) is some(cells)
    and slot.column + slot.width <= cells.size
    and text == cells[slot.column..slot.column + slot.width].flat_map(cell => cell.bytes)
}

pub fn Grid.text_in(self, slot: Slot) -> Text {
  require @has_room_for(slot)
  claim @has_text_in(slot, result)

  text_of(@rows[slot.row][slot.column..slot.end()])
}

pub fn text_of(cells: [Text]) -> Text {
  claim result == cells.flat_map(cell => cell.bytes)

  cells.join("")
}
