// Builds the picture of one program's screen from its output. tui's Pane does the drawing, and this
// makes up for where a Pane differs from what the program expects.
import extra/tui

// `unfinished` is the start of a character whose other bytes haven't come yet.
pub type Emulator { pub readonly pane: tui.Pane, unfinished: List<u8> = [] }

pub fn Emulator.new(columns: tui.Dimension, rows: tui.Dimension) -> Emulator {
  Emulator { pane: tui.Pane.new(columns, rows, 0) }
}

// Takes output that may be split anywhere, and returns the replies to its queries.
pub fn Emulator.push(edit self, bytes: [u8]) -> Text {
  output = concat([@unfinished, bytes])
  whole = output.trim_partial_char()
  @unfinished = copy output[whole.size..]

  var drawing = ""
  for character in whole.utf8_lossy().chars { add_unjoined(edit drawing, character) }
  @pane.push(drawing.bytes)
}

// Returns the text of each row, as the program wrote it.
pub fn Emulator.lines(self) -> List<Text> {
  @pane.frame(0).text().lines().map(line => line.replace(separator, ""))
}

// It's invisible and takes no room.
const separator = "\u{2063}"

// A Pane joins an emoji's parts into two columns, where programs count each part by itself. A
// separator keeps them apart.
fn add_unjoined(edit drawing: Text, character: Char) {
  if joins_previous(character) { drawing.add(separator) }
  drawing.push_char(character)
  if joins_next(character) { drawing.add(separator) }
}

// The selector for an emoji's colored form, or a skin tone.
fn joins_previous(character: Char) -> Bool { character is '\u{fe0f}' | '\u{1f3fb}'..='\u{1f3ff}' }

// The zero-width joiner, or one of a flag's two letters.
fn joins_next(character: Char) -> Bool { character is '\u{200d}' | '\u{1f1e6}'..='\u{1f1ff}' }
