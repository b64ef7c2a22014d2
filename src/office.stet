// The office file, which holds everything that differs from one office to the next.
import json { Json }
import extra/tui

pub type Name = Text where not it.is_blank(), "can't be blank"
pub type CommandLine = List<Text> where not it.is_empty(), "has to name a program"

// A program's terminal keeps one size, so that resizing the window can't move its fields.
pub data Program is Json {
  name: Name,
  command: CommandLine,
  columns: tui.Dimension = 80,
  rows: tui.Dimension = 24,
}

// The source shows the record, and the destination has the form.
pub table Side | other: Side {
  source       | :destination
  destination  | :source
}

pub data Office is Json {
  source: Program,
  destination: Program,
  switch_key: tui.Keystroke = tui.Keystroke { key: :function(8) },
}

pub fn Office.program(self, side: Side) -> read Program {
  match side {
    :source => @source
    :destination => @destination
  }
}
