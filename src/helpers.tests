import extra/tui
import ./grid { Grid }

pub const office_file: Str = embed "../test/office.json"

// The same, for a job program that leaves a full row by itself.
pub const moving_office_file = office_file.replace(`_when_full": false`, `_when_full": true`)

// Returns the screen of a program that has printed these lines. Its cursor is after the last one.
pub fn screen_of(lines: [Str]) -> Grid {
  var pane = tui.Pane.new(80, 12, 0)
  _ = pane.push(lines.join("\r\n").bytes)
  Grid.of(pane)
}
