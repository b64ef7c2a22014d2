import ./emulator { Emulator }
import ./grid { Grid }

pub const office_file: Str = embed "../test/office.json"

// The same, for a job program that leaves a full row by itself.
pub const moving_office_file = office_file.replace(`_when_full": false`, `_when_full": true`)

pub const demo_file: Str = embed "../demo/office.json"

// The demo's office file with other keys. An empty `stop_key` is left out.
pub fn demo_with_keys(submit_key: Str, stop_key: Str = "") -> Text {
  file = demo_file.replace(`"enter"`, "\"{submit_key}\"")
  if stop_key.is_empty() { return file }
  file.replace(`"codes"`, "\"stop_key\": \"{stop_key}\", \"codes\"")
}

// The demo's office file, with these settings for Priority after its label and position.
pub fn demo_with_priority(settings: Str) -> Text {
  (before, some(rest)) = demo_file.cut_text(`"Priority:", "right": 12, `) else panic("it's listed")
  (_, some(after)) = rest.cut('}') else panic("it ends")
  "{before}\"Priority:\", \"right\": 12, {settings} }{after}"
}

// Returns the screen of a program that has printed these lines. Its cursor is after the last one.
pub fn screen_of(lines: [Str]) -> Grid {
  var screen = Emulator.new(80, 12)
  _ = screen.push(lines.join("\r\n").bytes)
  Grid.of(screen)
}
