// What the tests of several modules share.
import extra/tui
import ./emulator { Emulator }
import ./grid { Grid }

pub const office_file: Str = embed "../test/office.json"

// The same, for a job program that leaves a full row by itself.
pub const moving_office_file = office_file.replace(`_when_full": false`, `_when_full": true`)

pub const demo_file: Str = embed "../demo/office.json"

// The demo's office file with other keys. An empty `stop_key` is left out.
pub fn demo_with_keys(submit_key: Str, stop_key: Str = "") -> Text {
  file = demo_file.replace(`"enter"`, "\"{submit_key}\"")
  if stop_key.is_empty() { return file }
  file.replace(`"codes"`, "\"stop_key\": \"{stop_key}\", \"codes\"")
}

// The demo's office file, with these settings for Priority after its label and position.
pub fn demo_with_priority(settings: Str) -> Text {
  (before, some(rest)) = demo_file.cut_text(`"Priority:", "right": 12, `) else panic("it's listed")
  (_, some(after)) = rest.cut('}') else panic("it ends")
  "{before}\"Priority:\", \"right\": 12, {settings} }{after}"
}

// Returns the screen of a program that has printed these lines. Its cursor is after the last one.
pub fn screen_of(lines: [Str]) -> Grid {
  var emulator = Emulator.new(80, 12)
  _ = emulator.push(lines.join("\r\n").bytes)
  Grid.of(emulator)
}

// Returns the output with Esc in place of each ^.
pub fn escaped(output: Str) -> Text { output.replace("^", "\u{1b}") }

// What a terminal sends for F8 and F9.
pub const switch_key = "\u{1b}[19~"
pub const copy_key = "\u{1b}[20~"

pub fn key_named(name: Str) -> tui.Keystroke { tui.Keystroke.read(name) else panic("it's a key") }

// It's counted from the first key that the program gets.
pub type KeyNumber = Int where 0 <= it <= 20

// What's wrong with a model of a job program.
pub type Fault = none_at_all | loses_key(KeyNumber) | doubles_key(KeyNumber)

pub fn Fault.times_obeyed(self, key_number: Int) -> Int {
  match self {
    :loses_key(number) if number == key_number => 0
    :doubles_key(number) if number == key_number => 2
    else => 1
  }
}
