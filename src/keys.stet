// The only keys that the switcher can type: printable text, and the key that moves to the next
// field.
import json { Json }
import extra/tui
import ./emulator { Emulator }

fn is_control(byte: u8) -> Bool { byte < 0x20 or byte == 0x7f }

pub type Printable = Text where it.bytes.all(byte => not is_control(byte))

pub type Stroke = text(Printable) | next_field

// A program chooses which of two sequences the arrow keys send.
pub table NextKey | normal: Str | application: Str {
  tab             | "\t"        | "\t"
  enter           | "\r"        | "\r"
  down            | "\u{1b}[B"  | "\u{1b}OB"
}

pub type SubmitKey { pub readonly key: tui.Keystroke, pub readonly bytes: List<u8> }
  where bytes.size > 0 and is_control(bytes[0])

pub SubmitKey is Shown, FromText {
  misfit = "must be a key that doesn't type a character, such as enter, f10 or ctrl+s"

  fn text(self) -> Text { @key.text() }

  fn read(text: Str) -> SubmitKey? {
    key = try tui.Keystroke.read(text)
    bytes = bytes_read_for(key)
    if not is_control(try bytes.first()) { return none }
    SubmitKey { key, bytes }
  }
}

// Whether a program could read the submit key when this one is pressed, once or repeatedly. Alt is
// sent as Esc, so Alt-Enter is read as both Esc and Enter, and Esc twice as Alt-Esc.
pub fn SubmitKey.is_pressed_by(self, key: tui.Keystroke) -> Bool {
  bytes = bytes_read_for(key)

  // A key such as F5 is read whole, but a program that doesn't know it reads the Esc at its start.
  is_sequence = bytes.starts_with("\u{1b}[") or bytes.starts_with("\u{1b}O")
  if is_sequence {
    is_read_as(key, @bytes) or @bytes == "\u{1b}".bytes
  } else {
    (bytes + bytes).contains(@bytes)
  }
}

pub fn NextKey.is_pressed_by(self, key: tui.Keystroke) -> Bool { is_read_as(key, @normal.bytes) }

// Whether it's the key with these bytes, under any name, either alone or with Alt.
fn is_read_as(key: tui.Keystroke, bytes: [u8]) -> Bool {
  bytes_read_for(key) == bytes
    or bytes_read_for(tui.Keystroke { key: key.key, mods: without_alt(key.mods) }) == bytes
}

// A key with Super sends nothing, with Alt or without.
table without_alt(mods: tui.Mods) -> tui.Mods {
  :alt            => :plain
  :alt_shift      => :shift
  :ctrl_alt       => :ctrl
  :ctrl_alt_shift => :ctrl_shift
  else            => mods
}

// A terminal usually turns Enter into a line feed, so a program can't tell it from Ctrl-J.
fn bytes_read_for(key: tui.Keystroke) -> List<u8> { bytes_sent_for(key).replace("\n", "\r") }

pub fn bytes_sent_for(key: tui.Keystroke) -> List<u8> {
  tui.Pane.new(1, 1, 0).encode_event(:key(key.key, key.mods), 0, 0)
}

pub data FormKeys is Json { next_key: NextKey = :tab, submit_key: SubmitKey }
  where are_distinct(next_key.normal.bytes, submit_key.bytes)
      and are_distinct(next_key.application.bytes, submit_key.bytes),
    "\"next_key\" could be taken for \"submit_key\""

fn are_distinct(a: [u8], b: [u8]) -> Bool { not a.starts_with(b) and not b.starts_with(a) }

// The submit key doesn't begin at any of these bytes, whatever is sent after them. Nor is there a
// line feed, which a program may take for Enter.
pub spec fn FormKeys.cannot_submit(self, bytes: [u8]) -> Bool {
  submit = @submit_key.bytes
  every at in 0..bytes.size {
    bytes[at] != '\n'
      and not bytes[at..].starts_with(submit)
      and not submit.starts_with(bytes[at..])
  }
}

pub fn FormKeys.encode(self, stroke: Stroke, has_application_arrows: Bool) -> List<u8> {
  claim @cannot_submit(result)
  claim if stroke is :text(text) { result == text.bytes }

  match stroke {
    :text(text) => copy text.bytes
    :next_field if has_application_arrows => copy @next_key.application.bytes
    :next_field => copy @next_key.normal.bytes
  }
}

pub fn has_application_arrows(emulator: Emulator) -> Bool {
  emulator.encode(:key(:down, :plain)) == NextKey.down.application.bytes
}
