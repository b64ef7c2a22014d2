// A clerk's desk, for the tests in this folder. It runs the Switcher and its view on the demo's
// office file, with models of the demo's two programs.
import json
import extra/tui
import ../helpers { copy_key, demo_file, escaped, key_named, switch_key }
import ../keys
import ../office { Office, Side }
import ../switcher { Switcher }
import ../view
import ./jobs { Jobs, ctrl_u }
import ./tenancy { Request }

pub const escape = "\u{1b}"

pub fn bytes_of(name: Str) -> List<u8> { keys.bytes_sent_for(key_named(name)) }

// What the bar says.
pub const copied = "Copied and checked. Look it over, and press ENTER to submit it."
pub const offer = "Press Esc to go on. Press F9 to correct it."
pub const editor_keys = "F9 accepts. F8 shows Tenancy. Esc stops."

pub fn copied_with(fields: Str) -> Text {
  "Copied and checked, with your changes to {fields}. Look it over, and press ENTER to submit it."
}

// The editor's first row, while it shows the field's kept text.
pub fn kept_heading(field: Str) -> Text { "Correct {field} (your earlier text):" }

pub data Desk {
  switcher: Switcher,
  jobs: Jobs,
  now: MonotonicTime = MonotonicTime.distant_past() + 1h,
  sent_to_source: List<u8> = [],
}

pub fn Desk.new(
  file: Str = demo_file,
  request: Request = Request {},
  jobs: Jobs = Jobs {},
) -> Desk {
  var desk = Desk { switcher: Switcher.new(json.decode_strict<Office>(file)), jobs }
  desk.output(:source, request.screen())
  desk.draw_form()
  desk
}

// In the output, ^ stands for Esc.
pub fn Desk.output(edit self, side: Side, output: Str, piece_size: Int = 4096) {
  for piece in escaped(output).bytes.chunks(piece_size) {
    @switcher.handle_output(side, piece, @now)
  }
}

pub fn Desk.draw_form(edit self) { @switcher.handle_output(:destination, @jobs.screen(), @now) }

fn Desk.deliver(edit self) {
  for request in @switcher.take_requests() {
    match request {
      :send(:source, bytes) => @sent_to_source.extend(bytes)
      :send(:destination, bytes) => {
        for byte in bytes { @jobs.receive(byte) }
        @draw_form()
      }
      :start(_) => {}
    }
  }
}

// Long enough for both screens to settle, and for a copy to take one step.
pub fn Desk.wait(edit self) {
  @now += 1s
  @switcher.advance(@now)
  @deliver()
}

// Takes the bytes that the clerk's terminal sends for each key. The window is drawn after each.
pub fn Desk.press(edit self, keys: [[u8]]) {
  for key in keys {
    var keyboard = tui.InputParser.new(64)
    keyboard.push(key)
    keyboard.flush()
    @switcher.handle_input(keyboard.next() else panic("it's a whole key"), @now)
    @deliver()
    @switcher.mark_drawn()
  }
}

pub fn Desk.press_named(edit self, names: Str) {
  for name in names.words() { @press([bytes_of(name)]) }
}

pub fn Desk.type_text(edit self, text: Str) {
  for character in text.chars { @press(["{character}"]) }
}

pub fn Desk.paste(edit self, text: Str) { @switcher.handle_input(:paste(text), @now) }

// Presses the copy key several times, with no drawing between them.
pub fn Desk.press_ahead(edit self, times: Int) {
  for _ in 0..times { @switcher.handle_input(:key(:function(9), :plain), @now) }
  @switcher.mark_drawn()
}

// Presses the hotkey, and returns the bar once the copy is over.
pub fn Desk.copy_record(edit self) -> Text {
  @press([copy_key])
  while @switcher.mode is :copying(_) { @wait() }
  @bar()
}

// Stops any copy, dismisses its report, clears the form and shows this request.
pub fn Desk.call_up(edit self, request: Request) {
  while @switcher.mode is not :idle(_) { @press([escape]) }
  if @switcher.visible is :source { @press([switch_key]) }
  @press([ctrl_u, switch_key])
  @jobs.received.clear()
  @output(:source, request.screen())
}

// Leaves the editor open on the request's first refused field.
pub fn Desk.try_again(edit self, request: Request) {
  @call_up(request)
  expect @copy_record().ends_with(offer)
  @press([copy_key])
}

// Returns a desk whose clerk has taken up the offer to correct this request.
pub fn Desk.editing(request: Request, file: Str = demo_file) -> Desk {
  var desk = Desk.new(file, request)
  expect desk.copy_record().ends_with(offer)
  desk.press([copy_key])
  desk
}

// Returns the window's rows above the bar, without the empty ones at the end.
pub fn Desk.window(self) -> List<Text> {
  text = view.draw(@switcher, (200, 25)).text()
  text.lines()[..24].join("\n").trim_end().lines().map(line => Text(line))
}

pub fn Desk.bar(self) -> Text {
  Text(view.draw(@switcher, (200, 25)).text().lines()[24].trim())
}

// Returns the bytes of the key that the bar says to press, to stop or to go on.
pub fn Desk.advised_key(self) -> List<u8> {
  bar = @bar()
  advice = bar.strip_suffix(" stops.") else bar.strip_suffix(" to go on.") else panic("no advice")
  bytes_of((advice.words().last() else panic("it names a key")).replace("-", "+"))
}

pub fn Desk.job(self) -> Text { @jobs.rows.map(row => copy row.text).join("|") }

pub fn Desk.has_sent_nothing(self) -> Bool {
  @jobs.received.is_empty() and @sent_to_source.is_empty()
}
