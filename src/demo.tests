// These tests run the Switcher and its bar on the demo's office file, with a model of demo/jobs.py.
import json
import extra/tui
import ./helpers { demo_file, demo_with_keys }
import ./office { Office }
import ./switcher { Switcher }
import ./view

const escape = "\u{1b}"
const ctrl_g = "\u{7}"
const ctrl_u = "\u{15}"
const switch_key = "\u{1b}[19~"
const copy_key = "\u{1b}[20~"

data Request {
  tenant: Text = "Ann Lee",
  phone: Text = "020 7946 0112",
  details: List<Text> = ["Tap drips."],
}

fn Request.screen(self) -> Text {
  var lines: List<Text> = [
    "REPAIR REQUEST",
    "Request no: R-1",
    "Tenant:     {@tenant.pad_end(30)} Phone: {@phone}",
    "Block:      Alder House          Floor: 3    Apartment: 12",
  ]

  for row in 0..4 {
    lines.push((if row == 0 { "Details:" } else { "" }).pad_end(12) + (@details.get(row) else ""))
  }

  lines.join("\r\n") + "\r\nCommand: "
}

data Row { label: Text, width: Size, text: Text = "" }

const fresh_rows: List<Row> = [
  Row { label: "Your ref:", width: 10 },
  Row { label: "Location:", width: 12 },
  Row { label: "Priority:", width: 1, text: "3" },
  Row { label: "Contact:", width: 24 },
  Row { label: "Tel:", width: 14 },
  Row { label: "Work:", width: 32 },
  Row { label: "", width: 32 },
  Row { label: "", width: 32 },
  Row { label: "", width: 32 },
]

// The key that the job program loses or doubles is counted from its first.
type Fault = none_at_all | loses_key(Int) | doubles_key(Int)

data Jobs {
  rows: List<Row> = fresh_rows,
  current: Size = 0,
  fault: Fault = :none_at_all,
  received: List<u8> = [],
}

fn Jobs.screen(self) -> Text {
  rows = @rows.map(row => row.label.pad_end(12) + row.text.pad_end(row.width, '_'))
  "\u{1b}[HNEW JOB\r\n{rows.join("\r\n")}\u{1b}[{@current + 2};{@rows[@current].text.size + 13}H"
}

fn Jobs.receive(edit self, byte: u8) {
  times = match @fault {
    :loses_key(number) if number == @received.size => 0
    :doubles_key(number) if number == @received.size => 2
    else => 1
  }

  @received.push(byte)
  for _ in 0..times { @obey(byte) }
}

fn Jobs.obey(edit self, byte: u8) {
  if byte == ctrl_u[0] {
    @rows = fresh_rows
    @current = 0
  } else if byte == '\t' {
    @current = (@current + 1) % @rows.size
  } else if byte is ' '..='~' and @rows[@current].text.size < @rows[@current].width {
    edit row = @rows[@current]
    row.text.push_char(Char(byte))
    if row.text.size == row.width and @current + 1 < @rows.size { @current += 1 }
  }
}

type Desk {
  switcher: Switcher,
  jobs: Jobs,
  now: MonotonicTime = MonotonicTime.distant_past() + 1h,
  sent_to_source: List<u8> = [],
}

fn Desk.new(file: Str = demo_file, request: Request = Request {}, jobs: Jobs = Jobs {}) -> Desk {
  var desk = Desk { switcher: Switcher.new(json.decode_strict<Office>(file)), jobs }
  desk.switcher.handle_output(:source, request.screen(), desk.now)
  desk.draw_form()
  desk
}

fn Desk.draw_form(edit self) { @switcher.handle_output(:destination, @jobs.screen(), @now) }

fn Desk.deliver(edit self) {
  for request in @switcher.take_requests() {
    match request {
      :send(:source, bytes) => @sent_to_source.extend(bytes)
      :send(:destination, bytes) => {
        for byte in bytes { @jobs.receive(byte) }
        @draw_form()
      }
      :start(_) => {}
    }
  }
}

// Takes the bytes that the clerk's terminal sends for each key.
fn Desk.press(edit self, keys: [[u8]]) {
  for key in keys {
    var keyboard = tui.InputParser.new(64)
    keyboard.push(key)
    keyboard.flush()
    @switcher.handle_input(keyboard.next() else panic("it's a whole key"), @now)
    @deliver()
  }
}

// Long enough for both screens to settle, and for a copy to take one step.
fn Desk.wait(edit self) {
  @now += 1s
  @switcher.advance(@now)
  @deliver()
}

// Presses the hotkey, and returns the bar once the copy is over.
fn Desk.copy_record(edit self) -> Text {
  @press([copy_key])
  while @switcher.mode is :copying(_) { @wait() }
  @bar()
}

fn Desk.bar(self) -> Text {
  Text(view.draw(@switcher, (200, 25)).text().lines()[24].trim())
}

test "where Esc submits, only the office's stop key dismisses a report or stops a copy" {
  var desk = Desk.new(demo_with_keys("escape", "ctrl+g"), jobs: Jobs { fault: :loses_key(5) })
  report = desk.copy_record()
  expect report
    == `Don't submit this form as it is. Location shows "AD-03-012" instead of "ALD-03-012". `
      + "Press Ctrl-G to go on."

  desk.press([escape, escape])
  expect desk.bar() == report
  desk.press([ctrl_g])
  expect desk.bar() == "Jobs | F8: switch to Tenancy"
  expect desk.jobs.received == "R-1\tALD-03-012".bytes

  desk.press([ctrl_u, switch_key, copy_key, escape])
  expect desk.bar() == "Reading the record. Ctrl-G stops."
  while desk.jobs.rows[0].text.is_empty() { desk.wait() }

  desk.press([escape])
  expect desk.bar() == "Filling in the form. Ctrl-G stops."
  desk.press([ctrl_g])
  expect desk.bar()
    == "Don't submit this form as it is. You stopped the copy. Press Ctrl-G to go on."
  expect desk.jobs.received == "R-1\tALD-03-012{ctrl_u}R-1".bytes and desk.sent_to_source.is_empty()
}
