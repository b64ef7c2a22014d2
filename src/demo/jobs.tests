// A model of demo/jobs.py, which can also lose or double a key.
import ../helpers { Fault }

// It clears the form.
pub const ctrl_u = "\u{15}"

pub data Row { label: Text, width: Size, text: Text = "" }

const fresh_rows: List<Row> = [
  Row { label: "Your ref:", width: 10 },
  Row { label: "Location:", width: 12 },
  Row { label: "Priority:", width: 1, text: "3" },
  Row { label: "Contact:", width: 24 },
  Row { label: "Tel:", width: 14 },
  Row { label: "Work:", width: 32 },
  Row { label: "", width: 32 },
  Row { label: "", width: 32 },
  Row { label: "", width: 32 },
]

pub data Jobs {
  rows: List<Row> = fresh_rows,
  current: Size = 0,
  fault: Fault = :none_at_all,
  received: List<u8> = [],
}

pub fn Jobs.screen(self) -> Text {
  rows = @rows.map(row => row.label.pad_end(12) + row.text.pad_end(row.width, '_'))
  "\u{1b}[HNEW JOB\r\n{rows.join("\r\n")}\u{1b}[{@current + 2};{@rows[@current].text.size + 13}H"
}

pub fn Jobs.receive(edit self, byte: u8) {
  times = @fault.times_obeyed(@received.size)
  @received.push(byte)
  for _ in 0..times { @obey(byte) }
}

pub fn Jobs.obey(edit self, byte: u8) {
  if byte == ctrl_u[0] {
    @rows = fresh_rows
    @current = 0
  } else if byte == '\t' {
    @current = (@current + 1) % @rows.size
  } else if byte is ' '..='~' and @rows[@current].text.size < @rows[@current].width {
    edit row = @rows[@current]
    row.text.push_char(Char(byte))
    if row.text.size == row.width and @current + 1 < @rows.size { @current += 1 }
  }
}
