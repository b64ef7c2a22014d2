// These tests run the Switcher against models of two programs that are slow and unreliable.
import json
import ./helpers { Fault, moving_office_file, office_file }

const records: List<(Text, Text, Text)> = [
  ("Ann", "Alder", "The tap drips all night"),
  ("Roberto", "Birch", "No heating"),
  ("Cy", "Alder", "Everything in the flat is broken or damp"),
]

// What each record should put in the form, worked out by hand. The last one doesn't fit.
const forms: List<List<Text>> = [
  ["ALD", "Ann", "The tap", "drips all", "night"],
  ["BIR", "Roberto", "No heating", "", ""],
]

const widths = [3, 8, 10, 10, 10]

type RecordNumber = Int where 0 <= it <= 2
type Ticks = Int where 0 <= it <= 100  // Each is 10 ms.
type Lag = Int where 0 <= it <= 20

// The program spends `lookup` on each row that it leaves, and only then moves its cursor.
data Jobs { lag: Lag, lookup: Ticks, moves_on_when_full: Bool, fault: Fault }

const prompt_jobs = Jobs { lag: 0, lookup: 0, moves_on_when_full: false, fault: :none_at_all }

// `due` has the output that's on its way, with the tick when it arrives. `landed` has the text that
// came while the cursor was in each row. The job program draws nothing until `busy_until`.
type World {
  switcher: Switcher,
  jobs: Jobs,
  tick: Int = 0,
  due: List<(Int, Side, Text)> = [],
  rows: List<Text> = ["", "", "", "", ""],
  row: Size = 0,
  busy_until: Int = 0,
  received: List<u8> = [],
  landed: Map<Size, List<u8>> = Map(),
}

fn World.new(jobs: Jobs, other_file: Str? = none, has_old_text: Bool = false) -> World {
  file = other_file else if jobs.moves_on_when_full { moving_office_file[..] } else { office_file }
  var world = World { switcher: Switcher.new(json.decode_strict<Office>(file)), jobs }
  if has_old_text { world.rows[4] = "old" }
  world.draw_form()
  world
}

fn World.now(self) -> MonotonicTime { MonotonicTime.distant_past() + 1h + 10ms * @tick }

// Draws over the last record, and pauses between the tenant and the rest.
fn World.draw_record(edit self, number: RecordNumber, delay: Int, pause: Int) {
  (tenant, block, details) = records[number]
  @due.push((@tick + delay, :source, "\u{1b}[HREPAIR\r\nTenant: {tenant}\u{1b}[K"))
  rest = "\r\nBlock: {block}\u{1b}[K\r\nDetails: {details}\u{1b}[K\r\nCommand: "
  @due.push((@tick + delay + pause, :source, rest))
}

fn World.draw_form(edit self) {
  var screen = "\u{1b}[HNEW JOB"
  for row, label in ["Site:", "Name:", "Work:", "     ", "     "] {
    screen.add("\r\n{label} {@rows[row]}")
  }

  screen.add("\u{1b}[{@row + 2};{@rows[@row].size + 7}H")
  @due.push((max(@tick, @busy_until) + @jobs.lag, :destination, screen))
}

fn World.receive(edit self, byte: u8) {
  times = @jobs.fault.times_obeyed(@received.size)

  // Some forms would submit themselves at this.
  if byte == '\t' and not @has_doubled_slow_tab() { expect @row < 4 }

  @received.push(byte)
  if byte != '\t' { @landed.get_or_insert(@row, []).push(byte) }
  for _ in 0..times {
    if byte != '\t' and @rows[@row].size < widths[@row] { @rows[@row].push_char(Char(byte)) }
    is_full = @rows[@row].size == widths[@row]
    if byte == '\t' or (is_full and @jobs.moves_on_when_full) { @leave_row() }
  }
}

// Then the cursor rests in the right row, and nothing shows that it's about to leave.
fn World.has_doubled_slow_tab(self) -> Bool {
  @jobs.fault is :doubles_key(number) and @received.get(number) == '\t' and @jobs.lookup > 0
}

fn World.leave_row(edit self) {
  @draw_form()
  @busy_until = max(@tick, @busy_until) + @jobs.lookup
  @row = min(@row + 1, 4)
}

fn World.run_one_tick(edit self) {
  @tick += 1
  now = @now()
  for (tick, side, output) in replace(edit @due, []) {
    if tick <= @tick {
      @switcher.handle_output(side, output.bytes, now)
    } else {
      @due.push((tick, side, output))
    }
  }

  @switcher.advance(now)
  for request in @switcher.take_requests() {
    if request is :send(side, bytes) {
      expect side is :destination
      for byte in bytes { @receive(byte) }
      @draw_form()
    }
  }
}

// Presses the hotkey, and then leans on Enter until the copy is over.
fn World.copy_record(edit self) {
  @switcher.handle_input(:key(:function(9), :plain), @now())
  while @switcher.mode is :copying(_) {
    @switcher.handle_input(:key(:enter, :plain), @now())
    @run_one_tick()
  }
}

test "however the programs behave, a copy is right or is reported" (
  first: RecordNumber,
  second: RecordNumber,
  delay: Ticks,
  pause: Ticks,
  jobs: Jobs,
) {
  has_old_text = each(false, true)
  var world = World.new(jobs, has_old_text: has_old_text)
  world.draw_record(first, 0, 0)
  world.run_one_tick()
  world.draw_record(second, delay, pause)
  world.copy_record()

  expect not world.received.has('\r') and not world.received.has('\n')
  match world.switcher.mode {
    :idle(hint) => expect hint == :copied([]) and forms.has(world.rows)
    :failed(_, has_typed) => expect has_typed == not world.received.is_empty()
    :copying(_) => panic("the copy is over")
    :offering(_) | :editing(_) | :consulting(_) => panic("no field is editable")
  }

  // Even a copy that fails only ever sends the start of one tenant's details.
  sent = world.received.filter(byte => byte != '\t')
  expect forms.any(form => form.join("").bytes.starts_with(sent))

  // Nor does any of it land in another row, unless a doubled key moves the cursor on.
  may_overflow = jobs.fault is :doubles_key(_) and jobs.moves_on_when_full
  if not may_overflow and not world.has_doubled_slow_tab() {
    expect forms.any(form => world.landed.all((row, bytes) => form[row].bytes.starts_with(bytes)))
  }

  if has_old_text or (first == 2 and second == 2) { expect sent.is_empty() }
}

test "with programs that are only slow, the new record is copied" (
  pause: Ticks,
  lag: Lag,
  lookup: Ticks,
  moves_on_when_full: Bool,
) {
  number: RecordNumber = each(0, 1)
  var world = World.new(Jobs { lag, lookup, moves_on_when_full, fault: :none_at_all })
  world.draw_record(1 - number, 0, 0)
  world.run_one_tick()
  world.draw_record(number, 0, pause)
  world.copy_record()
  expect world.switcher.mode is :idle(some(:copied([]))) and world.rows == forms[number]
}

test "an office file that's wrong about full rows stops the copy at the first one" {
  (moves_on_when_full, file, expected) = each(
    (true, office_file, "The cursor left Site by itself, which the office file rules out."),
    (false, moving_office_file[..], "The cursor isn't at the start of Name."),
  )

  var world = World.new(Jobs { ..prompt_jobs, moves_on_when_full }, file)
  world.draw_record(0, 0, 0)
  world.copy_record()
  expect world.switcher.mode is :failed(reason, true) and reason == expected
  expect world.received == "ALD".bytes
}

test "a screen isn't settled in the middle of a synchronized update" {
  var world = World.new(prompt_jobs)
  world.draw_record(0, 0, 0)
  world.due.push((0, :source, "\u{1b}[?2026h"))
  world.copy_record()
  expect world.switcher.mode is :failed("The record keeps changing.", false)
}

test "the down arrow is sent in the form's mode, whichever the source is in" {
  (source_mode, form_mode, arrow) =
    each(("\u{1b}[?1h", "\u{1b}[?1l", "\u{1b}[B"), ("\u{1b}[?1l", "\u{1b}[?1h", "\u{1b}OB"))

  file = office_file.replace(`"submit_key"`, `"next_key": "down", "submit_key"`)
  var world = World.new(prompt_jobs, file)
  world.due += [(0, :source, source_mode), (0, :destination, form_mode)]
  world.draw_record(0, 0, 0)
  world.copy_record()
  expect world.received.starts_with("ALD{arrow}")
}

test "the clerk's key restarts the wait, so the record that it calls up is the one that's copied" {
  var world = World.new(prompt_jobs)
  world.draw_record(0, 0, 0)
  for _ in 0..100 { world.run_one_tick() }

  world.switcher.handle_input(:key(:char('n'), :plain), world.now())
  expect world.switcher.take_requests() == [:send(:source, ['n'])]
  world.draw_record(1, 25, 0)
  world.copy_record()
  expect world.switcher.mode is :idle(some(:copied([]))) and world.rows == forms[1]
}

test "a program's question to its terminal is answered, and the other program doesn't hear it" {
  side = each(Side.all)
  var world = World.new(prompt_jobs)
  _ = world.switcher.take_requests()
  world.switcher.handle_output(side, "ab\u{1b}[6n", world.now())
  expect world.switcher.take_requests() == [:send(side, copy "\u{1b}[1;3R".bytes)]
}
