// The event loop. It keeps both programs on pseudo-terminals, and joins them and the clerk's
// terminal to the Switcher.
import children { Children }
import error
import exec
import io
import system
import tasks
import terminal
import extra/tui
import ./office { Office, Program, Side }
import ./switcher { Switcher }
import ./view

// How much may wait for a program that isn't reading its terminal, and how much of a paste is held.
const max_pending_bytes = 1 << 20

// How often a copy looks at the screens.
const copy_interval = 10ms

// A program is stopped as it would be if its own window were closed.
const hang_up = exec.StopOptions { signal: :hup, grace: 2s }

type Session {
  switcher: Switcher,
  programs: Children<Side>,
  keyboard: tui.InputParser,
  keyboard_deadline: MonotonicTime = MonotonicTime.distant_future(),
  display: tui.Display,
  has_clerk_acted: Bool = false,  // There's been a key, a paste or a resize since the last draw.
}

// Runs until both programs have ended, the terminal closes or the task is canceled. If neither
// program started, it returns the reasons.
pub fn run(office: Office, window: terminal.Screen) -> Text? {
  claim never uses Children.send except [Session.carry_out_requests]
  claim never uses Switcher.mark_drawn except [Session.draw]
  claim before Session.handle_next_events(_, _, sides) {
    last Session.carry_out_requests returned written and written == sides
  }

  var session = Session {
    switcher: Switcher.new(office),
    programs: Children<Side>.new(max_pending_bytes),
    keyboard: tui.InputParser.new(max_pending_bytes),
    display: tui.Display.new(tui.Modes { palette: terminal.palette(:output) }),
  }

  while not session.switcher.is_finished() and not tasks.is_canceled() {
    sent_to = session.carry_out_requests()
    if not session.draw(window) or not session.handle_next_events(window, sent_to) { break }
  }

  session.programs.stop_all()
  view.start_failure(session.switcher)
}

// Fails unless both programs can be found, so that a mistake shows before the window opens.
pub fn check_programs(office: Office) {
  for side in Side.all {
    program = office.program(side)
    exec.check_exists(command_of(program)) catch reason {
      fail error.other("can't run {program.command[0]}: {reason}")
    }
  }
}

fn command_of(program: Program) -> Command {
  exec.any_program(program.command[0], program.command[1..])
}

fn start(program: Program) -> exec.StartResult {
  options = exec.Start {
    input: :terminal,
    output: :terminal,
    error: :terminal,
    columns: program.columns,
    rows: program.rows,
    settings: [
      exec.EnvVar { name: "TERM", value: "xterm-256color" },
      exec.unset("COLUMNS"),
      exec.unset("LINES"),
    ],
  }

  exec.start(command_of(program), options)
}

fn describe(status: exec.ExitStatus) -> Text {
  match status {
    :exited(0) => "has ended"
    :exited(code) => "ended with exit code {code}"
    :killed(signal) => "was killed by signal {signal}"
    :not_runnable => "isn't a program that can be run"
    :failed(reason) => "couldn't start: {reason}"
    :timed_out | :needs_terminal | :too_large | :canceled => "was stopped"
  }
}

// Returns the programs that were sent something. It's only queued, and the next wait writes it.
fn Session.carry_out_requests(edit self) -> List<Side> {
  claim every Children<Side>.send(_, side, _) returned _ { result.has(side) }

  // A program is sent just what the Switcher asked for.
  claim before Children<Side>.send(_, side, bytes) {
    any Switcher.take_requests(_) returned requests {
      any request in requests {
        request is :send(to, asked) and to == side and asked == bytes
      }
    }
  }

  var sent_to = List<Side>()
  for request in @switcher.take_requests() {
    match request {
      :send(side, bytes) => {
        // As on a real terminal, keys are lost if a program lets its queue fill up.
        _ = @programs.send(side, bytes)
        sent_to.push(side)
      }
      :start(side) => if not @programs.add(
        side,
        start(@switcher.office.program(side)),
        stop: hang_up,
      ) {
        panic("a program is only started after its last run has ended")
      }
    }
  }

  sent_to
}

// Returns false if the terminal has gone.
fn Session.draw(edit self, window: terminal.Screen) -> Bool {
  // The editor only counts as drawn once the window has been sent all that changed.
  claim before Switcher.mark_drawn(_) {
    view.draw called
      and last tui.Display.draw returned drawn
      and (drawn.is_empty() or io.write_stdout returned _)
  }

  // Only the clerk changes the editor, and a long text is too slow to divide again at every read.
  if @switcher.mode is :editing(_) and not @has_clerk_acted { return true }
  @has_clerk_acted = false

  changes = @display.draw(view.draw(@switcher, window.size()))
  if not changes.is_empty() {
    io.write_stdout(changes) catch _ { return false }
  }

  @switcher.mark_drawn()
  true
}

// Waits for something to happen, and passes it on. Returns false if the terminal has gone.
fn Session.handle_next_events(edit self, window: terminal.Screen, sent_to: [Side]) -> Bool {
  // A silence is only measured up to a time that was read before the programs were last polled.
  claim before Switcher.advance(_, until) {
    Clock.monotonic.calls.size > 0 and Clock.monotonic.calls[0].result == until
  }

  claim before Children.wait(_) { Clock.monotonic called }
  claim before Switcher.advance(_, _) {
    Children.wait called and last Children<Side>.next returned none
  }

  // Output and keys get the latest time, since an earlier one would make a silence look longer.
  claim after Children.wait(_) returned _ { Clock.monotonic called }
  claim before Switcher.handle_output(_, _, _, at) {
    last Clock.monotonic returned time and time == at
  }

  claim before Switcher.handle_input(_, _, at) { last Clock.monotonic returned time and time == at }

  // The time that a key spent in carry's queue isn't part of a silence.
  claim before Switcher.advance(_, _) {
    every program in sent_to { Switcher.restart_silence(side: program) called }
  }

  claim before Switcher.restart_silence(_, _, at) {
    Children.wait called and last Clock.monotonic returned time and time == at
  }

  started = Clock.monotonic()
  is_copying = @switcher.mode is :copying(_)
  time_left = min(@keyboard_deadline - started, if is_copying { copy_interval } else { forever })
  (_, input, was_resized, _) = tasks.race(
    () => @programs.wait(),
    () => Stdin.read(4096),
    () => window.wait_for_resize(),
    () => tasks.sleep(time_left),
  )

  now = Clock.monotonic()
  for side in sent_to { @switcher.restart_silence(side, now) }
  if was_resized {
    @display.invalidate()
    @has_clerk_acted = true
  }

  while @programs.next() is some(event) {
    match event {
      :output(side, bytes) | :error(side, bytes) => @switcher.handle_output(side, bytes, now)
      :exited(side, result) => @switcher.handle_exit(side, describe(result.status))
      :writable(_) => {}
    }
  }

  match input {
    :ok(bytes) => {
      @keyboard.push(bytes)
      @handle_keys(now)
    }
    // Only a pause tells the Esc key from the start of a longer sequence.
    :timed_out | :canceled => if now >= @keyboard_deadline {
      @keyboard.flush()
      @handle_keys(now)
    }
    :closed | :failed(_) | :malformed => return false
  }

  // The terminals were polled after `started`, so only a silence up to then is known to be real.
  @switcher.advance(started)
  true
}

fn Session.handle_keys(edit self, now: MonotonicTime) {
  while @keyboard.next() is some(event) {
    @switcher.handle_input(event, now)
    @has_clerk_acted = true
  }

  @keyboard_deadline =
    @keyboard.next_timeout().map(wait => now + wait) else MonotonicTime.distant_future()
}
