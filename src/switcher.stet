// The window's state: both programs' screens, and which of them the clerk sees. It takes events,
// and leaves requests for the session to carry out, so it uses no ports.
import extra/tui
import ./office { Office, Program, Side }

pub type Request = send(Side, List<u8>) | start(Side)

// `ending` says how the program ended, and is none while it runs.
pub type Terminal { pub readonly pane: tui.Pane, pub readonly ending: Text? = none }

fn Terminal.new(program: Program) -> Terminal {
  Terminal { pane: tui.Pane.new(program.columns, program.rows, 0) }
}

pub type Switcher {
  pub readonly office: Office,
  pub readonly visible: Side = :source,
  source: Terminal,
  destination: Terminal,
  requests: List<Request> = [:start(:source), :start(:destination)],
}

pub fn Switcher.new(take office: Office) -> Switcher {
  source = Terminal.new(office.source)
  destination = Terminal.new(office.destination)
  Switcher { office, source, destination }
}

pub fn Switcher.terminal(self, side: Side) -> edit Terminal {
  match side {
    :source => @source
    :destination => @destination
  }
}

pub fn Switcher.take_requests(edit self) -> List<Request> { replace(edit @requests, []) }

// One program's end doesn't stop the other, which may have unsaved work.
pub fn Switcher.is_finished(self) -> Bool {
  @source.ending is not none and @destination.ending is not none
}

pub fn Switcher.handle_output(edit self, side: Side, bytes: [u8]) {
  edit terminal = @terminal(side)
  replies = terminal.pane.push(bytes)
  @send(side, replies.bytes)
}

pub fn Switcher.handle_exit(edit self, side: Side, ending: Str) { @terminal(side).ending = ending }

pub fn Switcher.handle_input(edit self, event: tui.Event) {
  keystroke = tui.Keystroke.from_event(event)
  if keystroke == @office.switch_key {
    @visible = @visible.other
  } else if @terminal(@visible).ending is none {
    @send(@visible, @terminal(@visible).pane.encode_event(event, 0, 0))
  } else if event is :key(:enter, :plain) {
    @restart(@visible)
  }
}

fn Switcher.restart(edit self, side: Side) {
  @terminal(side) = Terminal.new(@office.program(side))
  @requests.push(:start(side))
}

fn Switcher.send(edit self, side: Side, bytes: [u8]) {
  if not bytes.is_empty() { @requests.push(:send(side, copy bytes)) }
}
