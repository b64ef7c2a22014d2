// The window's state: both programs' screens, and which of them the clerk sees. It takes events,
// and leaves requests for the session to carry out, so it uses no ports. The rules that its claims
// refer to are in NOTES.md.
part specs/switcher

import extra/tui
import ./editor { Editor }
import ./emulator { Emulator }
import ./grid { Grid }
import ./kept { Kept }
import ./keys
import ./office { Office, Program, Side }
import ./transfer { Observation, Offer, Transfer }

pub type Request = send(Side, List<u8>) | start(Side)

// `ending` says how the program ended, and is none while it runs.
pub type Terminal {
  pub readonly emulator: Emulator,
  pub readonly ending: Text? = none,
  last_activity: MonotonicTime = MonotonicTime.distant_past(),
}

fn Terminal.new(program: Program) -> Terminal {
  Terminal { emulator: Emulator.new(program.columns, program.rows) }
}

fn Terminal.observe(self, now: MonotonicTime) -> Observation {
  quiet_for = if @emulator.is_updating() { 0s } else { now - @last_activity }
  Observation { screen: Grid.of(@emulator), quiet_for, is_followed: @emulator.is_followed }
}

// It's this terminal's screen, and any silence is counted from its last activity.
spec fn Terminal.is_observed_as(self, seen: Observation, now: MonotonicTime) -> Bool {
  seen.screen == Grid.of(@emulator)
    and seen.is_followed == @emulator.is_followed
    and (seen.quiet_for == 0s
      or (seen.quiet_for == now - @last_activity and not @emulator.is_updating()))
}

// A message that goes away at the next key.
pub type Hint = key_help | wrong_program | copied(corrected: List<Text>)

// The clerk's keys only reach a program while it's `idle`. So an Enter that's typed too soon can't
// submit a form that's half filled in, or one that failed its check.
pub type Mode =
  | idle(Hint?)
  | copying(Transfer)
  | failed(reason: Text, has_typed: Bool)
  | offering(Offer)
  | editing(Editor)
  | consulting(Editor)  // The source's screen is shown in the editor's place.

pub type Switcher {
  pub readonly office: Office,
  pub readonly visible: Side = :source,
  pub readonly mode: Mode = :idle(:key_help),
  source: Terminal,
  destination: Terminal,
  kept: Kept = Kept.new(),
  has_passed_on_key: Bool = false,
  requests: List<Request> = [:start(:source), :start(:destination)],
}

pub fn Switcher.new(take office: Office) -> Switcher {
  source = Terminal.new(office.source)
  destination = Terminal.new(office.destination)
  Switcher { office, source, destination }
}

pub fn Switcher.terminal(self, side: Side) -> edit Terminal {
  match side {
    :source => @source
    :destination => @destination
  }
}

pub fn Switcher.take_requests(edit self) -> List<Request> { replace(edit @requests, []) }

// One program's end doesn't stop the other, which may have unsaved work.
pub fn Switcher.is_finished(self) -> Bool {
  @source.ending is not none and @destination.ending is not none
}

// Both programs have ended, and it wasn't the clerk who ended them.
pub fn Switcher.has_failed_to_start(self) -> Bool { @is_finished() and not @has_passed_on_key }

pub fn Switcher.handle_output(edit self, side: Side, bytes: [u8], now: MonotonicTime) {
  // Any output ends that program's silence, and only that program is sent its terminal's replies.
  claim @terminal(side).last_activity == now and identical(@mode, old @mode)
  claim every request in @requests {
    (old @requests).has(request) or (request is :send(to, _) and to == side)
  }

  claim identical(@kept, old @kept)

  edit terminal = @terminal(side)
  terminal.last_activity = now
  replies = terminal.emulator.push(bytes)
  @send(side, replies.bytes, now)
}

// Call this once a request's bytes have been written, which may be long after it was made.
pub fn Switcher.restart_silence(edit self, side: Side, now: MonotonicTime) {
  claim @terminal(side).last_activity == now

  @terminal(side).last_activity = now
}

// Call this once the window shows the Switcher as it is now.
pub fn Switcher.mark_drawn(edit self) {
  claim identical(self, Switcher { ..old self, mode: @mode })
  claim if old @mode is :editing(editor) {
    @mode is :editing(drawn) and editor.is_drawn_as(drawn)
  } else {
    identical(@mode, old @mode)
  }

  if edit @mode is :editing(editor) { editor.mark_drawn() }
}

pub fn Switcher.handle_exit(edit self, side: Side, ending: Str) {
  claim identical(@kept, old @kept)

  @terminal(side).ending = ending
}

// Obeys one of the clerk's keys, or a paste. The claims' terms are in specs/switcher.stet.
pub fn Switcher.handle_input(edit self, event: tui.Event, now: MonotonicTime) {
  spec key = tui.Keystroke.from_event(event)

  // Rules 2 and 3: no key is passed on from the start of a copy until its report has gone.
  claim if old @mode is not :idle(_) { @requests == old @requests }
  claim changes_only_at_its_keys(old @mode, @mode, @office, key)

  // Rule 2: at other times, a key sends only itself.
  claim @has_sent_only(event, old self, now)

  // Rules 1 and 6: no key makes a copy count as done, or starts one that skips reading the record.
  claim @mode is not :idle(some(:copied(_)))
  claim starts_copy_from_scratch(old @mode, @mode)

  // Rules 1, 8 and 9: a copy only gets the text that was accepted in this try, for its own record.
  claim opens_editor_on_offer(old @mode, @mode, old @kept)
  claim corrects_only_what_is_accepted(old @mode, @mode, @office, key)

  // Rule 9: accepted text is kept for the next try.
  claim @keeps_what_is_accepted(old self, key)

  keystroke = tui.Keystroke.from_event(event)
  is_stop_key = keystroke == @office.stop_key
  is_copy_key = keystroke == @office.copy_key
  is_switch_key = keystroke == @office.switch_key
  match @mode {
    :copying(_) | :editing(_) | :consulting(_) if is_stop_key =>
      @abandon_copy("You stopped the copy.")
    :copying(_) => {}
    :editing(editor) if is_switch_key => @mode = :consulting(editor)
    :editing(_) if is_copy_key => @accept_field(now)
    :editing(_) => if edit @mode is :editing(editor) { editor.handle_input(event) }
    :consulting(editor) => if is_switch_key { @mode = :editing(editor) }
    :offering(offer) if is_copy_key => {
      @mode = :editing(Editor.new(offer, @kept.for_record(offer.record)))
      @visible = :source
    }
    :failed(..) | :offering(_) if is_stop_key => @mode = :idle(none)
    :failed(..) | :offering(_) => if is_switch_key { @visible = @visible.other }
    :idle(_) if is_copy_key => @begin_copy(now)
    :idle(_) if is_switch_key => {
      @visible = @visible.other
      @mode = :idle(none)
    }
    :idle(_) => {
      @mode = :idle(none)
      @pass_on(event, now)
    }
  }
}

fn Switcher.accept_field(edit self, now: MonotonicTime) {
  if edit @mode is :editing(editor) {
    // Text is kept as soon as it's accepted, so it doesn't matter how the copy then fails.
    finished = editor.accept(@office.form)
    @kept.add(editor.amendment)
    if finished is some(amendment) { @mode = :copying(Transfer.new(@office, now, amendment)) }
  }
}

fn Switcher.pass_on(edit self, event: tui.Event, now: MonotonicTime) {
  if @terminal(@visible).ending is none {
    bytes = @terminal(@visible).emulator.encode(event)
    if not bytes.is_empty() { @has_passed_on_key = true }
    @send(@visible, bytes, now)
  } else if event is :key(:enter, :plain) {
    @restart(@visible)
  }
}

fn Switcher.begin_copy(edit self, now: MonotonicTime) {
  @mode = match @visible {
    :source => :copying(Transfer.new(@office, now))
    :destination => :idle(:wrong_program)
  }
}

// Moves a copy along, if one is under way. Everything that the programs wrote before `now` has to
// have been handled, or a screen that's still being drawn would look settled.
pub fn Switcher.advance(edit self, now: MonotonicTime) {
  // Rule 2: a copy sends nothing to the source, and never sends the submit key to the form.
  claim every request in @requests {
    (old @requests).has(request)
      or (request is :send(:destination, bytes) and @office.form.keys.value.cannot_submit(bytes))
  }

  // Rule 7: all that it sends is the Transfer's one stroke, as the form's terminal would send it.
  claim @requests == old @requests or last Transfer.advance returned :press(_)
  claim every Transfer.advance(_, _, _, _, _) returned outcome {
    if outcome is :press(stroke) {
      bytes =
        @office.form.keys.value.encode(stroke, keys.has_application_arrows(@destination.emulator))
      bytes.is_empty() or @requests == old @requests + [:send(:destination, bytes)]
    }
  }

  // Rule 6: only the Transfer can say that a copy is done.
  claim if @mode is :idle(_) and old @mode is not :idle(_) {
    last Transfer.advance returned :copied
  }

  // A stroke ends the form's silence.
  claim @requests == old @requests or @destination.last_activity == now

  // Rule 3: nothing is sent at a report or in the editor, which closes if a program has ended.
  claim if old @mode is not :copying(_) {
    has_ended = @source.ending is not none or @destination.ending is not none
    @requests == old @requests
      and if has_ended and old @mode is :editing(_) | :consulting(_) {
        @mode is :failed(_, false)
      } else {
        identical(@mode, old @mode)
      }
  }

  // A copy sees each program's own screen, and the clerk is told if it fails.
  claim before Transfer.advance(_, office, source, destination, _) {
    identical(office, old @office)
      and (old @source).is_observed_as(source, now)
      and (old @destination).is_observed_as(destination, now)
  }

  claim if last Transfer.advance returned :failed(_) { @mode is :failed(..) }
  claim if last Transfer.advance returned :offered(offer) { identical(@mode, :offering(offer)) }

  // Rule 9: kept text outlasts every failure, and ends with a success.
  claim if last Transfer.advance returned :copied {
    @kept.is_empty()
  } else {
    identical(@kept, old @kept)
  }

  for side in Side.all {
    if @terminal(side).ending is some(ending) {
      @abandon_copy("{@office.program(side).name} {ending}.")
    }
  }

  if edit @mode is :copying(transfer) {
    outcome = transfer.advance(@office, @source.observe(now), @destination.observe(now), now)
    if transfer.has_read_record() { @visible = :destination }
    match outcome {
      :pending(_) | :progressed => {}
      :press(stroke) => {
        has_application_arrows = keys.has_application_arrows(@destination.emulator)
        @send(:destination, @office.form.keys.value.encode(stroke, has_application_arrows), now)
      }
      :copied => {
        @mode = :idle(:copied(@office.form.captions_of(transfer.corrections().keys())))
        @kept = Kept.new()
      }
      :failed(reason) => @abandon_copy(reason)
      :offered(offer) => @mode = :offering(offer)
    }
  }
}

fn Switcher.abandon_copy(edit self, reason: Str) {
  match @mode {
    :copying(transfer) => @mode = :failed(reason, transfer.has_typed)
    :editing(_) | :consulting(_) => @mode = :failed(reason, false)
    :idle(_) | :failed(..) | :offering(_) => {}
  }
}

fn Switcher.restart(edit self, side: Side) {
  @terminal(side) = Terminal.new(@office.program(side))
  @requests.push(:start(side))
}

fn Switcher.send(edit self, side: Side, bytes: [u8], now: MonotonicTime) {
  claim @requests
    == if bytes.is_empty() { old @requests } else { old @requests + [:send(side, copy bytes)] }

  // A key ends a silence too, since the program is about to answer it.
  claim bytes.is_empty() or @terminal(side).last_activity == now

  if bytes.is_empty() { return }
  @terminal(side).last_activity = now
  @requests.push(:send(side, copy bytes))
}
