// Builds the picture of one program's screen from its output. tui's Pane does the drawing, but it
// silently drops what it doesn't know. So this makes up for that, or notes that it couldn't.
import extra/tui
import ./controls { Action, Charset, Diversion }
import ./emoji
import ./escapes { Control, Lexer }
import ./modes

// A program puts a character set in each of four slots, and shifts among them.
data Charsets { slots: [Charset; 4] = [:known, :known, :unknown, :unknown], current: Size = 0 }

// What has to be remembered of the main screen while the alternate one is shown.
data MainScreen { is_followed: Bool, charsets: Charsets }

pub type Emulator {
  pane: tui.Pane,
  pub readonly is_followed: Bool = true,  // If not, an xterm may be showing other text.
  unfinished: List<u8> = [],  // The start of a character whose other bytes haven't come yet.
  lexer: Lexer = Lexer.new(),
  drawing: Text = "",  // What's waiting for the Pane, which is faster with a lot at once.
  replies: Text = "",
  last_character: Char? = none,  // It's none once a control has come after it.
  is_utf8: Bool = true,
  charsets: Charsets = Charsets {},
  saved_charsets: Charsets = Charsets {},
  modes_on: Set<Int> = Set.of([modes.ansi, modes.wrap, modes.visible_cursor]),
  saved_modes: Map<Int, Bool> = Map(),
  diversions: Set<Diversion> = Set(),
  main_screen: MainScreen? = none,
  has_hidden_text: Bool = false,  // An xterm keeps the alternate screen's text, and a Pane doesn't.
}

pub fn Emulator.new(columns: tui.Dimension, rows: tui.Dimension) -> Emulator {
  Emulator { pane: tui.Pane.new(columns, rows, 0) }
}

// Takes output that may be split anywhere, and returns the replies to its queries.
pub fn Emulator.push(edit self, bytes: [u8]) -> Text {
  output = concat([@unfinished, bytes])
  whole = output.trim_partial_char()
  for character in whole.utf8_lossy().chars {
    token = @lexer.read(character) else continue
    match token {
      :character(plain) => if plain < ' ' { @obey_character(plain) } else { @print(plain) }
      :control(control) => @obey(control)
      :garbled => @lose_track()
    }

    @last_character = if token is :character(last) { last } else { none }
  }

  @unfinished = copy output[whole.size..]
  @flush()
  replace(edit @replies, "")
}

// Returns the screen as it's to be drawn, with its styles and its cursor.
pub fn Emulator.frame(self) -> tui.Frame { @pane.frame(0) }

// Whether the program has said that it's partway through drawing.
pub fn Emulator.is_updating(self) -> Bool {
  claim result == @pane.is_updating()

  @pane.is_updating()
}

// Returns what this terminal sends for a key or a paste, in the modes that its program has set.
pub fn Emulator.encode(self, event: tui.Event) -> List<u8> {
  claim result == @pane.encode_event(event, 0, 0)

  @pane.encode_event(event, 0, 0)
}

// Returns the text of each row, as the program wrote it.
pub fn Emulator.lines(self) -> List<Text> {
  @pane.frame(0).text().lines().map(line => emoji.rejoined(line))
}

// The Pane is only given whole controls, so it can't divide the output in another way.
fn Emulator.send_control(edit self, text: Str) { @drawing.add("\u{1b}{text}") }

fn Emulator.flush(edit self) {
  @replies.add(@pane.push(@drawing.bytes))
  @drawing.clear()
}

fn Emulator.lose_track(edit self) { @is_followed = false }

fn Emulator.print(edit self, character: Char) {
  charset = @charsets.slots[@charsets.current]
  if charset is :unknown or not @diversions.is_empty() or (character > '~' and not @is_utf8) {
    @lose_track()
  }

  shown = if charset is :british and character == '#' { '£' } else { character }
  emoji.add_apart(edit @drawing, shown)
}

fn Emulator.obey_character(edit self, character: Char) {
  match character {
    '\u{e}' => @charsets.current = 1
    '\u{f}' => @charsets.current = 0
    '\u{8}' if @wraps_backward() => @lose_track()
    '\t' if @modes_on.has(modes.wrap_at_tab) => @lose_track()
    else => {}
  }

  @drawing.push_char(character)
}

// Whether an xterm's cursor would go up a row at the left edge, which a Pane's never does.
fn Emulator.wraps_backward(self) -> Bool {
  @modes_on.has(modes.reverse_wrap) or @modes_on.has(modes.extended_reverse_wrap)
}

fn Emulator.obey(edit self, control: Control) {
  match controls.effect_of(control.name()) {
    :action(action) => @carry_out(action, control)
    :textless => @send_control(control.text)
    // The Lexer drops the rest of a string, so its header has to be dropped too.
    :textless_string => {}
    :unfollowed => @lose_track()
  }
}

fn Emulator.carry_out(edit self, action: Action, control: Control) {
  numbers = control.numbers() else return @lose_track()
  match action {
    :ordinary => @send_control(control.text)
    :move_left => {
      @send_control(control.text)
      if @wraps_backward() { @lose_track() }
    }
    :erase => @erase(numbers[0])
    // With more parameters, it's about the mouse.
    :scroll_down => if numbers.size == 1 { @send_control(control.text) }
    :repeat => if @can_repeat() { @send_control(control.text) } else { @lose_track() }
    :save_cursor_or_set_margins if @modes_on.has(modes.allow_margins) => @divert(:margins, true)
    :save_cursor | :save_cursor_or_set_margins => @save_cursor()
    :restore_cursor => @restore_cursor()
    :set_modes(is_on) => for mode in numbers { @set_mode(mode, is_on) }
    :save_modes => for mode in numbers { @saved_modes[mode] = @modes_on.has(mode) }
    :restore_modes => for mode in numbers { @restore_mode(mode) }
    :designate(slot, charset) => {
      @charsets.slots[slot] = charset
      @send_control(control.text)
    }
    :shift(slot) => @charsets.current = slot
    :set_utf8(is_on) => @is_utf8 = is_on
    :divert(diversion, is_on) => @divert(diversion, is_on)
    :control_printer => if numbers[0] is 4 | 5 { @divert(:printer, numbers[0] == 5) }
    :choose_display => @divert(:status_line, numbers[0] != 0)
    :soft_reset => @soft_reset()
    :reset => {
      @send_control(control.text)
      @flush()
      self = Emulator { pane: @pane, replies: @replies }
    }
  }
}

// An xterm only repeats a character that was printed directly before, but a Pane repeats its last
// one whatever has come since. And a Pane's own copies of an emoji's part wouldn't be kept apart.
fn Emulator.can_repeat(self) -> Bool {
  @last_character is some(last) and last >= ' ' and not emoji.is_part(last)
}

// Once the whole screen is blank, it's as an xterm's is, whatever came before.
fn Emulator.erase(edit self, extent: Int) {
  @send_control("[{extent}J")
  if @is_followed { return }
  @is_followed = match extent {
    0 => @cursor() == (0, 0)
    1 => @cursor() == (@pane.columns - 1, @pane.rows - 1)
    2 => true
    else => false
  }
}

// Returns its column and row, even while it's hidden.
fn Emulator.cursor(edit self) -> (Int, Int) {
  @flush()
  var with_cursor_shown = copy @pane
  _ = with_cursor_shown.push("\u{1b}[?{modes.visible_cursor}h".bytes)
  with_cursor_shown.frame(0).cursor else panic("the cursor has just been shown")
}

fn Emulator.save_cursor(edit self) {
  @saved_charsets = @charsets
  @send_control("7")
}

fn Emulator.restore_cursor(edit self) {
  @charsets = @saved_charsets
  @send_control("8")
}

fn Emulator.divert(edit self, diversion: Diversion, is_on: Bool) {
  if is_on {
    @diversions.add(diversion)

    // The others divert controls too, and not only the text that follows.
    if diversion is not :guarded_text { @lose_track() }
  } else {
    @diversions.swap_remove(diversion)
  }
}

fn Emulator.set_mode(edit self, mode: Int, is_on: Bool) {
  if is_on { @modes_on.add(mode) } else { @modes_on.swap_remove(mode) }
  if mode is modes.alternate | modes.alternate_cleared_after | modes.alternate_cleared_first {
    return if is_on { @show_alternate_screen(mode) } else { @show_main_screen(mode) }
  }

  @send_control("[?{mode}{if is_on { "h" } else { "l" }}")
  match mode {
    modes.ansi => @divert(:vt52, not is_on)
    modes.tektronix => @divert(:tektronix, is_on)
    modes.allow_margins if not is_on => @divert(:margins, false)
    // An xterm clears its screen and changes its width.
    modes.wide_screen if @modes_on.has(modes.allow_wide_screen) => @lose_track()
    modes.saved_cursor => if is_on { @save_cursor() } else { @restore_cursor() }
    else => {}
  }
}

fn Emulator.restore_mode(edit self, mode: Int) {
  was_on = @saved_modes.get(mode) else return
  if mode == modes.saved_cursor {
    @lose_track()
  } else if was_on != @modes_on.has(mode) {
    @set_mode(mode, was_on)
  }
}

fn Emulator.show_alternate_screen(edit self, mode: Int) {
  @send_control("[?{mode}h")
  if @main_screen is none {
    @main_screen = MainScreen { is_followed: @is_followed, charsets: @charsets }
    if @has_hidden_text { @lose_track() }
  }

  if mode == modes.alternate_cleared_first { @erase(2) }
}

// An xterm only restores the cursor and the character sets here in one of the three alternate
// modes. A Pane does in all of them, so in the other two that has to be undone, or make no
// difference.
fn Emulator.show_main_screen(edit self, mode: Int) {
  restores_cursor = mode == modes.alternate_cleared_first
  if @main_screen.take() is some(main) {
    position = @cursor()
    @send_control("[?{mode}l")
    if not restores_cursor {
      @move_cursor_back(position)
      if @charsets != main.charsets { @lose_track() }
    }

    @saved_charsets = main.charsets
    @has_hidden_text = mode != modes.alternate_cleared_after
    if not main.is_followed { @lose_track() }
  }

  if restores_cursor { @restore_cursor() }
}

// In origin mode, a move counts rows from the top of those that scroll, so it can miss.
fn Emulator.move_cursor_back(edit self, position: (Int, Int)) {
  (column, row) = position
  @send_control("[{row + 1};{column + 1}H")
  if @cursor() != position { @lose_track() }
}

fn Emulator.soft_reset(edit self) {
  @send_control("[!p")
  @charsets = Charsets {}
  @saved_charsets = Charsets {}
  @divert(:margins, false)
  @modes_on.extend([modes.wrap, modes.visible_cursor])
  for mode in [
    modes.application_arrows,
    modes.origin,
    modes.reverse_wrap,
    modes.extended_reverse_wrap,
    modes.allow_margins,
  ] {
    @modes_on.swap_remove(mode)
  }
}
