// What each of an xterm's controls means for carry's picture of a screen.

// While one of these is on, an xterm may put text somewhere else than a Pane does, or keep it
// there.
pub type Diversion = margins | locked_rows | guarded_text | printer | status_line | vt52 | tektronix

// A Pane has both `known` sets, which are ASCII and line drawing.
pub type Charset = known | british | unknown

pub type Effect =
  | action(Action)   // It can be followed, so long as its parameters are plain numbers.
  | textless         // It changes no text, whatever its parameters are.
  | textless_string  // It's the header of a string that changes no text.
  | unfollowed

pub type Action =
  | ordinary  // A Pane does what an xterm does.
  | move_left
  | erase
  | scroll_down
  | repeat
  | save_cursor
  | save_cursor_or_set_margins
  | restore_cursor
  | set_modes(Bool)
  | save_modes
  | restore_modes
  | designate(slot: Size, Charset)
  | shift(slot: Size)
  | set_utf8(Bool)
  | divert(Diversion, Bool)
  | control_printer
  | choose_display
  | soft_reset
  | reset

// Takes a Control's name. Whatever isn't known to be safe is `unfollowed`.
pub fn effect_of(name: Str) -> Effect {
  if action_of(name) is some(action) { return :action(action) }

  match name {
    // Colors, styles and protection.
    "[m" | "[$r" | "[$t" | "[*x" | `["q` | "[#P" | "[#Q" | "[,|" | "[,}" => :textless
    `[#{` | "[#}" | "[#p" | "[#q" => :textless
    // The window, its size and its status line, the cursor's shape, lights, sounds and the mouse.
    "[t" | "[$|" | "[*|" | "[$~" | "[ q" | "[q" | "[ t" | "[ u" | "[,~" => :textless
    "['w" | "['z" | `['{` | "['|" => :textless
    // Queries, and what keys and replies send.
    "[c" | "[n" | "[x" | "[$p" | "[$u" | "[$w" | "[&u" | `["v` | "[*y" | "[#y" | "[#|" => :textless
    "[#R" | " F" | " G" | " L" | " M" | " N" => :textless
    // A row of the usual size.
    "#5" => :textless
    // Pictures, restoring the cursor or the tab stops, and selective erasing.
    "Pp" | "Pq" | "P$t" | "[?W" | "[?J" | "[?K" => :unfollowed
    // Scrolling sideways, and taking one character from another set.
    "6" | "9" | "N" | "O" => :unfollowed
    else => effect_of_family(name.bytes)
  }
}

fn effect_of_family(name: [u8]) -> Effect {
  match name {
    // The rest of these are queries and keyboard settings, or an xterm ignores them.
    ['[', '<'..='?', ..] | [_] => :textless
    ['P', ..] => :textless_string
    else => :unfollowed
  }
}

fn action_of(name: Str) -> Action? {
  match name {
    // These move the cursor, or set the tab stops or the rows that scroll.
    "[A" | "[B" | "[C" | "[E" | "[F" | "[G" | "[H" | "[I" | "[Z" | "[`" => :ordinary
    "[a" | "[d" | "[e" | "[f" | "[g" | "[r" | "D" | "E" | "H" | "M" => :ordinary
    "[D" => :move_left
    // These insert, delete, erase or scroll.
    "[@" | "[K" | "[L" | "[M" | "[P" | "[S" | "[X" => :ordinary
    "[J" => :erase
    "[T" => :scroll_down
    "[b" => :repeat
    "7" => :save_cursor
    "[s" => :save_cursor_or_set_margins
    "8" | "[u" => :restore_cursor
    "[h" | "[l" => :ordinary
    "[?h" | "[?l" => :set_modes(name == "[?h")
    "[?s" => :save_modes
    "[?r" => :restore_modes
    "(B" | "(0" => :designate(0, :known)
    ")B" | ")0" => :designate(1, :known)
    "(A" => :designate(0, :british)
    ")A" => :designate(1, :british)
    "n" => :shift(2)
    "o" => :shift(3)
    "%G" => :set_utf8(true)
    "%@" | "|" | "}" | "~" => :set_utf8(false)
    "l" | "m" => :divert(:locked_rows, name == "l")
    "V" | "W" => :divert(:guarded_text, name == "V")
    "<" => :divert(:vt52, false)
    "[i" => :control_printer
    "[$}" => :choose_display
    "[!p" | `["p` => :soft_reset
    "c" => :reset
    else => :designate(try designated_slot(name.bytes), :unknown)
  }
}

// Returns none unless the control chooses a character set.
fn designated_slot(name: [u8]) -> Size? {
  match name {
    ['(', ..] => 0
    [')' | '-', ..] => 1
    ['*' | '.', ..] => 2
    ['+' | '/', ..] => 3
    else => none
  }
}
