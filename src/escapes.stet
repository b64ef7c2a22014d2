// Divides a program's output into characters and controls, as an xterm does.

// Far more than any real control has, and it stops an endless one from filling the memory.
const max_control_bytes = 256

// An escape sequence, without its Esc. For a device control string, it's just the header.
pub data Control { text: Text }

const parameter_bytes = ascii_set("0123456789;:")

// Returns where the parameters start and end.
fn Control.parameter_range(self) -> (Size, Size) {
  if @text.get(0) is not some('[' | 'P') { return (0, 0) }
  start = if @text.get(1) is some('<'..='?') { 2 } else { 1 }
  (start, @text.skip(start, parameter_bytes))
}

// Everything but the parameters, such as "[?J" for "[?2J".
pub fn Control.name(self) -> Text {
  (start, end) = @parameter_range()
  @text[..start] + @text[end..]
}

// A parameter that's left out is 0, so there's always at least one. Returns none unless they're all
// plain numbers.
pub fn Control.numbers(self) -> List<u16>? {
  if @text.size > max_control_bytes { return none }
  (start, end) = @parameter_range()
  var numbers = List<u16>()
  for digits in @text[start..end].split(';') {
    numbers.push(if digits.is_empty() { 0 } else { u16(min(try digits.to_u64(), 0xffff)) })
  }

  numbers
}

// A `character` may be one such as CR. `garbled` is a control that had other text in the middle.
pub type Token = character(Char) | control(Control) | garbled

// A title ends at a bell too. Other strings only end at the next control.
type State = text | control | title | string

// `control` is as much of the current one as has been read.
pub type Lexer { state: State = :text, control: Text = "" }

pub fn Lexer.new() -> Lexer { Lexer {} }

// Returns the token that this character completes, if any. The contents of strings are dropped.
pub fn Lexer.read(edit self, character: Char) -> Token? {
  match character {
    ' '..='~' if @state is :control => return @extend_control(character)
    '\u{1b}' => self = Lexer { state: :control }
    // These cancel a control.
    '\u{18}' | '\u{1a}' => @state = :text
    // Each of these is short for Esc and one more character.
    '\u{80}'..='\u{9f}' => {
      self = Lexer { state: :control }
      return @extend_control(Char(u8(Int(character) - 0x40)))
    }
    '\u{7f}' => {}
    '\u{7}' if @state is :title => @state = :text
    _ if @state is :title | :string => {}
    _ if @state is :text or character < ' ' => return :character(character)
    else => {
      @state = :text
      return :garbled
    }
  }

  none
}

fn Lexer.extend_control(edit self, character: Char) -> Token? {
  if @control.is_empty() and character is ']' | 'X' | '^' | '_' {
    @state = if character == ']' { :title } else { :string }
    return none
  }

  is_last = match @control.get(0) {
    none => character >= '0' and character is not '[' | 'P'
    some('[' | 'P') => character >= '@'
    some(_) => character >= '0'
  }

  if is_last or @control.size < max_control_bytes { @control.push_char(character) }
  if not is_last { return none }
  @state = if @control.starts_with("P") { :string } else { :text }
  :control(Control { text: replace(edit @control, "") })
}
