import ./helpers { key_named }

fn Draft.press(edit self, names: Str) {
  for name in names.words() {
    key = key_named(name)
    @handle_input(:key(key.key, key.mods))
  }
}

fn Draft.type_text(edit self, text: Str) {
  for character in text.chars { @handle_input(:key(:char(character), :plain)) }
}

fn Draft.with_cursor(self) -> Text { "{@input.before_cursor}|{@input.after_cursor}" }

test "a paste's line breaks and tabs are spaces, and its other control characters are dropped" {
  var draft = Draft.new("<>")
  draft.press("left")
  draft.handle_input(:paste("a\r\nb\rc\n\nd\te\u{2028}f\u{0}\u{1b}\u{17}\u{7f}\u{9b}£"))
  expect draft.with_cursor() == "<a b c  d e f£|>"
}

test "Backspace works however the terminal sends it" {
  var draft = Draft.new("Jose\u{301}")
  draft.press(each("backspace", "ctrl+h"))
  expect draft.with_cursor() == "Jos|"
}

test "other keys do nothing" {
  var draft = Draft.new("one two three")
  draft.press("ctrl+w left left")
  others = "enter alt+enter tab escape up down pageup insert f1 alt+b alt+d alt+left alt+backspace "
    + "shift+left ctrl+delete ctrl+home ctrl+a ctrl+b ctrl+d ctrl+e ctrl+j ctrl+k ctrl+u ctrl+y ctrl+_"
  for name in others.words() {
    draft.press(name)
    expect draft.with_cursor() == "one tw|o "
  }
}

test "Home and End pass a line break that the office's value has" {
  var draft = Draft.new("a\nb")
  draft.press("home")
  expect draft.with_cursor() == "|a\nb"
  draft.press("end")
  expect draft.with_cursor() == "a\nb|"
}

test "an accent that's left on its own doesn't trap the cursor" {
  var draft = Draft.new("\u{301} \u{301}a b")
  draft.press("home")
  draft.type_text("ex")
  expect draft.with_cursor() == "e\u{301}x| \u{301}a b"
  draft.press("ctrl+right")
  expect draft.with_cursor() == "e\u{301}x \u{301}a |b"
}

table Letter     | spelling: Str {
  ascii          | "a"
  space          | " "
  hyphen         | "-"
  accented       | "e\u{301}"
  wide           | "王"
  no_break_space | "\u{a0}"
}

table Command | key: Str {
  left        | "left"
  right       | "right"
  backspace   | "backspace"
  delete      | "delete"
  home        | "home"
  end         | "end"
  word_left   | "ctrl+left"
  word_right  | "ctrl+right"
  delete_word | "ctrl+w"
  restore     | "ctrl+r"
}

type Step = insert(Letter) | press(Command)

// The editor's keys as README.md gives them, on a list of whole characters.
data Model { original: List<Letter>, letters: List<Letter>, cursor: Int }

fn Model.new(letters: [Letter]) -> Model {
  Model { original: copy letters, letters: copy letters, cursor: letters.size }
}

fn Model.nearest_word(self, direction: Int) -> Int {
  var at = @cursor + direction
  while 0 < at < @letters.size and not (@letters[at - 1] is :space and @letters[at] is not :space) {
    at += direction
  }

  at.clamp(0, @letters.size)
}

fn Model.obey(edit self, command: Command) {
  (left, right) = (max(@cursor - 1, 0), min(@cursor + 1, @letters.size))
  match command {
    :left => @cursor = left
    :right => @cursor = right
    :backspace => @remove(left, @cursor)
    :delete => @remove(@cursor, right)
    :home => @cursor = 0
    :end => @cursor = @letters.size
    :word_left => @cursor = @nearest_word(-1)
    :word_right => @cursor = @nearest_word(1)
    :delete_word => @remove(@nearest_word(-1), @cursor)
    :restore => self = Model.new(@original)
  }
}

fn Model.remove(edit self, start: Int, end: Int) {
  @letters.remove_range(start, end)
  @cursor = start
}

fn spelled(letters: [Letter]) -> Text { letters.map(letter => letter.spelling).join("") }

test "every key does what it does to a list of characters" (
  original: List<Letter>,
  steps: List<Step>,
) {
  var draft = Draft.new(spelled(original)), model = Model.new(original)
  for step in steps {
    match step {
      :insert(letter) => {
        draft.type_text(letter.spelling)
        model.letters.insert(model.cursor, letter)
        model.cursor += 1
      }
      :press(command) => {
        draft.press(command.key)
        model.obey(command)
      }
    }

    expect draft.input.before_cursor == spelled(model.letters[..model.cursor])
    expect draft.input.after_cursor == spelled(model.letters[model.cursor..])
  }
}
