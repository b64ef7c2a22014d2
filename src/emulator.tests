import ./helpers { escaped }

// In the output, ^ stands for Esc.
fn after(output: Str) -> Emulator {
  var emulator = Emulator.new(12, 3)
  _ = emulator.push(escaped(output).bytes)
  emulator
}

test "an emoji keeps all of its parts, and each takes its own columns, however its bytes arrive" {
  (emoji, width) = each(
    ("\u{26a0}\u{fe0f}", 1),
    ("1\u{fe0f}", 1),
    ("👍🏽", 4),
    ("🇬🇧", 2),
    ("👩\u{200d}\u{2764}\u{fe0f}\u{200d}👩", 5),
  )

  var emulator = after("")
  for piece in "{emoji}x".bytes.chunks(each(1, 2, 99)) { _ = emulator.push(piece) }
  expect emulator.lines()[0] == "{emoji}x" and emulator.pane.frame(0).cursor == (width + 1, 0)
}

test "only clearing the whole screen ends a refusal" {
  for clear in ["^[2J", "^[H^[J", "^[?25l^[1;1H^[0J", "^[3;12H^[1J", "^c", "^[?1049h"] {
    expect after("ab^[?K{clear}cd").is_followed
  }

  for other in ["", "^[J", "^[H^[1J", "^[3J", "^[2K", "^[?2J", "^[!p", "^[2;3r^[?6h^[H^[J"] {
    expect not after("ab^[?K{other}cd").is_followed
  }
}

test "a mode that can't be followed outlasts a clear, until it's turned off or reset" {
  (on, off) = each(
    ("^(K", "^(B"),
    ("^(K", "^[!p"),
    ("^)K\u{e}", "\u{f}"),
    ("^n", "\u{f}"),
    ("^%@", "^%G"),
    ("^[?69h^[2;5s", "^[?69l"),
    ("^[?69h^[2;5s", "^[!p"),
    ("^[?2l", "^<"),
    ("^[?38h", "^[?38l"),
    ("^[5i", "^[4i"),
    ("^[1$}", "^[0$}"),
    ("^l", "^m"),
    ("^V", "^W"),
  )

  expect not after("{on}^[2Jé").is_followed and not after("{on}é{off}").is_followed
  expect after("{on}é^[2J{off}é").is_followed and after("{on}é^cé").is_followed
}

test "a picture, a double-size row and a control that carry doesn't know are refused" {
  expect not after(
    each("^Pq~~^\\", "^#6", "^#8", "^9", "^[2j", "^[2:1C", "^[2éC", "^[2?J")
  ).is_followed
}

test "line drawing and repeated characters are followed" {
  emulator = after("^(0lq^[2bk^(Ba^[2b^(A#^[b")
  expect emulator.is_followed and emulator.lines()[0] == "┌───┐aaa££"
}

test "repeating anything but the plain character just before is refused" {
  expect not after("{each("", "a\r", "a^[m", "a^[b", "👍🏽", "🇬")}^[b").is_followed
}

test "the main screen is as it was after a visit to the alternate one" {
  emulator = after("ab{each("^[?1049hhelp^[?1049l", "^7^[?47hhelp^[2J^[?47l^8")}cd")
  expect emulator.is_followed and emulator.lines()[0] == "abcd"
}

test "mode 47 leaves the cursor and the character sets as they are, or else it's refused" {
  emulator = after("ab^[?47h^[2;3H^[?47lcd")
  expect emulator.is_followed and emulator.lines()[..2] == ["ab", "  cd"]
  expect not after(each("^[2;3r^[?6h^[?47h^[?47l", "^[?47h^(A^[?47l")).is_followed
}

const fragments: List<Text> = [
  "\u{1b}",
  "\u{1b}[",
  "\u{1b}[?",
  "\u{1b}(",
  "\u{1b}]",
  "\u{9b}",
  "\u{7}",
  "1049",
  "2",
  "6",
  ";",
]

const endings: List<Text> = ["J", "K", "h", "l", "n", "c", "A", "#", "é", "👍🏽", "\r\n"]

type Choice = Int where 0 <= it <= 10

test "it doesn't matter how the output is split" (choices: List<(Choice, Choice, Choice, u8?)>) {
  var output = List<u8>()
  for (first, second, last, stray) in choices {
    output.extend(fragments[first] + fragments[second] + endings[last])
    if stray is some(byte) { output.push(byte) }
  }

  var whole = after(""), split = after(""), replies = ""
  for byte in output { replies.add(split.push([byte])) }
  expect whole.push(output) == replies
  expect whole.lines() == split.lines() and whole.is_followed == split.is_followed
}
