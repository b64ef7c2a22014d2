fn form_keys(next: Str, submit: Str) -> FormKeys {
  json.decode_strict<FormKeys>("\{\"next_key\": \"{next}\", \"submit_key\": \"{submit}\"}")
}

test "the next-field key can't be the submit key, under any of its names" {
  (next, submit) = each(
    ("enter", "enter"),
    ("enter", "ctrl+m"),
    ("enter", "ctrl+j"),
    ("tab", "ctrl+i"),
    ("down", "down"),
    ("down", "escape"),
    ("down", "alt+["),
    ("down", "alt+shift+o"),
  )

  expect form_keys(next, submit) fails json.Error { .. }
}

test "a key that types a character can't be the submit key" {
  expect form_keys("tab", each("s", "space", "é", "no such key")) fails json.Error { .. }
}

test "each next-field key is sent as the program expects it" {
  expect form_keys("tab", "enter").encode(:next_field, false) == "\t".bytes
  expect form_keys("enter", "f10").encode(:next_field, false) == "\r".bytes

  keys = form_keys("down", "ctrl+s")
  var emulator = Emulator.new(80, 24)
  expect keys.encode(:next_field, has_application_arrows(emulator)) == "\u{1b}[B".bytes
  _ = emulator.push("\u{1b}[?1h")
  expect keys.encode(:next_field, has_application_arrows(emulator)) == "\u{1b}OB".bytes
}

expect Printable.of(each("a\rb", "\t", "\u{1b}", "\u{7f}")) is none
