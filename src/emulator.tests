fn after(output: [u8]) -> Emulator {
  var emulator = Emulator.new(12, 3)
  _ = emulator.push(output)
  emulator
}

test "an emoji keeps all of its parts, and each takes its own columns, however its bytes arrive" {
  (emoji, width) = each(
    ("\u{26a0}\u{fe0f}", 1),
    ("1\u{fe0f}", 1),
    ("👍🏽", 4),
    ("🇬🇧", 2),
    ("👩\u{200d}\u{2764}\u{fe0f}\u{200d}👩", 5),
  )

  var emulator = after([])
  for piece in "{emoji}x".bytes.chunks(each(1, 2, 99)) { _ = emulator.push(piece) }
  expect emulator.lines()[0] == "{emoji}x" and emulator.pane.frame(0).cursor == (width + 1, 0)
}
