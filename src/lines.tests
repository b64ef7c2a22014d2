import ./glyphs

fn divided(text: Str, width: Columns) -> List<Text>? {
  divide(glyphs.of(text), width).map(lines => lines.map(line => glyphs.to_text(line.shown)))
}

expect divided("", 5) == []
expect divided("the tap drips all night", 9) == ["the tap", "drips all", "night"]
expect divided("exact", 5) == ["exact"]
expect divided("a waterlogged bed", 5) == ["a", "water", "logge", "d bed"]
expect divided("水管漏水 cafe\u{301}s", 5) == ["水管", "漏水", "cafe\u{301}s"]
expect divided("a水", 1) is none

type WordSize = Int where 1 <= it <= 8
type LineSize = Int where 8 <= it <= 20

test "words that fit a line are kept whole, on as few lines as can be" (
  sizes: List<WordSize>,
  width: LineSize,
) {
  words = sizes.map(size => "x".repeat(size))
  var expected = List<Text>()
  for word in words {
    if edit expected.last() is some(line) and line.size + 1 + word.size <= width {
      line.add(" {word}")
    } else {
      expected.push(word)
    }
  }

  expect divided(words.join(" "), width) == expected
}
