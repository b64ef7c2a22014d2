import ./helpers { screen_of }

// Letters whose width is easy to get wrong, alone or beside each other.
table Odd       | text: Str {
  letter        | "a"
  space         | " "
  accent        | "\u{301}"
  wide          | "王"
  consonant     | "क"
  spacing_vowel | "\u{93f}"
  virama        | "\u{94d}"
  leading_jamo  | "\u{1100}"
  vowel_jamo    | "\u{1161}"
  joiner        | "\u{200d}"
  no_width      | "\u{200b}"
  soft_hyphen   | "\u{ad}"
  direction     | "\u{200f}"
  heart         | "\u{2764}"
  emoji_style   | "\u{fe0f}"
  face          | "\u{1f469}"
  skin_tone     | "\u{1f3fd}"
  flag_letter   | "\u{1f1ec}"
  prefix        | "\u{600}"
}

test "a label is in the column where the terminal put it, whatever comes before it" (
  letters: [Odd; 4],
) {
  screen = screen_of(["x {letters.map(odd => odd.text).join("")}  Flat:"])
  cursor = screen.cursor else panic("the cursor is shown")
  expect screen.rows[0][cursor.column - 5..cursor.column].join("") == "Flat:"
}

type Row = Int where 0 <= it < 12
type Column = Int where 0 <= it < 79

test "text and the cursor are where the program put them" (row: Row, column: Column) {
  screen = screen_of(["\u{1b}[{row + 1};{column + 1}Hx"])
  var expected = List.filled(12, List.filled(80, Text(" ")))
  expected[row][column] = "x"
  expect screen.rows == expected and screen.cursor == Position { row, column: column + 1 }
}

test "a hidden cursor isn't anywhere" { expect screen_of(["x\u{1b}[?25l"]).cursor is none }

test "an edge cuts a word between letters or digits, or inside a wide character" {
  screen = screen_of(["ab 12 c3|王d"])
  expect List.filled_by(81, column => column).filter(column => screen.cuts_word(0, column))
    == [1, 4, 7, 10, 11]
}
