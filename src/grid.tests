import ./helpers { screen_of }

// Letters whose width is easy to get wrong, alone or beside each other.
table Odd       | text: Str {
  letter        | "a"
  space         | " "
  accent        | "\u{301}"
  wide          | "王"
  consonant     | "क"
  spacing_vowel | "\u{93f}"
  virama        | "\u{94d}"
  leading_jamo  | "\u{1100}"
  vowel_jamo    | "\u{1161}"
  joiner        | "\u{200d}"
  no_width      | "\u{200b}"
  soft_hyphen   | "\u{ad}"
  direction     | "\u{200f}"
  heart         | "\u{2764}"
  emoji_style   | "\u{fe0f}"
  face          | "\u{1f469}"
  skin_tone     | "\u{1f3fd}"
  flag_letter   | "\u{1f1ec}"
  prefix        | "\u{600}"
}

test "a label is in the column where the terminal put it, whatever comes before it" (
  letters: [Odd; 4],
) {
  screen = screen_of(["x {letters.map(odd => odd.text).join("")}  Flat:"])
  cursor = screen.cursor else panic("the cursor is shown")
  expect screen.rows[0][cursor.column - 5..cursor.column].join("") == "Flat:"
}

// The parts that emoji are made of, and the columns that the demo's programs count for each.
table Part     | text: Str                     | width: Size {
  letter       | "a"                           | 1
  warning      | "\u{26a0}\u{fe0f}"            | 1
  keycap       | "1\u{fe0f}\u{20e3}"           | 1
  finger       | "\u{261d}"                    | 1
  thumb        | "\u{1f44d}"                   | 2
  skin_tone    | "\u{1f3fd}"                   | 2
  joined_face  | "\u{1f469}\u{200d}"           | 2
  joined_heart | "\u{2764}\u{fe0f}\u{200d}"    | 1
  plain_watch  | "\u{231a}\u{fe0e}"            | 2
  flag_letter  | "\u{1f1ec}"                   | 1
  tagged_flag  | "\u{1f3f4}\u{e0067}\u{e007f}" | 2
}

fn spelled(parts: [Part]) -> Text { parts.map(part => part.text).join("") }

test "wherever a program draws over emoji, the row has just what it meant, in its columns" (
  earlier: [Part; 4],
  later: [Part; 2],
) {
  for count in 0..=earlier.size {
    // Like curses, it only sends what has changed.
    (kept, covered) = (earlier[..count], earlier[count..])
    column = kept.sum(part => part.width)
    padding = " ".repeat(max(covered.sum(part => part.width) - later.sum(part => part.width), 0))
    first = "{spelled(earlier)}1\u{1b}[30GFlat:"
    row = screen_of(["{first}\u{1b}[{column + 1}G{spelled(later)}2{padding}"]).rows[0]

    end = column + later.sum(part => part.width)
    expect text_of(row[..end]) == spelled(kept) + spelled(later)
    expect text_of(row[end..29]).trim_end() == "2" and text_of(row[29..34]) == "Flat:"
  }
}

type Row = Int where 0 <= it < 12
type Column = Int where 0 <= it < 79

test "text and the cursor are where the program put them" (row: Row, column: Column) {
  screen = screen_of(["\u{1b}[{row + 1};{column + 1}Hx"])
  var expected = List.filled(12, List.filled(80, Text(" ")))
  expected[row][column] = "x"
  expect screen.rows == expected and screen.cursor == Position { row, column: column + 1 }
}

test "a hidden cursor isn't anywhere" { expect screen_of(["x\u{1b}[?25l"]).cursor is none }
