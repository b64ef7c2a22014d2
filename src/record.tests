import ./helpers { screen_of }

pub const repair = """
  \{
    "title": "REPAIR", "prompt": "Command:", "filler": "_",
    "fields": [
      \{ "name": "tenant", "label": "Tenant:", "width": 10 },
      \{ "name": "phone", "label": "Phone:", "width": 5, "optional": true },
      \{ "name": "notes", "label": "Notes:", "width": 8, "rows": 2 }
    ]
  }
  """

pub fn read_lines(lines: [Str], description: Str = repair) -> List<Text> {
  json.decode_strict<RecordScreen>(description).read(screen_of(lines)).values()
}

fn with_notes(first: Str, second: Str, last: Str = "Command: ") -> List<Text> {
  ["REPAIR", "Tenant: Ann  Lee__ Phone: _____", "Notes: {first}", "       {second}", last]
}

pub fn read_notes(
  first: Str,
  second: Str,
  last: Str = "Command: ",
  description: Str = repair,
) -> List<Text> {
  lines = with_notes(first, second, last)
  read_lines(lines.map(line => line[..]), description)
}

test "values lose their padding, and rows are joined by a space" {
  expect read_notes("tap_____", "drips___") == ["Ann Lee", "", "tap drips"]
}

test "rows that break in the middle of a word are joined without one" {
  description = repair.replace(`"rows": 2`, `"rows": 2, "breaks_words": true`)
  expect read_notes("tap drip", "s a lot_", description: description)[2] == "tap drips a lot"
  expect read_notes("the tap ", "drips", description: description)[2] == "the tap drips"
  expect read_notes("tap_____", "drips", description: description)[2] == "tap drips"
}

// Reads four rows that break words, each as wide as `width`.
fn read_broken(rows: [Text], filler: Str, width: Int = 8) -> Text {
  description = repair
    .replace(`"_"`, "\"{filler}\"")
    .replace(`"width": 8, "rows": 2`, "\"width\": {width}, \"rows\": 4, \"breaks_words\": true")
  notes = "Notes: {rows.join("\r\n       ")}"
  read_lines(["REPAIR", "Tenant: Ann        Phone:", notes, "Command:"], description)[2]
}

test "wherever the rows break a description, it's read whole, though it has the filler" {
  (filler, width) = (each(".", "_", "-", "·", " "), each(7..=25))
  text = each("Fit a 12#5 mm or #5 pipe", "Tap drips# Door #sticks", "1#2#3#4#5#6#7#8#9#10")
    .replace("#", filler)
  letters = (text + filler.repeat(4 * width)).char_list()
  rows = List.filled_by(4, row => letters[row * width..(row + 1) * width].map(c => "{c}").join(""))

  // A filler isn't in the last column if a space follows it, so there it's lost as padding.
  kept = if rows[0] == "Tap drips{filler} " { text.replace("s{filler}", "s") } else { text }
  expect read_broken(rows, filler, width) == glyphs.single_spaced(kept)
}

test "a full row is joined to the next, even if it ends in a whole word" {
  expect read_broken(["Try flat 1", "2 doors", "", ""], " ", 10) == "Try flat 12 doors"
}

test "any other filler that ends a row is padding" {
  expect read_broken([each("Tap 12..", "Tap 12. "), "5 mm....", "", ""], ".") == "Tap 12 5 mm"
  expect read_broken(["Tap a12.", each("........", ""), "5 mm", ""], ".") == "Tap a12 5 mm"
  expect read_broken(["", "", "Tap drip", "s a lot."], ".") == "Tap drips a lot"

  // This field doesn't break words.
  expect read_notes("tap a12_", "5 mm____")[2] == "tap a12 5 mm"
}

test "a field can only be blank if it's optional" {
  expect read_notes("________", "") fails Problem.blank("Notes")
}

test "nothing is read until the cursor is back at the prompt" {
  last = each("", "Command: n", "Command: \r\n", "Command: \u{1b}[2;9H", "Command: \u{1b}[?25l")
  expect read_notes("tap", "", last) fails Problem.not_at_prompt("Command:")
  expect read_notes("tap", "", last, repair.replace("Command:", ""))[2] == "tap"
}

test "the prompt can't be left out, and a misspelled option isn't ignored" {
  expect read_lines([], repair.replace(`"prompt": "Command:",`, "")) fails json.Error { .. }
  expect read_lines([], repair.replace(`"rows"`, `"row"`)) fails json.Error { .. }
}

test "no prompt but an empty one lets a record be read while it's being drawn" {
  pieces = ["", " ", `\t`, `\n`, `\u000b`, `\u00a0`, `\u3000`, `\u200b`, "Command:"]
  prompt = "{each(pieces)}{each(pieces)}"
  description = repair.replace("Command:", prompt)
  if prompt.is_empty() { return }

  // The program has paused at the start of a row, after a value, or in an empty row.
  for cursor in ["3;1", "2;12", "8;20"] {
    expect read_notes("tap", "", "Command: \u{1b}[{cursor}H", description) fails _
  }
}
