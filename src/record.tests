import ./helpers { screen_of }

const repair = """
  \{
    "title": "REPAIR", "prompt": "Command:", "filler": "_",
    "fields": [
      \{ "name": "tenant", "label": "Tenant:", "width": 10 },
      \{ "name": "phone", "label": "Phone:", "width": 5, "optional": true },
      \{ "name": "notes", "label": "Notes:", "width": 8, "rows": 2 }
    ]
  }
  """

fn read_lines(lines: [Str], description: Str = repair) -> List<Text> {
  json.decode_strict<RecordScreen>(description).read(screen_of(lines)).values()
}

fn with_notes(first: Str, second: Str, last: Str = "Command: ") -> List<Text> {
  ["REPAIR", "Tenant: Ann  Lee__ Phone: _____", "Notes: {first}", "       {second}", last]
}

fn read_notes(
  first: Str,
  second: Str,
  last: Str = "Command: ",
  description: Str = repair,
) -> List<Text> {
  lines = with_notes(first, second, last)
  read_lines(lines.map(line => line[..]), description)
}

test "values lose their padding, and rows are joined by a space" {
  expect read_notes("tap_____", "drips___") == ["Ann Lee", "", "tap drips"]
}

test "rows that break in the middle of a word are joined without one" {
  description = repair.replace(`"rows": 2`, `"rows": 2, "breaks_words": true`)
  expect read_notes("tap drip", "s a lot_", description: description)[2] == "tap drips a lot"
  expect read_notes("the tap ", "drips", description: description)[2] == "the tap drips"
  expect read_notes("tap_____", "drips", description: description)[2] == "tap drips"
}

// Reads four rows that break words, each as wide as `width`.
fn read_broken(rows: [Text], filler: Str, width: Int = 8) -> Text {
  description = repair
    .replace(`"_"`, "\"{filler}\"")
    .replace(`"width": 8, "rows": 2`, "\"width\": {width}, \"rows\": 4, \"breaks_words\": true")
  notes = "Notes: {rows.join("\r\n       ")}"
  read_lines(["REPAIR", "Tenant: Ann        Phone:", notes, "Command:"], description)[2]
}

test "wherever the rows break a description, it's read whole, though it has the filler" {
  (filler, width) = (each(".", "_", "-", "·", " "), each(7..=25))
  text = each("Fit a 12#5 mm or #5 pipe", "Tap drips# Door #sticks", "1#2#3#4#5#6#7#8#9#10")
    .replace("#", filler)
  letters = (text + filler.repeat(4 * width)).char_list()
  rows = List.filled_by(4, row => letters[row * width..(row + 1) * width].map(c => "{c}").join(""))

  // A filler isn't in the last column if a space follows it, so there it's lost as padding.
  kept = if rows[0] == "Tap drips{filler} " { text.replace("s{filler}", "s") } else { text }
  expect read_broken(rows, filler, width) == glyphs.single_spaced(kept)
}

test "any other filler that ends a row is padding" {
  expect read_broken([each("Tap 12..", "Tap 12. "), "5 mm....", "", ""], ".") == "Tap 12 5 mm"
  expect read_broken(["Tap a12.", each("........", ""), "5 mm", ""], ".") == "Tap a12 5 mm"
  expect read_broken(["", "", "Tap drip", "s a lot."], ".") == "Tap drips a lot"

  // This field doesn't break words.
  expect read_notes("tap a12_", "5 mm____")[2] == "tap a12 5 mm"
}

test "a field can only be blank if it's optional" {
  expect read_notes("________", "") fails Problem.blank("Notes")
}

test "a value that's wider than its field isn't cut short" {
  expect read_notes("dripping|", "")[2] == "dripping"
  expect read_notes("overflowing", "") fails Problem.cut_off("Notes")
  expect read_notes("", "1234567王") fails Problem.cut_off("Notes")
}

test "a number that runs past either edge isn't cut short" {
  lines = [
    "REPAIR",
    "Tenant: Ann",
    "Notes: tap",
    "",
    each("Phone: 123456", "Phone:12345"),
    "Command:",
  ]
  expect read_lines(lines.map(line => line[..])) fails Problem.cut_off("Phone")
}

test "a name with a hyphen or an apostrophe at the edge isn't cut short" {
  expect read_notes(each("Jo Smith-Jones", "Ms Jo O'Neill"), "") fails Problem.cut_off("Notes")
}

test "wherever a word is, it's read whole, left out whole or refused" {
  word = each(
    "Okafor",
    "Al-Amin",
    "O'Neill",
    "O’Neill",
    "12/3",
    "2.5",
    "1,000",
    "2:30",
    "a@b.uk",
    "B&Q",
    "-1",
    "+44",
    "−2.5",
    "-٣",
  )
  column = each(0..20)
  lines = [
    "REPAIR",
    "Tenant: Ann        Phone:",
    "Notes: tap",
    " ".repeat(column) + word,
    "Command:",
  ]
  screen = lines.map(line => line[..])

  // The field takes columns 7 to 14.
  end = column + word.char_count()
  if end <= 7 or column >= 15 {
    expect read_lines(screen)[2] == "tap"
  } else if column >= 7 and end <= 15 {
    expect read_lines(screen)[2] == "tap {word}"
  } else {
    expect read_lines(screen) fails Problem.cut_off("Notes")
  }
}

test "a mark only separates a field from a label or from another field" {
  description = """
    \{ "title": "REPAIR", "prompt": "", "fields": [
      \{ "name": "floor", "label": "Flat:", "right": 5, "width": 2 },
      \{ "name": "door", "label": "Flat:", "right": 8, "width": 2 },
      \{ "name": "block", "label": "Block", "right": 0, "down": 1, "width": 1 }
    ] }
    """

  expect read_lines(["REPAIR", "Flat:12/07,Block", "           A"], description)
    == ["12", "07", "A"]
  expect read_lines(
    ["REPAIR", "Flat:12/07/3 Block", "             A"],
    description,
  ) fails Problem.cut_off("Flat")
}

test "whatever is before a signed number, the sign is only left out if the office accounts for it" {
  (sign, before) = (each("+", "-", "−"), each("", " ", "3", "A", "3 ", "3_", "(3)"))
  mark = "Flat:".size + before.size
  for label in ["Flat:", "Flat:{before}{sign}"] {
    // Another field may begin after "Flat:", and end anywhere up to the number.
    for other_width in 0..=before.size + 1 {
      var fields: List<Text> = [`"name": "door", "width": 2, "right": ` + "{mark + 1}"]
      if other_width > 0 {
        fields.push(`"name": "other", "optional": true, "right": 5, "width": ` + "{other_width}")
      }

      listed = fields.map(field => "\{ \"label\": \"{label}\", {field} }").join(", ")
      description = `{ "title": "REPAIR", "prompt": "", "filler": "_", "fields": [` + listed + "] }"
      line = "Flat:{before}{sign}12"
      is_listed = label != "Flat:" or other_width > before.size
      separates = other_width == before.size and ["3", "A", "(3)"].has(before)
      if is_listed or separates {
        expect read_lines(["REPAIR", line], description)[0] == "12"
      } else {
        expect read_lines(["REPAIR", line], description) fails Problem.cut_off("Flat")
      }
    }
  }
}

test "a mark between a label and its number is a sign" {
  lines = ["REPAIR", "Tenant: Ann        Phone+44", "Notes: tap", "", "Command:"]
  expect read_lines(lines, repair.replace("Phone:", "Phone")) fails Problem.cut_off("Phone")
}

test "a dash that isn't directly before a digit is no sign" {
  for note in ["Notes:-tap", "Notes:- 5 taps", "Notes: tap    - 5"] {
    expect read_lines(["REPAIR", "Tenant: Ann        Phone:", note, "", "Command:"]) succeeds
  }
}

test "nothing is read until the cursor is back at the prompt" {
  last = each("", "Command: n", "Command: \r\n", "Command: \u{1b}[2;9H", "Command: \u{1b}[?25l")
  expect read_notes("tap", "", last) fails Problem.not_at_prompt("Command:")
  expect read_notes("tap", "", last, repair.replace("Command:", ""))[2] == "tap"
}

test "the prompt can't be left out, and a misspelled option isn't ignored" {
  expect read_lines([], repair.replace(`"prompt": "Command:",`, "")) fails json.Error { .. }
  expect read_lines([], repair.replace(`"rows"`, `"row"`)) fails json.Error { .. }
}

test "no prompt but an empty one lets a record be read while it's being drawn" {
  pieces = ["", " ", `\t`, `\n`, `\u000b`, `\u00a0`, `\u3000`, `\u200b`, "Command:"]
  prompt = "{each(pieces)}{each(pieces)}"
  description = repair.replace("Command:", prompt)
  if prompt.is_empty() { return }

  // The program has paused at the start of a row, after a value, or in an empty row.
  for cursor in ["3;1", "2;12", "8;20"] {
    expect read_notes("tap", "", "Command: \u{1b}[{cursor}H", description) fails _
  }
}
