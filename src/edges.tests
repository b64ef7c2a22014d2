import ./helpers { screen_of }
import ./record { Problem, read_lines, read_notes, repair }

test "an edge cuts a word between letters or digits, or inside a wide character" {
  screen = screen_of(["ab 12 c3|王d"])
  expect List
      .filled_by(81, column => column)
      .filter(column => splits_letters(screen.rows[0], column))
    == [1, 4, 7, 10, 11]
}

test "a value that's wider than its field isn't cut short" {
  expect read_notes("dripping|", "")[2] == "dripping"
  expect read_notes("overflowing", "") fails Problem.cut_off("Notes")
  expect read_notes("", "1234567王") fails Problem.cut_off("Notes")
}

test "a number that runs past either edge isn't cut short" {
  lines = [
    "REPAIR",
    "Tenant: Ann",
    "Notes: tap",
    "",
    each("Phone: 123456", "Phone:12345"),
    "Command:",
  ]
  expect read_lines(lines.map(line => line[..])) fails Problem.cut_off("Phone")
}

test "a name with a hyphen or an apostrophe at the edge isn't cut short" {
  expect read_notes(each("Jo Smith-Jones", "Ms Jo O'Neill"), "") fails Problem.cut_off("Notes")
}

test "wherever a word is, it's read whole, left out whole or refused" {
  word = each(
    "Okafor",
    "Al-Amin",
    "O'Neill",
    "O’Neill",
    "12/3",
    "2.5",
    "1,000",
    "2:30",
    "a@b.uk",
    "B&Q",
    "-1",
    "+44",
    "−2.5",
    "-٣",
  )
  column = each(0..20)
  lines = [
    "REPAIR",
    "Tenant: Ann        Phone:",
    "Notes: tap",
    " ".repeat(column) + word,
    "Command:",
  ]
  screen = lines.map(line => line[..])

  // The field takes columns 7 to 14.
  end = column + word.char_count()
  if end <= 7 or column >= 15 {
    expect read_lines(screen)[2] == "tap"
  } else if column >= 7 and end <= 15 {
    expect read_lines(screen)[2] == "tap {word}"
  } else {
    expect read_lines(screen) fails Problem.cut_off("Notes")
  }
}

test "a mark only separates a field from a label or from another field" {
  description = """
    \{ "title": "REPAIR", "prompt": "", "fields": [
      \{ "name": "floor", "label": "Flat:", "right": 5, "width": 2 },
      \{ "name": "door", "label": "Flat:", "right": 8, "width": 2 },
      \{ "name": "block", "label": "Block", "right": 0, "down": 1, "width": 1 }
    ] }
    """

  expect read_lines(["REPAIR", "Flat:12/07,Block", "           A"], description)
    == ["12", "07", "A"]
  expect read_lines(
    ["REPAIR", "Flat:12/07/3 Block", "             A"],
    description,
  ) fails Problem.cut_off("Flat")
}

test "whatever is before a signed number, the sign is only left out if the office accounts for it" {
  (sign, before) = (each("+", "-", "−"), each("", " ", "3", "A", "3 ", "3_", "(3)"))
  mark = "Flat:".size + before.size
  for label in ["Flat:", "Flat:{before}{sign}"] {
    // Another field may begin after "Flat:", and end anywhere up to the number.
    for other_width in 0..=before.size + 1 {
      var fields: List<Text> = [`"name": "door", "width": 2, "right": ` + "{mark + 1}"]
      if other_width > 0 {
        fields.push(`"name": "other", "optional": true, "right": 5, "width": ` + "{other_width}")
      }

      listed = fields.map(field => "\{ \"label\": \"{label}\", {field} }").join(", ")
      description = `{ "title": "REPAIR", "prompt": "", "filler": "_", "fields": [` + listed + "] }"
      line = "Flat:{before}{sign}12"
      is_listed = label != "Flat:" or other_width > before.size
      separates = other_width == before.size and ["3", "A", "(3)"].has(before)
      if is_listed or separates {
        expect read_lines(["REPAIR", line], description)[0] == "12"
      } else {
        expect read_lines(["REPAIR", line], description) fails Problem.cut_off("Flat")
      }
    }
  }
}

test "a mark between a label and its number is a sign" {
  lines = ["REPAIR", "Tenant: Ann        Phone+44", "Notes: tap", "", "Command:"]
  expect read_lines(lines, repair.replace("Phone:", "Phone")) fails Problem.cut_off("Phone")
}

test "a dash that isn't directly before a digit is no sign" {
  for note in ["Notes:-tap", "Notes:- 5 taps", "Notes: tap    - 5"] {
    expect read_lines(["REPAIR", "Tenant: Ann        Phone:", note, "", "Command:"]) succeeds
  }
}
