import ./helpers { screen_of }

fn read_places(lines: [Str], places: [Place]) -> List<Text> {
  screen = screen_of(lines)
  locate(screen, "REPAIR", places)
    .map(found => found.rows.map(slot => screen.text_in(slot)).join("/"))
}

const flat = Place { label: "Flat:", width: 3 }
const notes = Place { label: "Notes:", width: 14, rows: 2, right: 1, down: 1 }

test "a field is beside its label or at an offset from it" {
  expect read_places(["REPAIR", "  Flat: 12A", "Notes:", " one", " two"], [notes, flat])
    == ["one           /two           ", "12A"]
}

test "two fields can share a label" {
  expect read_places(["REPAIR", "Flat: 12A/07"], [flat, Place { ..flat, width: 2, right: 10 }])
    == ["12A", "07"]
}

test "wide characters and accents don't shift the fields after them" {
  expect read_places(["REPAIR", "王 Jose\u{301} Flat: 王1 x"], [flat]) == ["王1"]
}

test "a label can have an emoji" {
  label: Label = each("\u{26a0}\u{fe0f} Flat:", "👍🏽 Flat:")
  expect read_places(["REPAIR", "{label} 12A"], [Place { ..flat, label }]) == ["12A"]
}

test "a tenant's words aren't taken for a label or the title" {
  lines = ["REPAIR", "Notes:", " Flat: 9 REPAIR", " Notes:", "Flat: 12"]
  expect read_places(lines, [flat, notes])[0] == "12 "
  expect read_places(lines[..4], [flat, notes]) fails Problem.missing("Flat:")
}

test "a label isn't found inside a longer label or word" {
  old_flat = Place { label: "Old Flat:", width: 1 }
  expect read_places(["REPAIR", "Old Flat: 7", "SubFlat: 8", "Flat: 9"], [flat, old_flat])
    == ["9  ", "7"]
}

test "a label isn't found at the start of a longer label or word" {
  (tel, work_tel) = (Place { label: "Tel", width: 1 }, Place { label: "Tel work", width: 1 })
  expect read_places(["REPAIR", "Tel work 7", "Telex 8", "Tel 9"], [tel, work_tel]) == ["9", "7"]
}

test "a tenant's words aren't taken for a label in any of the fields that share one" {
  second = Place { ..notes, rows: 1, down: 3 }
  lines = ["REPAIR", "Notes:", "", "", " Flat: 9", "Flat: 12"]
  expect read_places(lines, [flat, notes, second])[0] == "12 "
}

test "what's left of an earlier record isn't read" {
  expect read_places(["Flat: 1", "REPAIR", "Flat: 2"], [flat]) == ["2  "]
  expect read_places(["Flat: 1", "REPAIR"], [flat]) fails Problem.missing("Flat:")
}

test "a screen with two records, or none, is refused" {
  expect read_places(["REPAIR", "Flat: 1", "Flat: 2"], [flat]) fails Problem.repeated("Flat:")
  expect read_places(["REPAIR", "Flat: 1   Flat: 2"], [flat]) fails Problem.repeated("Flat:")
  expect read_places(["REPAIR", "Flat: 1", "REPAIR"], [flat]) fails Problem.repeated("REPAIR")
  expect read_places(["RENT", "Flat: 1"], [flat]) fails Problem.missing("REPAIR")
}

test "a field has to be on the screen" {
  lines = ["REPAIR", "Flat: 1"]
  expect read_places(lines, [Place { ..flat, width: 74, rows: 11 }]).size == 1
  expect read_places(lines, [Place { ..flat, width: 75 }]) fails Problem.off_screen("Flat:")
  expect read_places(lines, [Place { ..flat, rows: 12 }]) fails Problem.off_screen("Flat:")
}

test "any output makes a grid that can be searched" (output: Text) {
  _ = read_places(["REPAIR", output, "Flat: 1"], [flat, notes]) catch _ {}
}

expect without_padding("a_b__ _ ", "_") == "a_b"
expect without_padding("  a  ", " ") == "  a"
expect without_padding("a·b· ··", "·") == "a·b"
