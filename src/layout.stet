// Finds fields on a screen by their labels.
import json { Json }
import extra/tui
import ./edges
import ./glyphs
import ./grid { Grid, Position, Slot }

pub type Label = Text where not it.is_blank(), "can't be blank"
pub type Offset = Int where 0 <= it <= 0xffff

// Where a field is. `right` and `down` count from its label's first character. By default, it
// begins one space after the label.
pub data Place is Json {
  label: Label,
  width: tui.Dimension,
  rows: tui.Dimension = 1,
  right: Offset? = none,
  down: Offset = 0,
}

pub type Problem = missing(Text) | repeated(Text) | off_screen(Text)

pub Problem is Shown {
  fn text(self) -> Text {
    match self {
      :missing(label) => "\"{label}\" isn't on the screen."
      :repeated(label) => "\"{label}\" is on the screen more than once."
      :off_screen(label) => "The field \"{label}\" runs off the screen."
    }
  }
}

// The label without its colon, for messages.
pub fn Place.caption(self) -> Text { @label.trim().trim_suffix(":") }

fn Place.slots(self, label_at: Position) -> List<Slot> {
  claim @is_measured_from(label_at, result)

  column = label_at.column + (@right else glyphs.width_of(@label) + 1)
  List.filled_by(@rows, line => Slot { row: label_at.row + @down + line, column, width: @width })
}

spec fn is_written_at(screen: Grid, label: Str, at: Position) -> Bool {
  cells = glyphs.cells(label)
  screen.rows.get(at.row) is some(row)
    and at.column + cells.size <= row.size
    and row[at.column..at.column + cells.size] == cells
}

spec fn is_in_order(first: Position, second: Position) -> Bool {
  first.row < second.row or (first.row == second.row and first.column <= second.column)
}

// These are the place's rows, counted from its label, which the screen shows from the title on.
pub spec fn Place.is_at(self, screen: Grid, title: Str, slots: [Slot]) -> Bool {
  any title_at: Position {
    any label_at: Position {
      is_written_at(screen, title, title_at)
        and is_written_at(screen, @label, label_at)
        and is_in_order(title_at, label_at)
        and @is_measured_from(label_at, slots)
    }
  }
}

spec fn Place.is_measured_from(self, label_at: Position, slots: [Slot]) -> Bool {
  slots.size == @rows and every line, slot in slots {
    slot.row == label_at.row + @down + line
      and slot.column == label_at.column + (@right else glyphs.width_of(@label) + 1)
      and slot.width == @width
  }
}

// Where a place's label and each of its rows are on one screen.
pub data Location { label: Slot, rows: List<Slot> }

pub fn locate(screen: Grid, title: Str, places: [Place]) -> List<Location> {
  claim if succeeds {
    result.size == places.size
      and every index, place in places { place.is_at(screen, title, result[index].rows) }
  }

  found = find_labels(screen, title, places)
  if not found.has(title) { fail Problem.missing(title) }

  var located = List<Location>()
  for done, place in places {
    invariant located.size == done
    invariant every index in 0..done { places[index].is_at(screen, title, located[index].rows) }

    at = found.get(place.label) else fail Problem.missing(place.label)
    slots = place.slots(at)
    if not slots.all(slot => screen.has_room_for(slot)) { fail Problem.off_screen(place.label) }
    prove place.is_at(screen, title, slots)
    label = Slot { row: at.row, column: at.column, width: glyphs.cells(place.label).size }
    located.push(Location { label, rows: slots })
  }

  located
}

spec fn are_found(found: Map<Text, Position>, screen: Grid, title: Str) -> Bool {
  every label, at in found {
    is_written_at(screen, label, at)
      and found.get(title) is some(title_at)
      and is_in_order(title_at, at)
  }
}

// Reads the screen in order, from the title on, since what's above that may be left from an earlier
// record. It steps over the fields that it has found, so a tenant's words can't pass for a label.
fn find_labels(screen: Grid, title: Str, places: [Place]) -> Map<Text, Position> {
  claim if succeeds { are_found(result, screen, title) }

  var labels = places.map(place => (Text(place.label), glyphs.cells(place.label)))
  labels.push((title, glyphs.cells(title)))
  labels.sort_by(((_, cells)) => -cells.size)

  var found = Map<Text, Position>(), taken = List<Slot>()
  prove every pair in labels { pair.1 == glyphs.cells(pair.0) }
  for row, cells in screen.rows {
    invariant are_found(found, screen, title)
    invariant every _, earlier in found { earlier.row < row }

    for column in 0..cells.size {
      invariant are_found(found, screen, title)
      invariant every _, earlier in found {
        earlier.row < row or (earlier.row == row and earlier.column < column)
      }

      at = Position { row, column }
      (label, label_cells) =
        labels.first_where(((_, wanted)) => shows_label(screen, wanted, at)) else continue
      if taken.any(slot => slot.contains(at)) or (found.is_empty() and label != title) { continue }
      if found.has(label) { fail Problem.repeated(label) }

      found[label] = at
      taken.push(Slot { row, column, width: label_cells.size })
      for place in places {
        if place.label == label { taken.append(place.slots(at)) }
      }
    }
  }

  found
}

// Returns whether these cells are shown at the position, and not as part of a longer word.
fn shows_label(screen: Grid, cells: [Text], at: Position) -> Bool {
  row = screen.rows[at.row]
  end = at.column + cells.size
  end <= row.size
    and row[at.column..end] == cells
    and not edges.splits_letters(row, at.column)
    and not edges.splits_letters(row, end)
}

// The character that a program draws in the unused part of a field, such as _.
pub type Filler = Text where it.char_count() == 1, "has to be one character"

// There's nothing here but spaces and fillers.
pub spec fn is_padding(bytes: [u8], filler: [u8]) -> Bool {
  decreases bytes.size

  first = bytes.first() else return true
  (first.is_space() and is_padding(bytes[1..], filler))
    or (filler.size > 0 and bytes.starts_with(filler) and is_padding(bytes[filler.size..], filler))
}

proof fn spaces_are_padding(bytes: [u8], count: Int, filler: [u8]) {
  require 0 <= count <= bytes.size, is_padding(bytes[count..], filler)
  require every at in 0..count { bytes[at].is_space() }
  claim is_padding(bytes, filler)
  decreases count

  if count > 0 { spaces_are_padding(bytes[1..], count - 1, filler) }
}

// Removes the unused end of a field.
pub fn without_padding(shown: Str, filler: Filler) -> Text {
  // It removes only padding, and all of it.
  claim shown.bytes.starts_with(result) and is_padding(shown.bytes[result.size..], filler)
  claim not result.bytes.ends_with(filler) and not result.bytes.ends_with(" ")

  var text = shown.trim_end()
  proof spaces_are_padding(shown.bytes[text.size..], shown.size - text.size, filler)
  while text.strip_suffix(filler) is some(shorter) {
    invariant shown.bytes.starts_with(text) and is_padding(shown.bytes[text.size..], filler)

    text = shorter.trim_end()
    proof spaces_are_padding(shown.bytes[text.size..], shorter.size - text.size, filler)
  }

  text
}
