// Finds fields on a screen by their labels.
import json { Json }
import extra/tui
import ./glyphs
import ./grid { Grid, Position, Slot }

pub type Label = Text where not it.is_blank(), "can't be blank"
pub type Offset = Int where 0 <= it <= 0xffff

// Where a field is. `right` and `down` count from its label's first character. By default, it
// begins one space after the label.
pub data Place is Json {
  label: Label,
  width: tui.Dimension,
  rows: tui.Dimension = 1,
  right: Offset? = none,
  down: Offset = 0,
}

pub type Problem = missing(Text) | repeated(Text) | off_screen(Text)

pub Problem is Shown {
  fn text(self) -> Text {
    match self {
      :missing(label) => "\"{label}\" isn't on the screen."
      :repeated(label) => "\"{label}\" is on the screen more than once."
      :off_screen(label) => "The field \"{label}\" runs off the screen."
    }
  }
}

// The label without its colon, for messages.
pub fn Place.caption(self) -> Text { @label.trim().trim_suffix(":") }

fn Place.slots(self, label_at: Position) -> List<Slot> {
  column = label_at.column + (@right else tui.display_width(@label) + 1)
  List.filled_by(@rows, line => Slot { row: label_at.row + @down + line, column, width: @width })
}

// Returns the slots of each place, one for each of its rows.
pub fn locate(screen: Grid, title: Str, places: [Place]) -> List<List<Slot>> {
  found = find_labels(screen, title, places)
  if not found.has(title) { fail Problem.missing(title) }

  places.map(place => {
    slots = place.slots(found.get(place.label) else fail Problem.missing(place.label))
    if not slots.all(slot => screen.has_room_for(slot)) { fail Problem.off_screen(place.label) }
    slots
  })
}

// Reads the screen in order, from the title on, since what's above that may be left from an earlier
// record. It steps over the fields that it has found, so a tenant's words can't pass for a label.
fn find_labels(screen: Grid, title: Str, places: [Place]) -> Map<Text, Position> {
  var labels = places.map(place => (Text(place.label), glyphs.cells(place.label)))
  labels.push((title, glyphs.cells(title)))
  labels.sort_by(((_, cells)) => -cells.size)

  var found = Map<Text, Position>(), taken = List<Slot>()
  for row, cells in screen.rows {
    for column in 0..cells.size {
      at = Position { row, column }
      (label, label_cells) =
        labels.first_where(((_, wanted)) => screen.shows(wanted, at)) else continue
      if taken.any(slot => slot.contains(at)) or (found.is_empty() and label != title) { continue }
      if found.has(label) { fail Problem.repeated(label) }

      found[label] = at
      taken.push(Slot { row, column, width: label_cells.size })
      for place in places {
        if place.label == label { taken.append(place.slots(at)) }
      }
    }
  }

  found
}

// The character that a program draws in the unused part of a field, such as _.
pub type Filler = Text where it.char_count() == 1, "has to be one character"

// There's nothing here but spaces and fillers.
pub spec fn is_padding(bytes: [u8], filler: [u8]) -> Bool {
  decreases bytes.size

  first = bytes.first() else return true
  (first.is_space() and is_padding(bytes[1..], filler))
    or (filler.size > 0 and bytes.starts_with(filler) and is_padding(bytes[filler.size..], filler))
}

proof fn spaces_are_padding(bytes: [u8], count: Int, filler: [u8]) {
  require 0 <= count <= bytes.size, is_padding(bytes[count..], filler)
  require every at in 0..count { bytes[at].is_space() }
  claim is_padding(bytes, filler)
  decreases count

  if count > 0 { spaces_are_padding(bytes[1..], count - 1, filler) }
}

// Removes the unused end of a field.
pub fn without_padding(shown: Str, filler: Filler) -> Text {
  // It removes only padding, and all of it.
  claim shown.bytes.starts_with(result) and is_padding(shown.bytes[result.size..], filler)
  claim not result.bytes.ends_with(filler) and not result.bytes.ends_with(" ")

  var text = shown.trim_end()
  proof spaces_are_padding(shown.bytes[text.size..], shown.size - text.size, filler)
  while text.strip_suffix(filler) is some(shorter) {
    invariant shown.bytes.starts_with(text) and is_padding(shown.bytes[text.size..], filler)
    invariant not text.bytes.ends_with(" ")

    prove is_padding(shown.bytes[shorter.size..], filler)
    text = shorter.trim_end()
    proof spaces_are_padding(shown.bytes[text.size..], shorter.size - text.size, filler)
  }

  text
}
