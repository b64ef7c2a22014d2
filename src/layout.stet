// Finds fields on a screen by their labels.
import json { Json }
import extra/tui
import ./glyphs
import ./grid { Grid, Position, Slot }

pub type Label = Text where not it.is_blank(), "can't be blank"
pub type Offset = Int where 0 <= it <= 0xffff

// Where a field is. `right` and `down` count from its label's first character. By default, it
// begins one space after the label.
pub data Place is Json {
  label: Label,
  width: tui.Dimension,
  rows: tui.Dimension = 1,
  right: Offset? = none,
  down: Offset = 0,
}

pub type Problem = missing(Text) | repeated(Text) | off_screen(Text)

pub Problem is Shown {
  fn text(self) -> Text {
    match self {
      :missing(label) => "\"{label}\" isn't on the screen."
      :repeated(label) => "\"{label}\" is on the screen more than once."
      :off_screen(label) => "The field \"{label}\" runs off the screen."
    }
  }
}

// The label without its colon, for messages.
pub fn Place.caption(self) -> Text { @label.trim().trim_suffix(":") }

fn Place.slots(self, label_at: Position) -> List<Slot> {
  column = label_at.column + (@right else tui.display_width(@label) + 1)
  List.filled_by(@rows, line => Slot { row: label_at.row + @down + line, column, width: @width })
}

// Returns the slots of each place, one for each of its rows.
pub fn locate(screen: Grid, title: Str, places: [Place]) -> List<List<Slot>> {
  found = find_labels(screen, title, places)
  if not found.has(title) { fail Problem.missing(title) }

  places.map(place => {
    slots = place.slots(found.get(place.label) else fail Problem.missing(place.label))
    if not slots.all(slot => screen.has_room_for(slot)) { fail Problem.off_screen(place.label) }
    slots
  })
}

// Reads the screen in order, from the title on, since what's above that may be left from an earlier
// record. It steps over the fields that it has found, so a tenant's words can't pass for a label.
fn find_labels(screen: Grid, title: Str, places: [Place]) -> Map<Text, Position> {
  var labels = places.map(place => (Text(place.label), glyphs.cells(place.label)))
  labels.push((title, glyphs.cells(title)))
  labels.sort_by(((_, cells)) => -cells.size)

  var found = Map<Text, Position>(), taken = List<Slot>()
  for row, cells in screen.rows {
    for column in 0..cells.size {
      at = Position { row, column }
      (label, label_cells) =
        labels.first_where(((_, wanted)) => screen.shows(wanted, at)) else continue
      if taken.any(slot => slot.contains(at)) or (found.is_empty() and label != title) { continue }
      if found.has(label) { fail Problem.repeated(label) }

      found[label] = at
      taken.push(Slot { row, column, width: label_cells.size })
      for place in places {
        if place.label == label { taken.append(place.slots(at)) }
      }
    }
  }

  found
}

// The character that a program draws in the unused part of a field, such as _.
pub type Filler = Text where it.char_count() == 1, "has to be one character"

// Removes the unused end of a field.
pub fn without_padding(shown: Str, filler: Filler) -> Text {
  var text = shown.trim_end()
  while text.strip_suffix(filler) is some(shorter) { text = shorter.trim_end() }
  text
}
