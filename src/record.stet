// Reads the record that the source program is showing.
import format
import json { Json }
import unicode
import ./edges
import ./glyphs
import ./grid { Grid, Slot }
import ./layout { Filler, Label, Location, Place }

// Each field's value, by the name that the office gave it.
pub type Record = Map<Text, Text>

pub fn value_in(record: Record, name: Str) -> Text {
  record.get(name) else panic("the office file's names were checked when it was read")
}

// `breaks_words` is for a program that fills each row to its edge, even in the middle of a word.
pub data Field is Json {
  name: Label,
  place: format.Flat<Place>,
  optional: Bool = false,
  breaks_words: Bool = false,
}

// The text that the cursor rests after once the program has drawn a record. Spaces at its end are
// ignored, so one with nothing else would be found anywhere.
pub type Prompt = Text
  where it.is_empty() or not unicode.trim(it).is_empty(), "can't be only white space"

// `prompt` has no default, so that an office only goes without that check by writing "".
pub data RecordScreen is Json {
  title: Label,
  prompt: Prompt,
  filler: Filler = " ",
  fields: List<Field>,
}

pub type Problem = not_at_prompt(Text) | blank(Text) | cut_off(Text)

pub Problem is Shown {
  fn text(self) -> Text {
    match self {
      :not_at_prompt(prompt) => "The cursor isn't at \"{prompt}\", so the record may be incomplete."
      :blank(caption) => "{caption} is blank."
      :cut_off(caption) => "{caption} runs past the edge that the office file gives it."
    }
  }
}

// The cursor is at the prompt, and the record has a value for each field, all from this one screen.
pub spec fn RecordScreen.is_shown(self, screen: Grid, record: Record) -> Bool {
  @rests_at_prompt(screen)
    and (every field in @fields { record.has(field.name) })
    and every name, value in record {
      any field in @fields { field.name == name and @shows_value(screen, field, value) }
    }
}

spec fn RecordScreen.rests_at_prompt(self, screen: Grid) -> Bool {
  if @prompt.is_empty() { return true }
  screen.cursor is some(cursor)
    and screen.rows.get(cursor.row) is some(cells)
    and cursor.column <= cells.size
    and any left: Text {
      left == cells[..cursor.column].flat_map(cell => cell.bytes)
        and left.trim_end().ends_with(@prompt.trim_end())
    }
}

spec fn RecordScreen.shows_value(self, screen: Grid, field: Field, value: Text) -> Bool {
  opaque
  any slots: List<Slot> {
    field.place.value.is_at(screen, @title, slots)
      and field.has_value(screen, slots, @filler, value)
  }
}

spec fn Field.has_value(self, screen: Grid, slots: [Slot], filler: Filler, value: Text) -> Bool {
  (@optional or not value.is_empty()) and any joined: Text {
    @joins(screen, slots, slots.size, filler, joined) and value == glyphs.single_spaced(joined)
  }
}

// The text is the first `count` rows in turn, less only their padding. A space follows each, unless
// it's full and its last word may go on in the next.
spec fn Field.joins(
  self,
  screen: Grid,
  slots: [Slot],
  count: Int,
  filler: Filler,
  text: [u8],
) -> Bool {
  decreases count

  slot = slots.get(count - 1) else return text.is_empty()
  any used: List<u8> {
    any padding: List<u8> {
      part = if @breaks_words and padding.is_empty() { used } else { used + " " }
      screen.has_text_in(slot, used + padding)
        and layout.is_padding(padding, filler)
        and (padding.is_empty() or not @runs_on(screen, slots, count - 1, filler))
        and text.ends_with(part)
        and @joins(screen, slots, count - 1, filler, text[..text.size - part.size])
    }
  }
}

// The row ends in a lone filler, and the next has text, so nothing may be left out of it.
spec fn Field.runs_on(self, screen: Grid, slots: [Slot], row: Int, filler: [u8]) -> Bool {
  @breaks_words and 0 <= row < slots.size - 1 and any shown: List<u8> {
    any next: List<u8> {
      screen.has_text_in(slots[row], shown)
        and screen.has_text_in(slots[row + 1], next)
        and shown.ends_with(filler)
        and not shown.ends_with(filler + filler)
        and not layout.is_padding(next, filler)
    }
  }
}

pub fn RecordScreen.read(self, screen: Grid) -> Record {
  claim if succeeds { @is_shown(screen, result) }

  located = layout.locate(screen, @title, @fields.map(field => copy field.place.value))
  if not @is_at_prompt(screen) { fail Problem.not_at_prompt(@prompt) }

  var record = Map<Text, Text>()
  for index, field in @fields {
    invariant every name, value in record {
      any earlier in @fields {
        earlier.name == name and @shows_value(screen, earlier, value)
      }
    }

    record[field.name] = field.read(screen, located[index].rows, @filler, located)
  }

  record
}

// A program that pauses halfway through a record leaves its cursor where it was drawing.
pub fn RecordScreen.is_at_prompt(self, screen: Grid) -> Bool {
  claim if result { @rests_at_prompt(screen) }

  if @prompt.is_empty() { return true }
  cursor = screen.cursor else return false
  grid.text_of(screen.rows[cursor.row][..cursor.column]).trim_end().ends_with(@prompt.trim_end())
}

// A lone filler in a row's last column is taken for text if the next row has some, as in 12.5
// across two rows. It could be one column of padding, but the screen can't say.
fn ends_in_text(screen: Grid, slots: [Slot], row: Size, filler: Filler) -> Bool {
  next = slots.get(row + 1) else return false
  shown = screen.text_in(slots[row])
  rest = shown.strip_suffix(filler) else return false
  not rest.ends_with(filler) and not layout.without_padding(screen.text_in(next), filler).is_empty()
}

fn Field.read(self, screen: Grid, slots: [Slot], filler: Filler, listed: [Location]) -> Text {
  claim if succeeds { @has_value(screen, slots, filler, result) }

  caption = @place.value.caption()
  if slots.any(slot => edges.is_cut_off(screen, slot, filler, listed)) {
    fail Problem.cut_off(caption)
  }

  var joined = ""
  for done, slot in slots {
    invariant @joins(screen, slots, done, filler, joined)

    shown = screen.text_in(slot)
    keeps_filler = @breaks_words and ends_in_text(screen, slots, done, filler)
    used = if keeps_filler { copy shown } else { layout.without_padding(shown, filler) }
    joined.add(used)
    if not @breaks_words or used.size < shown.size { joined.add(" ") }
  }

  value = glyphs.single_spaced(joined)
  if value.is_empty() and not @optional { fail Problem.blank(caption) }
  value
}
