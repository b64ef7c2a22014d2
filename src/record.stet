// Reads the record that the source program is showing.
import format
import json { Json }
import unicode
import ./grid { Grid, Slot }
import ./layout { Filler, Label, Place }

// Each field's value, by the name that the office gave it.
pub type Record = Map<Text, Text>

pub fn value_in(record: Record, name: Str) -> Text {
  record.get(name) else panic("the office file's names were checked when it was read")
}

// `breaks_words` is for a program that fills each row to its edge, even in the middle of a word.
pub data Field is Json {
  name: Label,
  place: format.Flat<Place>,
  optional: Bool = false,
  breaks_words: Bool = false,
}

// `prompt` is the text that the cursor rests after once the program has drawn a record. It has no
// default, so that an office only goes without that check by writing "".
pub data RecordScreen is Json {
  title: Label,
  prompt: Text,
  filler: Filler = " ",
  fields: List<Field>,
}

pub type Problem = not_at_prompt(Text) | blank(Text) | cut_off(Text)

pub Problem is Shown {
  fn text(self) -> Text {
    match self {
      :not_at_prompt(prompt) => "The cursor isn't at \"{prompt}\", so the record may be incomplete."
      :blank(caption) => "{caption} is blank."
      :cut_off(caption) => "{caption} runs past the edge that the office file gives it."
    }
  }
}

pub fn RecordScreen.read(self, screen: Grid) -> Record {
  located = layout.locate(screen, @title, @fields.map(field => copy field.place.value))
  if not @is_at_prompt(screen) { fail Problem.not_at_prompt(@prompt) }

  var record = Map<Text, Text>()
  for index, field in @fields {
    record[field.name] = field.read(screen, located[index], @filler)
  }

  record
}

// A program that pauses halfway through a record leaves its cursor where it was drawing.
pub fn RecordScreen.is_at_prompt(self, screen: Grid) -> Bool {
  if @prompt.is_empty() { return true }
  cursor = screen.cursor else return false
  screen.rows[cursor.row][..cursor.column].join("").trim_end().ends_with(@prompt.trim_end())
}

fn Field.read(self, screen: Grid, slots: [Slot], filler: Filler) -> Text {
  caption = @place.value.caption()
  if slots.any(
    slot => screen.cuts_word(slot.row, slot.column) or screen.cuts_word(slot.row, slot.end())
  ) {
    fail Problem.cut_off(caption)
  }

  var joined = ""
  for slot in slots {
    shown = screen.text_in(slot)
    used = layout.without_padding(shown, filler)
    joined.add(used)
    if not @breaks_words or used.size < shown.size { joined.add(" ") }
  }

  value = unicode.words(joined).list().join(" ")
  if value.is_empty() and not @optional { fail Problem.blank(caption) }
  value
}
