// Works out everything that's to be typed into the destination's form, before any of it is.
part proofs/form

import format
import json { Json }
import unicode
import ./fitting { Problem }
import ./glyphs
import ./keys { FormKeys, Printable }
import ./layout { Filler, Place }
import ./record { Record }
import ./template { Piece, Template }

// A field with no `value` is stepped over, and is only checked if it has `shows`, the text of its
// first row on a fresh form. `moves_on_when_full` is for a field that differs from the rest of its
// form. The clerk may correct an `editable` field's text if it's refused.
pub data Field is Json {
  place: format.Flat<Place>,
  value: Template? = none,
  shows: Text? = none,
  upper: Bool = false,
  editable: Bool = false,
  moves_on_when_full: Bool? = none,
}
  where value is none or shows is none, "a field can't have both \"shows\" and \"value\"",
    glyphs.cells(shows else "").size <= place.value.width, "\"shows\" is wider than the field"

// `fields` are in the order that the next-field key visits them. Only ASCII is typed by default,
// since a program that drops the eighth bit would read the second byte of č as Enter.
// `moves_on_when_full` says whether the cursor leaves a full row by itself. It has no default,
// since no screen tells a program that's slow to move from one that's waiting for a key.
pub data Form is Json {
  title: layout.Label,
  keys: format.Flat<FormKeys>,
  moves_on_when_full: Bool,
  filler: Filler = " ",
  accepts_unicode: Bool = false,
  replace: Map<Text, Text> = Map(),
  fields: List<Field>,
}
  where fields.any(field => field.value is not none), "no field has a \"value\"",
    replace.all((from, _) => unicode.grapheme_count(from) == 1),
    "\"replace\" takes single characters"

// What belongs in one row of a field. `text` is none for a row that's stepped over, and
// `shows` is what such a row has to show, if the office says.
pub data Entry {
  caption: Text,
  text: Printable?,
  shows: Text? = none,
  moves_on_when_full: Bool = false,
}

// The clerk's text for some of the fields, by their indexes. It stands for the filled-in `value`.
pub type Corrections = Map<Size, Text>

// A field's index, and its text before it's reshaped.
pub data FieldText { index: Size, text: Text }

// Every problem that the form has with a record, and the editable fields among those refused.
pub data Unfit { problems: List<Problem>, editable: List<FieldText> = [] }

pub Unfit is Shown {
  fn text(self) -> Text { @problems.map(problem => problem.text()).join(" ") }
}

pub fn Unfit.is_correctable(self) -> Bool { @editable.size == @problems.size }

pub spec fn row_count(fields: [Field]) -> Int { fields.sum(field => Int(field.place.value.rows)) }

// The plan and the screen both list a form row by row. This is one field's part of such a list.
pub spec fn rows_of<T: Exact>(fields: [Field], index: Int, rows: [T]) -> [T] {
  if index < 0 or index >= fields.size { return [] }
  start = row_count(fields[..index])
  end = start + fields[index].place.value.rows
  if end <= rows.size { rows[start..end] } else { [] }
}

// Returns the names of all the values that it uses.
pub fn Form.inputs(self) -> List<Text> { @fields.flat_map(field => field.value?.names() else []) }

// Returns the corrected fields' names, in the order that they were corrected.
pub fn Form.captions_of(self, corrections: Corrections) -> List<Text> {
  corrections.map((index, _) => @fields[index].place.value.caption())
}

// Every field has its own rows, and they hold all of that field's text.
pub spec fn Form.is_planned(
  self,
  values: Record,
  corrections: Corrections,
  entries: [Entry],
) -> Bool {
  entries.size == row_count(@fields) and every index, field in @fields {
    @is_entered(field, values, corrections.get(index), rows_of(@fields, index, entries))
  }
}

spec fn Form.is_entered(
  self,
  field: Field,
  values: Record,
  correction: Text?,
  entries: [Entry],
) -> Bool {
  if entries.size != field.place.value.rows { return false }
  moves_on = field.moves_on_when_full else @moves_on_when_full
  if any entry in entries { entry.moves_on_when_full != moves_on } { return false }
  if not field.is_checked_by(entries) { return false }
  if field.value is none {
    return every entry in entries { entry.text is none }
  }

  any rows: List<Printable> {
    @are_rows_for(field, values, correction, rows)
      and every index, entry in entries { entry.text == rows.get(index) }
  }
}

// The first row has to show the field's `shows`, and any others nothing.
spec fn Field.is_checked_by(self, entries: [Entry]) -> Bool {
  first = @shows else return every entry in entries { entry.shows is none }
  every row, entry in entries {
    entry.shows is some(text) and if row == 0 { text == first.trim() } else { text.is_empty() }
  }
}

spec fn Form.are_rows_for(
  self,
  field: Field,
  values: Record,
  correction: Text?,
  rows: [Printable],
) -> Bool {
  template = field.value else return false
  text = correction else return fitting.holds_all_of(self, fill(template, values), field, rows)

  // These are the rows of the correction's preview.
  fitting.holds_all_of(self, text, field, rows)
    and fitting.rows_to_type(self, field, text) returns shown
    and shown == rows
}

spec fn text_of(piece: Piece, values: Record) -> [u8] {
  match piece {
    :literal(text) => text.bytes
    :hole(name) => (values.get(name) else "").bytes
  }
}

spec fn Form.refusals_before(self, end: Int, values: Record, corrections: Corrections) -> Int {
  range_list(0, end).count(index => {
    @fields.get(index) is some(field)
      and @entries_for(field, values, corrections.get(index)) fails _
  })
}

spec fn Form.are_open_to_correction(
  self,
  items: [FieldText],
  values: Record,
  corrections: Corrections,
) -> Bool {
  every at, item in items {
    (at == 0 or items[at - 1].index < item.index)
      and @fields.get(item.index) is some(field)
      and field.editable
      and @entries_for(field, values, corrections.get(item.index)) fails _
      and field.value is some(template)
      and item.text == fill(template, values)
  }
}

// Returns an entry for each row of each field, in order.
pub fn Form.plan(self, values: Record, corrections: Corrections = Map()) -> List<Entry> {
  require @inputs().all(name => values.has(name))
  claim if succeeds { @is_planned(values, corrections, result) }

  // It's only refused for a field that won't fit, and the report has a problem for each one.
  claim if fails Unfit(unfit) {
    0 < unfit.problems.size == @refusals_before(@fields.size, values, corrections)
  }

  // The clerk is only given editable fields that were refused, in order, with the record's text.
  claim if fails Unfit(unfit) { @are_open_to_correction(unfit.editable, values, corrections) }

  var parts = List<List<Entry>>(), problems = List<Problem>(), editable = List<FieldText>()
  for done, field in @fields {
    invariant parts.size + problems.size == done
    invariant problems.size == @refusals_before(done, values, corrections)
    invariant @are_open_to_correction(editable, values, corrections)
    invariant every item in editable { item.index < done }
    invariant if problems.is_empty() {
      every index, part in parts {
        @is_entered(@fields[index], values, corrections.get(index), part)
      }
    }

    parts.push(@entries_for(field, values, corrections.get(done)) catch problem {
      problems.push(problem)
      if field.editable and field.value is some(template) {
        editable.push(FieldText { index: done, text: fill(template, values) })
      }

      continue
    })
  }

  if not problems.is_empty() { fail Unfit { problems, editable } }
  proof flattening_keeps_rows(@fields, parts)
  parts.flat_map(part => copy part)
}

fn Form.entries_for(self, field: Field, values: Record, correction: Text?) -> List<Entry> {
  claim if succeeds { @is_entered(field, values, correction, result) }

  place = field.place.value
  texts = @texts_for(field, values, correction)
  moves_on_when_full = field.moves_on_when_full else @moves_on_when_full
  var entries = List<Entry>()
  for row in 0..place.rows {
    caption = if place.rows == 1 { place.caption() } else { "{place.caption()} line {row + 1}" }
    text = texts.map(rows => copy rows[row])
    shows = field.shows.map(first => Text(if row == 0 { first.trim() } else { "" }))
    entries.push(Entry { caption, text, shows, moves_on_when_full })
  }

  entries
}

fn Form.texts_for(self, field: Field, values: Record, correction: Text?) -> List<Printable>? {
  claim if succeeds {
    if result is some(rows) {
      @are_rows_for(field, values, correction, rows)
    } else {
      field.value is none
    }
  }

  template = try field.value
  fitting.rows_to_type(self, field, correction else fill(template, values))
}

fn fill(template: Template, values: Record) -> Text {
  claim result == template.pieces.flat_map(piece => text_of(piece, values))

  template.fill(name => record.value_in(values, name))
}
