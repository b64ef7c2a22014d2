// The destination's form, as the office file describes it.
part proofs/form

import format
import json { Json }
import unicode
import ./glyphs
import ./keys { FormKeys }
import ./layout { Filler, Place }
import ./template { Template }

// A field with no `value` is stepped over, and is only checked if it has `shows`, the text of its
// first row on a fresh form. `moves_on_when_full` is for a field that differs from the rest of its
// form. The clerk may correct an `editable` field's text if it's refused.
pub data Field is Json {
  place: format.Flat<Place>,
  value: Template? = none,
  shows: Text? = none,
  upper: Bool = false,
  editable: Bool = false,
  moves_on_when_full: Bool? = none,
}
  where value is none or shows is none, "a field can't have both \"shows\" and \"value\"",
    glyphs.cells(shows else "").size <= place.value.width, "\"shows\" is wider than the field"

// `fields` are in the order that the next-field key visits them. Only ASCII is typed by default,
// since a program that drops the eighth bit would read the second byte of č as Enter.
// `moves_on_when_full` says whether the cursor leaves a full row by itself. It has no default,
// since no screen tells a program that's slow to move from one that's waiting for a key.
pub data Form is Json {
  title: layout.Label,
  keys: format.Flat<FormKeys>,
  moves_on_when_full: Bool,
  filler: Filler = " ",
  accepts_unicode: Bool = false,
  replace: Map<Text, Text> = Map(),
  fields: List<Field>,
}
  where fields.any(field => field.value is not none), "no field has a \"value\"",
    replace.all((from, _) => unicode.grapheme_count(from) == 1),
    "\"replace\" takes single characters"

// Returns the names of all the values that it uses.
pub fn Form.inputs(self) -> List<Text> { @fields.flat_map(field => field.value?.names() else []) }

// Returns the names of the fields with these indexes.
pub fn Form.captions_of(self, indexes: [Size]) -> List<Text> {
  indexes.map(index => @fields[index].place.value.caption())
}

pub spec fn row_count(fields: [Field]) -> Int { fields.sum(field => Int(field.place.value.rows)) }

// The plan and the screen both list a form row by row. This is one field's part of such a list.
pub spec fn rows_of<T: Exact>(fields: [Field], index: Int, rows: [T]) -> [T] {
  if index < 0 or index >= fields.size { return [] }
  start = row_count(fields[..index])
  end = start + fields[index].place.value.rows
  if end <= rows.size { rows[start..end] } else { [] }
}
