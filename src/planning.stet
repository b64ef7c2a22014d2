// Works out everything that's to be typed into the destination's form, before any of it is.
import ./fitting { Problem }
import ./form { Field, Form, flattening_keeps_rows, row_count, rows_of }
import ./keys { Printable }
import ./record { Record }
import ./template { Piece, Template }

// What belongs in one row of a field. `text` is none for a row that's stepped over, and
// `shows` is what such a row has to show, if the office says.
pub data Entry {
  caption: Text,
  text: Printable?,
  shows: Text? = none,
  moves_on_when_full: Bool = false,
}

// The clerk's text for some of the fields, by their indexes. It stands for the filled-in `value`.
pub type Corrections = Map<Size, Text>

// A field's index, and its text before it's reshaped.
pub data FieldText { index: Size, text: Text }

// Every problem that the form has with a record, and the editable fields among those refused.
pub data Unfit { problems: List<Problem>, editable: List<FieldText> = [] }

pub Unfit is Shown {
  fn text(self) -> Text { @problems.map(problem => problem.text()).join(" ") }
}

pub fn Unfit.is_correctable(self) -> Bool { @editable.size == @problems.size }

// Returns an entry for each row of each field, in order.
pub fn plan(form: Form, values: Record, corrections: Corrections = Map()) -> List<Entry> {
  require form.inputs().all(name => values.has(name))
  claim if succeeds { is_planned(form, values, corrections, result) }

  // It's only refused for a field that won't fit, and the report has a problem for each one.
  claim if fails Unfit(unfit) {
    0 < unfit.problems.size == refusals_before(form, form.fields.size, values, corrections)
  }

  // The clerk is only given editable fields that were refused, in order, with the record's text.
  claim if fails Unfit(unfit) {
    are_open_to_correction(form, unfit.editable, values, corrections)
  }

  var parts = List<List<Entry>>(), problems = List<Problem>(), editable = List<FieldText>()
  for done, field in form.fields {
    invariant parts.size + problems.size == done
    invariant problems.size == refusals_before(form, done, values, corrections)
    invariant are_open_to_correction(form, editable, values, corrections)
    invariant every item in editable { item.index < done }
    invariant if problems.is_empty() {
      every index, part in parts {
        is_entered(form, form.fields[index], values, corrections.get(index), part)
      }
    }

    parts.push(plan_field(form, field, values, corrections.get(done)) catch problem {
      problems.push(problem)
      if field.editable and field.value is some(template) {
        editable.push(FieldText { index: done, text: fill(template, values) })
      }

      continue
    })
  }

  if not problems.is_empty() { fail Unfit { problems, editable } }
  proof flattening_keeps_rows(form.fields, parts)
  parts.flat_map(part => copy part)
}

fn plan_field(form: Form, field: Field, values: Record, correction: Text?) -> List<Entry> {
  claim if succeeds { is_entered(form, field, values, correction, result) }

  place = field.place.value
  texts: List<Printable>? = if field.value is some(template) {
    fitting.rows_to_type(form, field, correction else fill(template, values))
  } else {
    none
  }

  moves_on_when_full = field.moves_on_when_full else form.moves_on_when_full
  var entries = List<Entry>()
  for row in 0..place.rows {
    caption = if place.rows == 1 { place.caption() } else { "{place.caption()} line {row + 1}" }
    text = texts.map(rows => copy rows[row])
    shows = field.shows.map(first => Text(if row == 0 { first.trim() } else { "" }))
    entries.push(Entry { caption, text, shows, moves_on_when_full })
  }

  entries
}

fn fill(template: Template, values: Record) -> Text {
  claim result == template.pieces.flat_map(piece => text_of(piece, values))

  template.fill(name => record.value_in(values, name))
}

// Every field has its own rows, and they hold all of that field's text.
pub spec fn is_planned(
  form: Form,
  values: Record,
  corrections: Corrections,
  entries: [Entry],
) -> Bool {
  entries.size == row_count(form.fields) and every index, field in form.fields {
    is_entered(form, field, values, corrections.get(index), rows_of(form.fields, index, entries))
  }
}

spec fn is_entered(
  form: Form,
  field: Field,
  values: Record,
  correction: Text?,
  entries: [Entry],
) -> Bool {
  if entries.size != field.place.value.rows { return false }
  moves_on = field.moves_on_when_full else form.moves_on_when_full
  if any entry in entries { entry.moves_on_when_full != moves_on } { return false }
  if not is_checked_by(field, entries) { return false }
  if field.value is none {
    return every entry in entries { entry.text is none }
  }

  any rows: List<Printable> {
    are_rows_for(form, field, values, correction, rows)
      and every index, entry in entries { entry.text == rows.get(index) }
  }
}

// The first row has to show the field's `shows`, and any others nothing.
spec fn is_checked_by(field: Field, entries: [Entry]) -> Bool {
  first = field.shows else return every entry in entries { entry.shows is none }
  every row, entry in entries {
    entry.shows is some(text) and if row == 0 { text == first.trim() } else { text.is_empty() }
  }
}

spec fn are_rows_for(
  form: Form,
  field: Field,
  values: Record,
  correction: Text?,
  rows: [Printable],
) -> Bool {
  template = field.value else return false
  text = correction else return fitting.holds_all_of(form, fill(template, values), field, rows)

  // These are the rows of the correction's preview.
  fitting.holds_all_of(form, text, field, rows)
    and fitting.rows_to_type(form, field, text) returns shown
    and shown == rows
}

spec fn text_of(piece: Piece, values: Record) -> [u8] {
  match piece {
    :literal(text) => text.bytes
    :hole(name) => (values.get(name) else "").bytes
  }
}

spec fn refusals_before(form: Form, end: Int, values: Record, corrections: Corrections) -> Int {
  range_list(0, end).count(index => {
    form.fields.get(index) is some(field)
      and plan_field(form, field, values, corrections.get(index)) fails _
  })
}

spec fn are_open_to_correction(
  form: Form,
  items: [FieldText],
  values: Record,
  corrections: Corrections,
) -> Bool {
  every at, item in items {
    (at == 0 or items[at - 1].index < item.index)
      and form.fields.get(item.index) is some(field)
      and field.editable
      and plan_field(form, field, values, corrections.get(item.index)) fails _
      and field.value is some(template)
      and item.text == fill(template, values)
  }
}
