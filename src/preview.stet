// What the editor shows of the form, as the clerk corrects a field's text.
import ./fitting { Problem }
import ./form { Field, Form }
import ./glyphs
import ./reshaping

pub type Verdict = fits | blank | refused(Problem)

// What a field would get for some text. If that's refused, `rows` has as much as there's room for.
pub data Preview { rows: List<Text>, verdict: Verdict }

pub fn Preview.of(form: Form, field: Field, text: Str) -> Preview {
  // It has the rows that a plan would, and fits just if there are any and they aren't all blank.
  claim if fitting.rows_to_type(form, field, text) returns planned {
    result.rows.size == planned.size
      and (every index, row in planned { result.rows[index] == row })
      and (result.verdict is :fits) == planned.any(row => not glyphs.is_blank(row))
  } else {
    result.verdict is :refused(_)
  }

  claim if result.verdict is :fits { result.rows.any(row => not row.is_empty()) }

  rows = fitting.rows_to_type(form, field, text) catch problem {
    first = fitting.first_rows(reshaping.reshape(form, text, field.upper), field.place.value)
    return Preview { rows: first, verdict: :refused(problem) }
  }

  verdict: Verdict = if rows.all(row => glyphs.is_blank(row)) { :blank } else { :fits }
  Preview { rows: rows.map(row => Text(row)), verdict }
}

pub fn Preview.rows_in_use(self) -> Size { @rows.count(row => not row.is_empty()) }
