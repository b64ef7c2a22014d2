// Takes the clerk through a record's refused fields, one at a time.
import extra/tui
import ./draft { Draft }
import ./form { Field, Form }
import ./planning { Corrections, FieldText }
import ./preview { Preview }
import ./transfer { Amendment, Offer }

// `draft` is for the first of the `remaining` fields, and `amendment` has those already accepted.
// `kept` is the text that was accepted in this record's earlier tries.
pub type Editor {
  pub readonly remaining: List<FieldText>,
  pub readonly draft: Draft,
  pub readonly amendment: Amendment,
  pub readonly kept: Corrections,
  pub readonly has_been_drawn: Bool = false,  // The window has shown the editor at this field.
} where not remaining.is_empty()

pub fn Editor.new(offer: Offer, take kept: Corrections = Map()) -> Editor {
  Editor {
    remaining: offer.fields,
    draft: draft_for(offer.fields[0], kept),
    amendment: Amendment { record: offer.record, corrections: Map() },
    kept,
  }
}

fn draft_for(field: FieldText, kept: Corrections) -> Draft {
  Draft.new(field.text, kept.get(field.index))
}

pub fn Editor.field(self, form: Form) -> read Field { form.fields[@remaining[0].index] }

pub fn Editor.preview(self, form: Form) -> Preview { Preview.of(form, @field(form), @draft.text()) }

pub fn Editor.shows_kept_text(self) -> Bool { @kept.get(@remaining[0].index) == @draft.text() }

// Returns the form's row where the text before the cursor would end.
pub fn Editor.row_at_cursor(self, form: Form) -> Size {
  max(Preview.of(form, @field(form), @draft.input.before_cursor).rows_in_use() - 1, 0)
}

pub fn Editor.handle_input(edit self, event: tui.Event) { @draft.handle_input(event) }

pub fn Editor.mark_drawn(edit self) { @has_been_drawn = true }

pub spec fn Editor.is_drawn_as(self, drawn: Editor) -> Bool {
  identical(drawn, Editor { ..self, has_been_drawn: true })
}

// Kept text already fits, so a key that was pressed ahead could accept it before it's ever shown.
fn Editor.has_unseen_text(self) -> Bool { @kept.has(@remaining[0].index) and not @has_been_drawn }

// The draft fits, and is all that's been added to the corrections for this record. If the field
// had kept text, the editor has been drawn there.
pub spec fn Editor.is_accepted_in(self, form: Form, amended: Amendment) -> Bool {
  current = @remaining[0].index
  @preview(form).verdict is :fits
    and (@has_been_drawn or @kept.get(current) is none)
    and identical(amended.record, @amendment.record)
    and amended.corrections.get(current) == @draft.text()
    and every other: Size {
      other == current or amended.corrections.get(other) == @amendment.corrections.get(other)
    }
}

// A key either leaves the editor at the same field with nothing more accepted, or accepts that one.
// It never counts as drawing the editor.
pub spec fn Editor.can_become(self, form: Form, next: Editor) -> Bool {
  identical(next.kept, @kept)
    and if next.remaining == @remaining {
      identical(next.amendment, @amendment) and next.has_been_drawn == @has_been_drawn
    } else {
      next.remaining == @remaining[1..]
        and @is_accepted_in(form, next.amendment)
        and not next.has_been_drawn
    }
}

// Accepts the draft if it fits, and moves on. Returns all of the corrections after the last field.
pub fn Editor.accept(edit self, form: Form) -> Amendment? {
  claim if result is some(amended) {
    (old @remaining).size == 1
      and (old self).is_accepted_in(form, amended)
      and identical(amended, @amendment)
  } else {
    (old self).can_become(form, self)
  }

  if @has_unseen_text() or @preview(form).verdict is not :fits { return none }
  @amendment.corrections[@remaining[0].index] = @draft.text()
  if @remaining.size == 1 { return @amendment }

  _ = @remaining.remove(0)
  @draft = draft_for(@remaining[0], @kept)
  @has_been_drawn = false
  none
}
