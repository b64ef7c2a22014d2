// Types a plan into the form and reads it back. It looks at the form before every key, so it never
// types ahead of the program.
import ./form { Form, flattening_keeps_rows, row_count, rows_of }
import ./grid { Grid, Slot }
import ./keys { Stroke }
import ./layout { Filler }
import ./planning { Entry }

// `row` is an index of the plan's entries, and `offset` counts columns from that row's start.
pub data Cursor { row: Size, offset: Size }

// The form as it's shown now, with a row for each entry. `cursor` is none if it isn't in any.
pub data Sight { rows: List<Text>, filler: Filler, cursor: Cursor?, is_settled: Bool }

// Each field's rows are where its label puts them, and the cursor is the screen's.
pub spec fn Sight.is_of(self, form: Form, screen: Grid) -> Bool {
  @filler == form.filler and any slots: List<Slot> {
    are_slots_of(form, screen, slots) and @is_read_from(screen, slots)
  }
}

spec fn are_slots_of(form: Form, screen: Grid, slots: [Slot]) -> Bool {
  slots.size == row_count(form.fields) and every index, field in form.fields {
    field.place.value.is_at(screen, form.title, rows_of(form.fields, index, slots))
  }
}

spec fn Sight.is_read_from(self, screen: Grid, slots: [Slot]) -> Bool {
  @rows.size == slots.size
    and (every row, slot in slots { screen.has_text_in(slot, @rows[row]) })
    and if @cursor is some(cursor) {
      slots.get(cursor.row) is some(slot)
        and screen.cursor is some(at)
        and at.row == slot.row
        and at.column == slot.column + cursor.offset
        and cursor.offset <= slot.width
    } else {
      true
    }
}

fn find_slots(form: Form, screen: Grid) -> List<Slot> {
  claim if succeeds { are_slots_of(form, screen, result) }

  places = form.fields.map(field => copy field.place.value)
  located = layout.locate(screen, form.title, places).map(location => copy location.rows)
  proof flattening_keeps_rows(form.fields, located)
  located.flat_map(rows => copy rows)
}

pub fn look(form: Form, screen: Grid, is_settled: Bool) -> Sight {
  claim if succeeds {
    result.is_of(form, screen) and result.is_settled == is_settled
  }

  slots = find_slots(form, screen)
  var cursor: Cursor? = none
  if screen.cursor is some(at) {
    // In a row that's full, the cursor rests just past the end.
    found = slots.find_where(slot => slot.contains(at))
      else slots.find_where(slot => slot.row == at.row and slot.end() == at.column)
    cursor = found.map(row => Cursor { row, offset: at.column - slots[row].column })
  }

  Sight { rows: slots.map(slot => screen.text_in(slot)), filler: form.filler, cursor, is_settled }
}

// Before the text there are only spaces, since a program may align it to the right, and after it
// there's only padding.
pub spec fn is_exactly(shown: [u8], text: [u8], filler: [u8]) -> Bool {
  any start in 0..=shown.size {
    shown[..start].all(byte => byte.is_space())
      and shown[start..].starts_with(text)
      and layout.is_padding(shown[start + text.size..], filler)
  }
}

spec fn Sight.shows(self, row: Int, text: [u8]) -> Bool {
  @rows.get(row) is some(shown) and is_exactly(shown, text, @filler)
}

// Each stepped-over row shows what the office says that it should.
spec fn Sight.shows_presets(self, entries: [Entry]) -> Bool {
  every row, entry in entries {
    if entry.shows is some(text) { @shows(row, text) }
  }
}

pub spec fn Sight.is_fresh_for(self, entries: [Entry]) -> Bool {
  @shows_presets(entries) and every row, entry in entries { entry.text is none or @shows(row, "") }
}

pub spec fn Sight.is_ready_for(self, text: [u8], entries: [Entry]) -> Bool {
  @cursor is some(cursor)
    and cursor.offset == 0
    and cursor.row < entries.size
    and entries[cursor.row].text is some(meant)
    and meant == text
    and @shows(cursor.row, "")
}

spec fn Sight.is_about_to_move_on(self, entries: [Entry]) -> Bool {
  @cursor is some(cursor)
    and entries.get(cursor.row) is some(entry)
    and entry.moves_on_when_full
    and entry.text is some(text)
    and @rows.get(cursor.row) is some(shown)
    and shown == text
}

pub spec fn Sight.shows_all(self, entries: [Entry]) -> Bool {
  @shows_presets(entries) and every row, entry in entries {
    if entry.text is some(text) { @shows(row, text) }
  }
}

// Whether the row shows this text and nothing else.
fn Sight.holds(self, row: Size, text: Str) -> Bool {
  claim if result { @shows(row, text) }

  rest = @rows[row].trim_start().strip_prefix(text) else return false
  layout.without_padding(rest, @filler).is_empty()
}

fn Sight.has_cursor_in(self, row: Int) -> Bool { @cursor is some(cursor) and cursor.row == row }

pub type Obstacle =
  | unsettled
  | not_empty(caption: Text)
  | no_cursor(caption: Text)
  | moved_on(caption: Text)
  | differs(caption: Text, expected: Text, shown: Text)

pub Obstacle is Shown {
  fn text(self) -> Text {
    match self {
      :unsettled => "The form keeps changing."
      :not_empty(caption) => "{caption} isn't empty."
      :no_cursor(caption) => "The cursor isn't at the start of {caption}."
      :moved_on(caption) => "The cursor left {caption} by itself, which the office file rules out."
      :differs(caption, expected, shown) => "{caption} shows \"{shown}\" instead of \"{expected}\"."
    }
  }
}

// After `wait`, the obstacle may still clear. `proceed` is progress that needed no key.
pub type Step = wait(Obstacle) | proceed | press(Stroke) | stop(Obstacle) | verified

type Stage = starting | entering | leaving | checking

// `at` is the row that's being entered or left.
pub type Filling { pub readonly entries: List<Entry>, stage: Stage = :starting, at: Size = 0 }
  where at < entries.size

pub fn Filling.new(take entries: List<Entry>) -> Filling {
  require not entries.is_empty()
  claim result.entries == old entries and result.stage is :starting

  Filling { entries }
}

pub fn Filling.has_begun(self) -> Bool { @stage is not :starting }

pub fn Filling.step(edit self, sight: Sight) -> Step {
  require sight.rows.size == @entries.size
  claim @entries == old @entries

  // No key is pressed until the form has been seen to be settled and fresh.
  claim if old @stage is :starting { result is not :press(_) | :verified }
  claim if old @stage is :starting and @stage is not :starting {
    sight.is_settled and sight.is_fresh_for(@entries)
  }

  // Text is only typed at the start of the row that it's meant for, while that's empty.
  claim if result is :press(:text(text)) { sight.is_ready_for(text, @entries) }

  // Some forms submit when the cursor leaves their last field, so it's never asked to.
  claim if result is :press(:next_field) {
    sight.cursor is some(cursor) and cursor.row + 1 < @entries.size
  }

  // Nor is it asked to leave a row that it's going to leave by itself, however long that takes.
  claim if result is :press(:next_field) { not sight.is_about_to_move_on(@entries) }

  // It's only verified when one settled screen shows every entry.
  claim if result is :verified { sight.is_settled and sight.shows_all(@entries) }

  match @stage {
    :starting => @start(sight)
    :entering => @enter_row(sight)
    :leaving => @leave_row(sight)
    :checking => @read_back(sight)
  }
}

fn Filling.start(edit self, sight: Sight) -> Step {
  if not sight.is_settled { return :wait(:unsettled) }
  for row, entry in @entries {
    if entry.text is not none and not sight.holds(row, "") {
      return :stop(:not_empty(entry.caption))
    }

    if @difference(sight, row, entry.shows) is some(obstacle) { return :stop(obstacle) }
  }

  if not sight.has_cursor_in(0) { return :stop(:no_cursor(@entries[0].caption)) }
  @stage = :entering
  :proceed
}

fn Filling.enter_row(edit self, sight: Sight) -> Step {
  entry = @entries[@at]
  if not sight.has_cursor_in(@at) { return :wait(:no_cursor(entry.caption)) }
  if entry.text is some(text) and not text.is_empty() {
    if not sight.holds(@at, "") { return :stop(:not_empty(entry.caption)) }
    if sight.cursor?.offset != 0 { return :wait(:no_cursor(entry.caption)) }
    @stage = :leaving
    return :press(:text(text))
  }

  @stage = :leaving
  :proceed
}

fn Filling.leave_row(edit self, sight: Sight) -> Step {
  entry = @entries[@at]
  if @difference(sight, @at, entry.text) is some(obstacle) { return :wait(obstacle) }
  if not @entries[@at + 1..].any(later => later.text is some(text) and not text.is_empty()) {
    @stage = :checking
    return :proceed
  }

  is_full = sight.rows[@at] == entry.text
  has_moved_on = sight.has_cursor_in(@at + 1)

  // If the office file is wrong about this, it should show now, and not on a day that's slow.
  if is_full and not entry.moves_on_when_full {
    if not sight.is_settled { return :wait(:unsettled) }
    if has_moved_on { return :stop(:moved_on(entry.caption)) }
  }

  // If the program moves on by itself, a key would skip the next row.
  needs_key = sight.has_cursor_in(@at) and not (is_full and entry.moves_on_when_full)
  if not has_moved_on and not needs_key { return :wait(:no_cursor(@entries[@at + 1].caption)) }

  @at += 1
  @stage = :entering
  if has_moved_on { :proceed } else { :press(:next_field) }
}

// A program may change a field after the cursor has left it, so all of them are read again.
fn Filling.read_back(self, sight: Sight) -> Step {
  if not sight.is_settled { return :wait(:unsettled) }
  for row, entry in @entries {
    if @difference(sight, row, entry.text) is some(obstacle) { return :stop(obstacle) }
    if @difference(sight, row, entry.shows) is some(obstacle) { return :stop(obstacle) }
  }

  :verified
}

fn Filling.difference(self, sight: Sight, row: Size, expected: Str?) -> Obstacle? {
  text = try expected
  if sight.holds(row, text) { return none }
  shown = layout.without_padding(sight.rows[row], sight.filler)
  :differs(@entries[row].caption, text, shown.trim_start())
}
