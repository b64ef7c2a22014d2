// The office file, which holds everything that differs from one office to the next.
import json { Json }
import extra/tui
import ./codes { Code }
import ./form { Form }
import ./keys
import ./planning { Corrections, Entry }
import ./record { Record, RecordScreen, value_in }

pub type Name = Text where not it.is_blank(), "can't be blank"
pub type CommandLine = List<Text> where not it.is_empty(), "has to name a program"

// A program's terminal keeps one size, so that resizing the window can't move its fields.
pub data Program is Json {
  name: Name,
  command: CommandLine,
  columns: tui.Dimension = 80,
  rows: tui.Dimension = 24,
}

// The source shows the record, and the destination has the form.
pub table Side | other: Side {
  source       | :destination
  destination  | :source
}

pub type Milliseconds = Int where it >= 1

pub type Hotkey = tui.Keystroke
  where is_recognizable(it), "must be a key of its own, such as f8 or ctrl+t"

const escape = tui.Keystroke { key: :escape }

// It stops a copy or dismisses a report. Unlike a hotkey, it reaches a program at other times.
pub type StopKey = tui.Keystroke
  where it == escape or is_recognizable(it), "must be escape or a key of its own, such as ctrl+g"

// A screen is settled once its program has been silent for `settle_ms`. A copy gives up when any
// one step takes longer than `timeout_ms`.
pub data Office is Json {
  source: Program,
  destination: Program,
  record: RecordScreen,
  codes: List<Code> = [],
  form: Form,
  switch_key: Hotkey = tui.Keystroke { key: :function(8) },
  copy_key: Hotkey = tui.Keystroke { key: :function(9) },
  stop_key: StopKey = escape,
  settle_ms: Milliseconds = 300,
  timeout_ms: Milliseconds = 5000,
}
  where switch_key != copy_key, "\"switch_key\" and \"copy_key\" are the same",
    not is_submit_key(switch_key, form) and not is_submit_key(copy_key, form),
    "\"submit_key\" is also a hotkey, so choose another \"switch_key\" or \"copy_key\"",
    stop_key != switch_key and stop_key != copy_key, "\"stop_key\" is also a hotkey",
    not form.keys.value.submit_key.is_pressed_by(stop_key),
    "\"stop_key\" could be taken for \"submit_key\", so choose another. By default, it's escape",
    not form.keys.value.next_key.is_pressed_by(stop_key),
    "\"stop_key\" is also the form's \"next_key\", with or without Alt, so choose another",
    settle_ms < timeout_ms, "\"timeout_ms\" has to be above \"settle_ms\""

// A hotkey never reaches a program, so the clerk couldn't submit with one.
fn is_submit_key(hotkey: tui.Keystroke, form: Form) -> Bool {
  keys.bytes_sent_for(hotkey) == keys.bytes_sent_for(form.keys.value.submit_key.key)
}

// A terminal sends some keys as others, such as Ctrl-M as Enter, so those would never be seen.
fn is_recognizable(key: tui.Keystroke) -> Bool {
  if key.key is :char(_) and key.mods is :plain or key.key is :escape { return false }
  var parser = tui.InputParser.new(64)
  parser.push(keys.bytes_sent_for(key))
  parser.next() == :key(key.key, key.mods)
}

pub fn Office.settle_time(self) -> Duration { Duration.from_ms(@settle_ms) }
pub fn Office.timeout(self) -> Duration { Duration.from_ms(@timeout_ms) }

pub type NameError = unknown(Text) | repeated(Text)

pub NameError is Shown {
  fn text(self) -> LogLine {
    match self {
      :unknown(name) => "no field or earlier code is named {name}"
      :repeated(name) => "two fields or codes are named {name}"
    }
  }
}

// Fails unless every name that's used stands for exactly one value.
pub fn Office.check_names(self) {
  var known = Set<Text>()
  for field in @record.fields {
    if not known.add(field.name) { fail NameError.repeated(field.name) }
  }

  for code in @codes {
    check_known(code.inputs(), known)
    if not known.add(code.name) { fail NameError.repeated(code.name) }
  }

  check_known(@form.inputs(), known)
}

fn check_known(names: [Text], known: Set<Text>) {
  if names.first_where(name => not known.has(name)) is some(name) { fail NameError.unknown(name) }
}

pub type NotEditable = no_value(caption: Text) | uses_code(caption: Text, code: Text)

pub NotEditable is Shown {
  fn text(self) -> LogLine {
    match self {
      :no_value(caption) => "{caption} can't be editable, since it has no value"
      :uses_code(caption, code) => "{caption} can't be editable, since it uses the code {code}"
    }
  }
}

// Fails unless each editable field has text to correct. Only the office's rules may give a code.
pub fn Office.check_editable_fields(self) {
  for field in @form.fields {
    if not field.editable { continue }
    caption = field.place.value.caption()
    names = field.value?.names() else fail NotEditable.no_value(caption)
    if @codes.first_where(code => names.has(code.name)) is some(code) {
      fail NotEditable.uses_code(caption, code.name)
    }
  }
}

pub data NoRule { code: Text, field: Text, value: Text }

pub NoRule is Shown {
  fn text(self) -> Text { "No rule gives the {@code} for {@field} \"{@value}\"." }
}

// The form is filled in from this record, its codes and the clerk's corrections alone.
pub spec fn Office.is_planned(
  self,
  record: Record,
  corrections: Corrections,
  entries: [Entry],
) -> Bool {
  any values: Record {
    adds_codes(values, record, @codes) and planning.is_planned(@form, values, corrections, entries)
  }
}

// The values are the record's, and a value for each code that one of its rules gives.
spec fn adds_codes(values: Record, record: Record, codes: [Code]) -> Bool {
  (every name, value in record { values.get(name) == value })
    and (every code in codes {
      values.get(code.name) is some(value) and code.allows(values, value)
    })
    and every name, _ in values {
      record.has(name) or any code in codes { code.name == name }
    }
}

// Converts the record's codes, and returns what belongs in each row of the form.
pub fn Office.plan(self, record: Record, corrections: Corrections = Map()) -> List<Entry> {
  // So there's no plan if any code has no rule, or any field's text doesn't fit.
  claim if succeeds { @is_planned(record, corrections, result) }
  claim if fails NoRule(_) { last Code.convert returned none }

  var values = copy record
  for done, code in @codes {
    invariant adds_codes(values, record, @codes[..done])

    value = code.convert(values)
      else fail NoRule { code: code.name, field: code.field, value: value_in(values, code.field) }
    if values.put(code.name, value) is not none {
      panic("the office file's names were checked when it was read")
    }

    prove every each in @codes[..done + 1] {
      values.get(each.name) is some(given) and each.allows(values, given)
    }
  }

  planning.plan(@form, values, corrections)
}

pub fn Office.program(self, side: Side) -> read Program {
  match side {
    :source => @source
    :destination => @destination
  }
}
