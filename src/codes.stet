// Converts a block, a floor or an apartment to the destination's code for it, by the office's
// rules.
import json { Json }
import unicode
import ./layout { Label }
import ./record { Record, value_in }
import ./template { Template }

// In `from`, {n} stands for a number from `min` to `max`. In `to`, it's that number plus `add`, and
// {nn} or {nnn} pads it with zeros. `when` has other fields' values, which have to match as well.
pub data Rule is Json {
  when: Map<Text, Text> = Map(),
  from: Template,
  to: Template,
  min: u32 = 0,
  max: u32 = u32.max_value(),
  add: i32 = 0,
}
  where from.names() == [] or from.names() == ["n"], "\"from\" can only have one \{n}",
    to.names().all(name => name.trim_chars("n").is_empty()),
    "\"to\" can only have \{n}, \{nn} and so on",
    to.names().is_empty() or not from.names().is_empty(),
    "\"to\" has a number, but \"from\" has none",
    min <= max, "\"min\" is above \"max\"",
    Int(min) + Int(add) >= 0, "\"add\" would make a negative number, so raise \"min\""

// A new value called `name`, which is worked out from the record's `field`.
pub data Code is Json { name: Label, field: Label, rules: List<Rule> }

// Returns what the first rule that applies gives, or none if no rule does.
pub fn Code.convert(self, record: Record) -> Text? {
  // Nothing is guessed: a result is always some rule's, and there is one whenever a rule applies.
  claim if result is some(code) {
    any rule in @rules { rule.apply(@field, record) == code }
  }

  claim if result is none {
    every rule in @rules { rule.apply(@field, record) is none }
  }

  for rule in @rules {
    if rule.apply(@field, record) is some(code) { return code }
  }

  none
}

// Returns the names of all the fields that it looks at.
pub fn Code.inputs(self) -> List<Text> {
  [Text(@field)] + @rules.flat_map(rule => rule.when.keys())
}

fn Rule.apply(self, field: Str, record: Record) -> Text? {
  if not @when.all((name, wanted) => unicode.equals_no_case(value_in(record, name), wanted)) {
    return none
  }

  value = unicode.fold_simple(value_in(record, field))
  (before, after) = unicode.fold_simple(@from.text()).cut_text("\{n}")
  suffix = after else return if value == before { @to.text() } else { none }
  digits = try (try value.strip_prefix(before)).strip_suffix(suffix)
  number = try u32.of(try digits.parse_digits(10))
  if number < @min or number > @max { return none }
  @to.fill(name => (Int(number) + Int(@add)).zero_pad(name.size))
}
