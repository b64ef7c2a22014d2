// Converts a block, a floor or an apartment to the destination's code for it, by the office's
// rules.
import json { Json }
import unicode
import ./glyphs
import ./layout { Label }
import ./record { Record, value_in }
import ./template { Piece, Template }

// In `from`, {n} stands for a number from `min` to `max`. In `to`, it's that number plus `add`, and
// {nn} or {nnn} pads it with zeros. `when` has other fields' values, which have to match as well.
pub data Rule is Json {
  when: Map<Text, Text> = Map(),
  from: Template,
  to: Template,
  min: u32 = 0,
  max: u32 = u32.max_value(),
  add: i32 = 0,
}
  where from.names() == [] or from.names() == ["n"], "\"from\" can only have one \{n}",
    to.names().all(name => name.trim_chars("n").is_empty()),
    "\"to\" can only have \{n}, \{nn} and so on",
    to.names().is_empty() or not from.names().is_empty(),
    "\"to\" has a number, but \"from\" has none",
    min <= max, "\"min\" is above \"max\"",
    Int(min) + Int(add) >= 0, "\"add\" would make a negative number, so raise \"min\""

// A new value called `name`, which is worked out from the record's `field`.
pub data Code is Json { name: Label, field: Label, rules: List<Rule> }

// One of the office's rules turns the field's value into this code.
pub spec fn Code.allows(self, record: Record, code: [u8]) -> Bool {
  any rule in @rules { rule.gives(@field, record, code) }
}

spec fn Rule.gives(self, field: Str, record: Record, code: [u8]) -> Bool {
  record.get(field) is some(value) and @turns(value, code) and every name, wanted in @when {
    record.get(name) is some(other) and normalized(other) == normalized(wanted)
  }
}

// The whole value is `from`, however it's written, and the code is `to`.
spec fn Rule.turns(self, value: Str, code: [u8]) -> Bool {
  (normalized(value) == normalized(@from.text()) and code == @to.text()) or any digits: Str {
    number = value_of_digits(digits, 10)
    stands_for_number(digits, normalized(value), normalized(@from.text()))
      and @min <= number <= @max
      and code == @to.pieces.flat_map(piece => with_number(piece, number + @add))
  }
}

spec fn normalized(text: Str) -> List<u8> {
  opaque
  unicode.folded(glyphs.single_spaced(unicode.nfc(text)))
}

// The value is the pattern, with these digits in place of its {n}.
spec fn stands_for_number(digits: [u8], value: [u8], pattern: [u8]) -> Bool {
  digits.size > 0 and digits.all(byte => byte.is_digit()) and any at in 0..=pattern.size {
    pattern[at..].starts_with("\{n}") and value == pattern[..at] + digits + pattern[at + 3..]
  }
}

spec fn with_number(piece: Piece, number: Int) -> [u8] {
  match piece {
    :literal(text) => text.bytes
    :hole(name) => zero_padded(number, name.size)
  }
}

// Returns what the first rule that applies gives, or none if no rule does.
pub fn Code.convert(self, record: Record) -> Text? {
  // Nothing is guessed: a result is always some rule's, and there is one whenever a rule applies.
  claim if result is some(code) { @allows(record, code) }
  claim if result is some(code) {
    any index, rule in @rules {
      rule.apply(@field, record) == code
        and every earlier in @rules[..index] { earlier.apply(@field, record) is none }
    }
  }

  claim if result is none {
    every rule in @rules { rule.apply(@field, record) is none }
  }

  for rule in @rules {
    if rule.apply(@field, record) is some(code) { return code }
  }

  none
}

// Returns the names of all the fields that it looks at.
pub fn Code.inputs(self) -> List<Text> {
  [Text(@field)] + @rules.flat_map(rule => rule.when.keys())
}

// Two texts have one key if they only differ in case, in runs of spaces or in how an accent is
// stored.
fn key_of(text: Str) -> Text {
  claim result == normalized(text)

  unicode.fold_simple(glyphs.single_spaced(unicode.nfc(text)))
}

fn Rule.apply(self, field: Str, record: Record) -> Text? {
  claim if result is some(code) { @gives(field, record, code) }

  if not @when.all((name, wanted) => key_of(value_in(record, name)) == key_of(wanted)) {
    return none
  }

  value = key_of(value_in(record, field))
  pattern = key_of(@from.text())
  (before, after) = pattern.cut_text("\{n}")
  suffix = after else return if value == before { @to.text() } else { none }
  digits = try (try value.strip_prefix(before)).strip_suffix(suffix)
  number = try u32.of(try digits.parse_digits(10))
  if number < @min or number > @max { return none }
  prove pattern[before.size..].starts_with("\{n}")
    and value == pattern[..before.size] + digits + pattern[before.size + 3..]
  prove stands_for_number(digits, value, pattern)
  numbered(@to, Int(number) + Int(@add))
}

fn numbered(template: Template, number: Int) -> Text {
  claim result == template.pieces.flat_map(piece => with_number(piece, number))

  template.fill(name => number.zero_pad(name.size))
}
