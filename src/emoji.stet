// A Pane joins an emoji's parts into two columns, where programs count each part by itself. So the
// text that's given to a Pane has a separator between the parts, which is taken out again to read
// it.

// It's invisible, and takes no room.
const separator = "\u{2063}"

// Adds any character to a Pane's text, in such a way that it joins neither of its neighbors.
pub fn add_apart(edit text: Text, character: Char) {
  if joins_previous(character) { text.add(separator) }
  text.push_char(character)
  if joins_next(character) { text.add(separator) }
}

// Undoes `add_apart`. A separator that the program wrote itself is lost too.
pub fn rejoined(text: Str) -> Text { text.replace(separator, "") }

pub fn is_part(character: Char) -> Bool { joins_previous(character) or joins_next(character) }

// The selector for an emoji's colored form, or a skin tone.
fn joins_previous(character: Char) -> Bool { character is '\u{fe0f}' | '\u{1f3fb}'..='\u{1f3ff}' }

// The zero-width joiner, or one of a flag's two letters.
fn joins_next(character: Char) -> Bool { character is '\u{200d}' | '\u{1f1e6}'..='\u{1f1ff}' }
