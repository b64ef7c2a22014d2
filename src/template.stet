// Text with names in braces, such as "{site}-{level}".
pub type Piece = literal(Text) | hole(Text)

pub type Template { pub readonly pieces: List<Piece> }

pub Template is Shown, FromText {
  misfit = "must have a name between each \{ and }"

  fn text(self) -> Text { @fill(name => "\{{name}}") }

  fn read(text: Str) -> Template? {
    var pieces = List<Piece>(), rest = text
    loop {
      (literal, after_brace) = rest.cut('{')
      if literal.has('}') { return none }
      if not literal.is_empty() { pieces.push(:literal(literal)) }

      (name, after_hole) = (after_brace else return Template { pieces }).cut('}')
      if name.is_empty() or name.has('{') { return none }
      pieces.push(:hole(name))
      rest = try after_hole
    }
  }
}

pub fn Template.names(self) -> List<Text> {
  @pieces.filter_map(piece => if piece is :hole(name) { copy name } else { none })
}

pub fn Template.fill(self, value_of: fn(Str) -> Text) -> Text {
  var filled = ""
  for piece in @pieces {
    match piece {
      :literal(text) => filled.add(text)
      :hole(name) => filled.add(value_of(name))
    }
  }

  filled
}

test "a value's own braces aren't filled in" {
  expect Template.read(`{a}-{bc}.`)?.fill(name => "{name}\{a}") == `a{a}-bc{a}.`
}

test "braces have to be paired around a name" {
  expect Template.read(each(`{`, `a}`, `{}`, `{a{b}`, `{a}}`, `{a}{b`)) is none
}

test "a template prints as it was written" (text: Text) {
  if Template.read(text) is some(template) { expect template.text() == text }
}
