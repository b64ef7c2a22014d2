// Spells text as the form needs it: with the office's stand-ins, single spaces and maybe capitals.
import unicode
import ./form { Form }
import ./glyphs

pub fn reshape(form: Form, text: Str, upper: Bool) -> Text {
  stand_ins = Map.of_pairs(form.replace.map((from, to) => (unicode.nfc(from), copy to)))
  replaced = unicode.graphemes(unicode.nfc(text))
    .map(letter => {
      typed = if upper { unicode.nfc(unicode.upper(letter)) } else { Text(letter) }
      Text(stand_ins.get(letter) else stand_ins.get(typed) else letter)
    })
    .join("")
  spaced = glyphs.single_spaced(replaced)
  if upper { unicode.upper(spaced) } else { spaced }
}
