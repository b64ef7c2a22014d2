// The text that the clerk has accepted, for the next try. Each record has its own, so that one
// tenant's details never turn up in another's editor.
import ./form { Corrections }
import ./record { Record }
import ./transfer { Amendment }

pub type Kept { amendments: List<Amendment> = [] }

pub fn Kept.new() -> Kept { Kept {} }

pub fn Kept.for_record(self, record: Record) -> Corrections {
  @amendments.first_where(kept => kept.record == record)?.corrections else Map()
}

// A field that isn't among these corrections keeps what it had.
pub fn Kept.add(edit self, accepted: Amendment) {
  if edit @amendments.first_where(kept => kept.record == accepted.record) is some(earlier) {
    for index, text in accepted.corrections { earlier.corrections[index] = text }
  } else {
    @amendments.push(accepted)
  }
}
