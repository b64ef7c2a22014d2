// The text that the clerk has accepted, for the next try. Each record has its own, so that one
// tenant's details never turn up in another's editor.
import ./planning { Corrections }
import ./record { Record }
import ./transfer { Amendment }

pub type Kept { amendments: List<Amendment> = [] }

pub fn Kept.new() -> Kept {
  claim result.is_empty()

  Kept {}
}

pub fn Kept.for_record(self, record: Record) -> Corrections {
  @amendments.first_where(kept => kept.record == record)?.corrections else Map()
}

pub spec fn Kept.is_empty(self) -> Bool {
  every record: Record { @for_record(record).is_empty() }
}

// The accepted fields of that record have their new text. All others have what they had before.
pub spec fn Kept.adds_to(self, before: Kept, accepted: Amendment) -> Bool {
  every record: Record {
    every index: Size {
      @for_record(record).get(index)
        == if record == accepted.record and accepted.corrections.has(index) {
          accepted.corrections.get(index)
        } else {
          before.for_record(record).get(index)
        }
    }
  }
}

pub fn Kept.add(edit self, accepted: Amendment) {
  claim @adds_to(old self, accepted)

  if edit @amendments.first_where(kept => kept.record == accepted.record) is some(existing) {
    overwrite(edit existing.corrections, accepted.corrections)
  } else {
    @amendments.push(accepted)
  }
}

fn overwrite(edit corrections: Corrections, newer: Corrections) {
  claim every index: Size {
    corrections.get(index)
      == if newer.has(index) { newer.get(index) } else { (old corrections).get(index) }
  }

  for index, text in newer { corrections[index] = text }
}
