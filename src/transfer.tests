import json
import ./helpers { moving_office_file, screen_of }

const start = MonotonicTime.distant_past()

fn test_office() -> Office { json.decode_strict<Office>(moving_office_file) }

fn request(tenant: Str, last_line: Str = "Command: ", quiet_for: Duration = 1s) -> Observation {
  lines: List<Str> = ["REPAIR", "Block: Alder", "Details: Tap", "Tenant: "]
  Observation {
    screen: screen_of([lines.join("\r\n") + tenant, last_line]),
    quiet_for,
    is_followed: true,
  }
}

// `cursor` is a row and a column, counted from 1.
fn job_form(site: Str = "", name: Str = "", work: Str = "", cursor: Str = "2;7") -> Observation {
  screen = screen_of(["NEW JOB", "Site: {site}", "Name: {name}", "Work: {work}\u{1b}[{cursor}H"])
  Observation { screen, quiet_for: 1s, is_followed: true }
}

// Advances for as long as that needs no key and no wait.
fn Transfer.next(
  edit self,
  source: Observation,
  destination: Observation,
  at: Duration = 0s,
) -> Outcome {
  loop {
    outcome = @advance(test_office(), source, destination, start + at)
    if outcome is not :progressed { return outcome }
  }
}

fn new_transfer() -> Transfer { Transfer.new(test_office(), start) }

test "a record that never settles is given up on at the deadline" {
  source = each(request("Ann", quiet_for: 299ms), request("Ann", ""))
  var transfer = new_transfer()
  expect transfer.next(source, job_form(), 4999ms) is :pending(_)
  expect transfer.next(source, job_form(), 5s) is :failed(_)
  expect not transfer.has_read_record()
}

test "a record that can't be copied is refused at once" {
  var transfer = new_transfer()
  expect transfer.next(request(""), job_form()) == :failed("Tenant is blank.")
  expect transfer.next(request("Ann Okafor"), job_form())
    == :failed(`Name has no room for "Okafor".`)
  expect transfer.next(request("Ann"), request("Ann")) == :failed(`"NEW JOB" isn't on the screen.`)
  expect not transfer.has_typed
}

fn Observation.after(self, quiet_for: Duration) -> Observation { Observation { ..self, quiet_for } }

// Returns a Transfer that has just typed the last of Ann's request.
fn typed() -> Transfer {
  var transfer = new_transfer()
  expect transfer.next(request("Ann"), job_form()) == :press(:text("ALD"))
  expect transfer.next(request("Ann"), job_form("ALD", cursor: "3;7")) == :press(:text("Ann"))
  expect transfer.next(request("Ann"), job_form("ALD", "Ann", cursor: "4;7"))
    == :press(:text("Tap"))
  transfer
}

test "the form has to be silent for all of settle_ms before the first key" {
  var transfer = new_transfer()
  expect transfer.next(request("Ann"), job_form().after(299ms)) is :pending(_)
  expect transfer.next(request("Ann"), job_form().after(300ms)) == :press(:text("ALD"))
}

test "the form has to be silent for all of settle_ms before it's reported as copied" {
  var transfer = typed()
  filled = job_form("ALD", "Ann", "Tap", "4;10")
  expect transfer.next(request("Ann"), filled.after(299ms)) is :pending(_)
  expect transfer.next(request("Ann"), filled.after(300ms)) == :copied
}

test "the next key waits for a short silence" {
  var transfer = new_transfer()
  expect transfer.next(request("Ann"), job_form()) == :press(:text("ALD"))
  moved_on = job_form("ALD", cursor: "3;7")
  expect transfer.next(request("Ann"), moved_on.after(59ms)) is :pending(_)
  expect transfer.next(request("Ann"), moved_on.after(60ms)) == :press(:text("Ann"))
}

test "each step has all of timeout_ms" {
  var transfer = new_transfer()
  expect transfer.next(request("Ann"), job_form(), 4s) == :press(:text("ALD"))
  expect transfer.next(request("Ann"), job_form(), 8999ms) is :pending(_)
  expect transfer.next(request("Ann"), job_form(), 9s) == :failed(`Site shows "" instead of "ALD".`)
}

test "a row that's only partly echoed gets no more time" {
  var transfer = new_transfer()
  expect transfer.next(request("Ann"), job_form()) == :press(:text("ALD"))
  expect transfer.next(request("Ann"), job_form("A", cursor: "2;8"), 4s) is :pending(_)
  expect transfer.next(request("Ann"), job_form("AL", cursor: "2;9"), 5s)
    == :failed(`Site shows "AL" instead of "ALD".`)
}

test "a form that's in use is refused at once" {
  var transfer = new_transfer()
  expect transfer.next(request("Ann"), job_form(work: "Old")) == :failed("Work line 1 isn't empty.")
}

test "a screen that may be half drawn is waited for" {
  blank = Observation { screen: screen_of([]), quiet_for: 1s, is_followed: true }
  var starting = new_transfer(), ending = typed()
  expect starting.next(request("Ann"), blank.after(299ms)) is :pending(_)
  expect ending.next(request("Ann"), blank) is :pending(_)
  expect ending.next(request("Ann", ""), job_form("ALD", "Ann", "Tap", "4;10")) is :pending(_)
}

test "what's typed is the record that was read, and a change since then is reported" {
  var transfer = new_transfer()
  expect transfer.next(request("Ann"), job_form()) == :press(:text("ALD"))
  expect transfer.next(request("Bob"), job_form("ALD", cursor: "3;7")) == :press(:text("Ann"))
  expect transfer.next(request("Bob"), job_form("ALD", "Ann", cursor: "4;7"))
    == :press(:text("Tap"))

  filled = job_form("ALD", "Ann", "Tap", "4;10")
  expect transfer.next(request("Bob"), filled)
    == :failed("The record changed while it was being copied.")
  expect transfer.next(request("Ann", quiet_for: 0s), filled) is :pending(_)
  expect transfer.next(request("Ann"), filled) == :copied
}

// Returns a Transfer for Ann Okafor's request, whose name the clerk has shortened.
fn corrected() -> Transfer {
  record = test_office().record.read(request("Ann Okafor").screen)
  Transfer.new(test_office(), start, Amendment {
    record,
    corrections: Map.of_pairs([(1, "A Okafor")]),
  })
}

test "a correction is typed in its own field, and the others come from the record" {
  var transfer = corrected()
  source = request("Ann Okafor")
  expect transfer.next(source, job_form()) == :press(:text("ALD"))
  expect transfer.next(source, job_form("ALD", cursor: "3;7")) == :press(:text("A Okafor"))
  expect transfer.next(source, job_form("ALD", "A Okafor", cursor: "4;7")) == :press(:text("Tap"))
  expect transfer.next(source, job_form("ALD", "A Okafor", "Tap", "4;10")) == :copied
}

test "a correction waits for its own record to settle, and isn't typed with any other" {
  changed = "The record changed while it was being copied."
  unsettled = each(request("Ann Okafor", quiet_for: 299ms), request("Ann Okafor", ""))
  var transfer = corrected()
  expect transfer.next(unsettled, job_form(), 4999ms) is :pending(_)
  expect transfer.next(unsettled, job_form(), 5s) == :failed(changed)
  expect transfer.next(request(each("Bob", "A Okafor", "Bob Okafor", "")), job_form())
    == :failed(changed)
  expect not transfer.has_read_record() and not transfer.has_typed
}

// The event loop first advances a copy to the time when its wait for the clerk's key began.
test "time that the clerk spent in the editor doesn't count against the next step" {
  record = test_office().record.read(request("Ann").screen)
  var transfer = Transfer.new(test_office(), start + 1m, Amendment { record, corrections: Map() })
  expect transfer.advance(test_office(), request("Ann"), job_form(), start) == :progressed
  expect transfer.next(request("Ann"), job_form().after(10ms), 1m + 10ms) is :pending(_)
}
