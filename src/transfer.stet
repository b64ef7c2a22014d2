// One copy, from the hotkey to its report: read the record, plan the form, type it and check both
// screens again.
import ./filling { Filling }
import ./grid { Grid }
import ./keys { Stroke }
import ./office { Office, Side }
import ./planning { Corrections, Entry, FieldText, Unfit }
import ./record { Record }

// A program's screen, and how long ago the program last wrote anything or was sent a key. Unless
// `is_followed`, the screen may not be what the program drew.
pub data Observation { screen: Grid, quiet_for: Duration, is_followed: Bool }

// A refusal that the clerk may correct, since it's only for the text of these editable fields.
pub data Offer { reason: Text, record: Record, fields: List<FieldText> } where not fields.is_empty()

// A `pending` obstacle ends the copy if it lasts until the deadline.
pub type Outcome =
  | pending(Text)
  | progressed
  | press(Stroke)
  | copied
  | failed(Text)
  | offered(Offer)

// The clerk's corrections, and the record that they were made for.
pub data Amendment { record: Record, corrections: Corrections }

// The record that was read, and how far the form has been filled in from it.
type Typing { record: Record, filling: Filling }

// `typing` is none until the record has been read and all of it is known to fit.
pub type Transfer {
  pub readonly amendment: Amendment?,
  typing: Typing? = none,
  deadline: MonotonicTime,
  pub readonly has_typed: Bool = false,
}

pub fn Transfer.new(
  office: Office,
  now: MonotonicTime,
  take amendment: Amendment? = none,
) -> Transfer {
  claim result.typing is none and not result.has_typed

  Transfer { amendment, deadline: now + office.timeout() }
}

pub fn Transfer.corrections(self) -> Corrections {
  claim if @amendment is some(made) {
    identical(result, made.corrections)
  } else {
    result.is_empty()
  }

  @amendment?.corrections else Map()
}

pub fn Transfer.has_read_record(self) -> Bool { @typing is not none }

pub fn Transfer.advance(
  edit self,
  office: Office,
  source: Observation,
  destination: Observation,
  now: MonotonicTime,
) -> Outcome {
  // The whole plan comes from one settled screen, before any key is pressed, and never changes.
  claim if old @typing is none { result is not :press(_) | :copied }
  claim if old @typing is none and @typing is some(typing) {
    source.quiet_for >= office.settle_time()
      and is_planned_from(typing, office, source.screen, @corrections())
  }

  // While either screen can't be followed, nothing is read, typed, offered or reported as copied.
  claim if not source.is_followed or not destination.is_followed {
    result is :pending(_) | :failed(_) and identical(@typing, old @typing)
  }

  // An offer is for a record that the source has settled on.
  claim if result is :offered(offer) {
    old @typing is none
      and source.quiet_for >= office.settle_time()
      and office.record.is_shown(source.screen, offer.record)
  }

  // Corrections are only planned with the record that they were made for.
  claim identical(@amendment, old @amendment)
  claim if old @typing is none and @typing is some(typing) and @amendment is some(amendment) {
    typing.record == amendment.record
  }

  // A record that can't be planned is refused at once, with the reason.
  claim every plan(_, _, _) returned planning {
    match planning {
      :planned(_) => true
      :failed(reason) => result == :failed(reason) and @typing is none
      :offered(offer) => result == :offered(offer) and @typing is none
    }
  }

  claim if old @typing is some(earlier) {
    @typing is some(typing)
      and typing.filling.entries == earlier.filling.entries
      and identical(typing.record, earlier.record)
  }

  // Every key and every success is the Filling's, which starts from its check for a fresh form.
  claim if old @typing is none and @typing is some(typing) { not typing.filling.has_begun() }
  claim if result is :press(stroke) { last Filling.step returned step and step == :press(stroke) }
  claim if result is :copied { last Filling.step returned :verified }

  // The report only says that nothing was typed if that's so.
  claim @has_typed == (old @has_typed or result is :press(_))

  // The form is only taken to be fresh, or to be right, after a full silence.
  claim before Filling.step(_, sight) {
    sight.is_settled == (destination.quiet_for >= office.settle_time())
  }

  claim if result is :copied { destination.quiet_for >= office.settle_time() }

  // The form is judged by the destination's own screen, against this copy's own plan.
  claim before Filling.step(_, sight) { sight.is_of(office.form, destination.screen) }
  claim if old @typing is some(earlier) and not earlier.filling.has_begun() {
    result is not :press(_) | :copied
      and @typing is some(typing)
      and (not typing.filling.has_begun()
        or any Filling.step(_, sight) returned _ {
          sight.is_settled and sight.is_fresh_for(typing.filling.entries)
        })
  }

  claim if result is :press(:text(text)) {
    @typing is some(typing)
      and any Filling.step(_, sight) returned _ { sight.is_ready_for(text, typing.filling.entries) }
  }

  claim if result is :copied {
    @typing is some(typing)
      and any Filling.step(_, sight) returned _ { sight.shows_all(typing.filling.entries) }
  }

  // It's only reported as copied if the source has settled on the same record again.
  claim if result is :copied {
    source.quiet_for >= office.settle_time()
      and @typing is some(typing)
      and office.record.is_shown(source.screen, typing.record)
      and read_record(office, source.screen) is :read(record)
      and record == typing.record
  }

  unfollowed = refusal_if_unfollowed(office, :source, source)
    else refusal_if_unfollowed(office, :destination, destination)
  outcome = if unfollowed is some(refusal) {
    refusal
  } else if edit @typing is some(typing) {
    typing.advance(office, source, destination)
  } else {
    @begin(office, source)
  }

  if outcome is :pending(obstacle) {
    return if now >= @deadline { :failed(obstacle) } else { outcome }
  }

  if outcome is :press(_) { @has_typed = true }

  // At first, `now` may be from long before the key that began this Transfer.
  @deadline = max(@deadline, now + office.timeout())
  outcome
}

// Returns none if the screen can be followed. Until it has settled, its program may yet clear it.
fn refusal_if_unfollowed(office: Office, side: Side, seen: Observation) -> Outcome? {
  if seen.is_followed { return none }
  reason = "{office.program(side).name} draws its screen in a way that carry can't follow."
  if seen.quiet_for < office.settle_time() { :pending(reason) } else { :failed(reason) }
}

spec fn is_planned_from(
  typing: Typing,
  office: Office,
  screen: Grid,
  corrections: Corrections,
) -> Bool {
  office.record.is_shown(screen, typing.record)
    and office.is_planned(typing.record, corrections, typing.filling.entries)
    and read_record(office, screen) is :read(record)
    and identical(typing.record, record)
    and plan(office, record, corrections) is :planned(entries)
    and typing.filling.entries == entries
}

type Reading = read(Record) | still_drawing(Text) | unreadable(Text)

fn read_record(office: Office, screen: Grid) -> Reading {
  claim if result is :read(record) { office.record.is_shown(screen, record) }

  :read(office.record.read(screen) catch e {
    return if office.record.is_at_prompt(screen) {
      :unreadable("{e}")
    } else {
      :still_drawing("{e}")
    }
  })
}

// Without a plan, the copy ends with the Outcome of the same name.
type Planning = planned(List<Entry>) | failed(Text) | offered(Offer)

fn plan(office: Office, record: Record, corrections: Corrections) -> Planning {
  claim if result is :planned(entries) { office.is_planned(record, corrections, entries) }

  :planned(office.plan(record, corrections) catch e {
    return match e {
      Unfit(unfit) if unfit.is_correctable() =>
        :offered(Offer { reason: "{unfit}", record, fields: unfit.editable })
      else => :failed("{e}")
    }
  })
}

fn Transfer.begin(edit self, office: Office, source: Observation) -> Outcome {
  if @amendment is some(amendment)
      and doubt_about(amendment.record, office, source) is some(doubt) {
    return doubt
  }

  if source.quiet_for < office.settle_time() { return :pending("The record keeps changing.") }
  record = match read_record(office, source.screen) {
    :read(found) => found
    :still_drawing(reason) => return :pending(reason)
    :unreadable(reason) => return :failed(reason)
  }

  match plan(office, record, @corrections()) {
    :planned(entries) => @typing = Typing { record, filling: Filling.new(entries) }
    :failed(reason) => return :failed(reason)
    :offered(offer) => return :offered(offer)
  }

  :progressed
}

fn Typing.advance(
  edit self,
  office: Office,
  source: Observation,
  destination: Observation,
) -> Outcome {
  // A full wait after every key would be slow. Each step also waits for the effect that it expects.
  if destination.quiet_for < office.settle_time() / 5 {
    return :pending("{filling.Obstacle.unsettled}")
  }

  is_settled = destination.quiet_for >= office.settle_time()
  sight = filling.look(office.form, destination.screen, is_settled) catch e {
    return if is_settled and not @filling.has_begun() { :failed("{e}") } else { :pending("{e}") }
  }

  match @filling.step(sight) {
    :wait(obstacle) => :pending("{obstacle}")
    :proceed => :progressed
    :press(stroke) => :press(stroke)
    :stop(obstacle) => :failed("{obstacle}")
    // This catches a source that had only paused when it was read, and has drawn the rest since.
    :verified => doubt_about(@record, office, source) else :copied
  }
}

// Returns none if the source has settled on this record.
fn doubt_about(expected: Record, office: Office, source: Observation) -> Outcome? {
  changed = "The record changed while it was being copied."
  if source.quiet_for < office.settle_time() { return :pending(changed) }
  match read_record(office, source.screen) {
    :read(record) if record == expected => none
    :still_drawing(_) => :pending(changed)
    :read(_) | :unreadable(_) => :failed(changed)
  }
}
