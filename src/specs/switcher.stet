// The terms of the claims on Switcher.handle_input. Each compares how things were before one of the
// clerk's keys with how they are after it. `key` is none for a paste.
part of switcher

// The stop key ends a copy or takes a failure's report away, and no other key does, except that
// the copy key takes up an offer. The switch key goes between the editor and the record.
spec fn changes_only_at_its_keys(
  before: Mode,
  after: Mode,
  office: Office,
  key: tui.Keystroke?,
) -> Bool {
  match before {
    :idle(_) => true
    :copying(_) | :editing(_) | :consulting(_) if key == office.stop_key => after is :failed(..)
    :failed(..) | :offering(_) if key == office.stop_key => after is :idle(none)
    :offering(_) if key == office.copy_key => after is :editing(_)
    :editing(editor) if key == office.switch_key => identical(after, :consulting(editor))
    :consulting(editor) if key == office.switch_key => identical(after, :editing(editor))
    :editing(_) => after is :editing(_) | :copying(_)
    else => identical(after, before)
  }
}

// All that's been sent is the clerk's own key, to the program that the clerk could see.
spec fn Switcher.has_sent_only(
  self,
  event: tui.Event,
  before: Switcher,
  now: MonotonicTime,
) -> Bool {
  every request in @requests {
    before.requests.has(request)
      or request is :start(_)
      or (request is :send(side, bytes)
        and side == before.visible
        and @terminal(side).last_activity == now
        and bytes == before.terminal(side).emulator.encode(event))
  }
}

// A copy that has just begun has read nothing and typed nothing.
spec fn starts_copy_from_scratch(before: Mode, after: Mode) -> Bool {
  if after is :copying(transfer) and before is not :copying(_) {
    not transfer.has_read_record() and not transfer.has_typed
  }
}

// The editor starts with nothing accepted, and the refused record's own fields and kept text.
spec fn opens_editor_on_offer(before: Mode, after: Mode, kept: Kept) -> Bool {
  if before is :offering(offer) and after is :editing(editor) {
    identical(editor.amendment.record, offer.record)
      and editor.amendment.corrections.is_empty()
      and editor.remaining == offer.fields
      and identical(editor.kept, kept.for_record(offer.record))
      and not editor.has_been_drawn
  }
}

// A copy only goes on after the last field, with just what was accepted. A new one has nothing.
spec fn corrects_only_what_is_accepted(
  before: Mode,
  after: Mode,
  office: Office,
  key: tui.Keystroke?,
) -> Bool {
  match (before, after) {
    (:editing(editor), :editing(next)) => editor.can_become(office.form, next)
    (:editing(editor), :copying(transfer)) => key == office.copy_key
      and editor.remaining.size == 1
      and transfer.amendment is some(amended)
      and editor.is_accepted_in(office.form, amended)
    (:idle(_), :copying(transfer)) => transfer.amendment is none
    else => true
  }
}

// All that's been accepted is kept for its record. No other key changes what's kept.
spec fn Switcher.keeps_what_is_accepted(self, before: Switcher, key: tui.Keystroke?) -> Bool {
  if before.mode is not :editing(_) or key != @office.copy_key {
    return identical(@kept, before.kept)
  }

  match @mode {
    :editing(next) => @kept.adds_to(before.kept, next.amendment)
    :copying(transfer) =>
      transfer.amendment is some(amended) and @kept.adds_to(before.kept, amended)
    else => false
  }
}
