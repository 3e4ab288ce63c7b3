// Making, changing and calling off a booking.
import calls { Edit, Seen }
import server/backend { Tx }
import ../share/plans { Plan, Reason, late_start_minutes }
import ./access
import ./ground
import ./notices
import ./schedule
import ./school_time { Span }
import ./state { Booking, Cancellation, EarlyEnd, State }

const max_days_ahead = 366

// Returns the new booking's id.
export mutation add(edit db: State, edit tx: Tx, plan: Plan) -> Text {
  Plan { place_id, slot, group, size } = plan
  (id, span) = (tx.new_id(), school_time.span_of(slot))
  check_is_bookable_time(span, tx.now)
  _ = access.open_place(db, place_id)
  check_is_clear(db, id, place_id, span, tx.now)
  db.bookings.insert(id, Booking { instructor_id: tx.user_id, place_id, span, group, size })
  id
}

export mutation update(edit db: State, edit tx: Tx, id: Text, change: Edit<Plan>) -> Plan {
  saved = access.booking_to(db, tx, id, :change)
  check_is_live(saved, tx.now)
  Plan { place_id, slot, group, size } = change.over(saved.plan())
  span = school_time.span_of(slot)
  needed = time_needed(saved, place_id, span, tx.now)
  _ = access.open_place(db, place_id)
  check_is_clear(db, id, place_id, needed, tx.now)
  changed = Booking { ..saved, place_id, span, group, size, early_end: none }
  db.bookings.put(id, changed)
  changed.plan()
}

export mutation cancel(edit db: State, edit tx: Tx, id: Text, seen: Seen<Plan>, reason: Reason?) {
  saved = access.booking_to(db, tx, id, :call_off)
  check_is_live(saved, tx.now)
  seen.check_unchanged(saved.plan())
  if saved.phase(tx.now) is :under_way {
    fail calls.invalid("That booking has begun. Once everyone is off the ice, end it instead.")
  }

  if reason is none and saved.instructor_id != tx.user_id {
    fail calls.invalid("Tell the instructor why.", field: "reason")
  }

  db.bookings.put(id, Booking { ..saved, cancellation: Cancellation { by_id: tx.user_id, reason } })
  notices.queue_mail(edit tx, saved.instructor_id, id)
}

// Gives back the rest of the time, for a group that's off the ice early.
export mutation end_now(edit db: State, edit tx: Tx, id: Text, seen: Seen<Plan>) {
  saved = access.booking_to(db, tx, id, :call_off)
  check_is_live(saved, tx.now)
  seen.check_unchanged(saved.plan())
  if saved.phase(tx.now) is :upcoming {
    fail calls.invalid("That booking hasn't begun. Cancel it instead.")
  }

  // It ends on a whole minute, so that the next group can book from the time that's shown.
  this_minute = max(school_time.start_of_minute(tx.now), saved.span.starts + 1m)
  span = Span { starts: saved.span.starts, ends: min(this_minute, saved.span.ends) }
  early_end = EarlyEnd { by_id: tx.user_id, planned_end: saved.planned_end() }
  db.bookings.put(id, Booking { ..saved, span, early_end })
  notices.queue_mail(edit tx, saved.instructor_id, id)
}

// The part of `span` that has to be clear for `saved` to be changed to it.
fn time_needed(saved: Booking, place_id: Str, span: Span, now: Moment) -> Span {
  if saved.phase(now) is :upcoming {
    check_is_bookable_time(span, now)
    return span
  }

  if place_id != saved.place_id or span.starts != saved.span.starts {
    fail calls.invalid("That booking has begun, so its place and its start can't be changed.")
  }

  span.rest(now) else fail calls.invalid("That end has already passed.")
}

fn check_is_live(saved: Booking, now: Moment) {
  match saved.phase(now) {
    :canceled => fail calls.invalid("That booking has been canceled.")
    :over => fail calls.invalid("That booking is already over.")
    :upcoming | :under_way => {}
  }
}

fn check_is_bookable_time(span: Span, now: Moment) {
  if span.ends <= now { fail calls.invalid("That time has already passed.") }
  if span.starts < now - 1m * late_start_minutes {
    fail calls.invalid("That start has already passed. Pick a later one.")
  }

  if span.starts > now + 24h * max_days_ahead {
    fail calls.invalid("That's more than a year away.")
  }
}

fn check_is_clear(db: State, id: Str, place_id: Text, span: Span, now: Moment) {
  others = ground.in_the_way(db, id, place_id, span)
  other_id = others.first() else return
  more = if others.size > 1 { ", and {others.size - 1} more" } else { "" }
  fail calls.invalid(
    "Another booking is in the way: {schedule.shown(db, other_id, now).summary()}{more}."
  )
}
