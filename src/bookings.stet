// Making, changing and calling off a booking.
import calls { Edit, Seen }
import server/backend { Tx }
import ../share/plans { Plan, Reason }
import ./access
import ./booking_checks { check_is_clear, check_is_live, check_may_become, may_start }
import ./ground
import ./notice_mail
import ./school_time { Span }
import ./state { Booking, Cancellation, EarlyEnd, State }

// Returns the new booking's id.
export mutation add(edit db: State, edit tx: Tx, plan: Plan) -> Text {
  claim succeeds == can_add(old db, plan, tx.now)
  claim if succeeds {
    is_saved(db, result, plan, tx.user_id)
      and db.bookings.differs_only_at((old db).bookings, result)
  }

  Plan { place_id, slot, group, size } = plan
  (id, span) = (tx.new_id(), school_time.span_of(slot))
  wanted = Booking { instructor_id: tx.user_id, place_id, span, group, size }
  check_may_become(db, none, wanted, tx.now)
  check_is_clear(db, id, none, wanted, tx.now)
  db.bookings.insert(id, wanted)
  id
}

export mutation update(edit db: State, edit tx: Tx, id: Text, change: Edit<Plan>) -> Plan {
  spec asked = plan_asked_for(old db, id, change)
  claim succeeds == (asked is some(plan) and can_change(old db, id, plan, tx.user_id, tx.now))
  claim if succeeds {
    asked is some(plan)
      and is_saved(db, id, plan, tx.user_id)
      and db.bookings.differs_only_at((old db).bookings, id)
  }

  saved = access.booking_to(db, tx, id, :change)
  check_is_live(saved, tx.now)  // This comes before any complaint about the change itself.
  Plan { place_id, slot, group, size } = change.over(saved.plan())
  span = school_time.span_of(slot)
  wanted = Booking { ..saved, place_id, span, group, size, early_end: none }
  check_may_become(db, saved, wanted, tx.now)
  check_is_clear(db, id, saved, wanted, tx.now)
  db.bookings.put(id, wanted)
  wanted.plan()
}

export mutation cancel(edit db: State, edit tx: Tx, id: Text, seen: Seen<Plan>, reason: Reason?) {
  claim if succeeds {
    db.bookings.row(id)?.cancellation == Cancellation { by_id: tx.user_id, reason }
      and db.bookings.differs_only_at((old db).bookings, id)
  }

  saved = access.booking_to(db, tx, id, :call_off)
  check_is_live(saved, tx.now)
  seen.check_unchanged(saved.plan())
  if saved.phase(tx.now) is :under_way {
    fail calls.invalid("That booking has begun. Once everyone is off the ice, end it instead.")
  }

  check_has_reason(tx, saved.instructor_id, reason)
  db.bookings.put(id, Booking { ..saved, cancellation: Cancellation { by_id: tx.user_id, reason } })
  notice_mail.queue(edit tx, saved.instructor_id, :single_booking(id))
}

// Gives back the rest of the time, for a group that's off the ice early.
export mutation end_now(edit db: State, edit tx: Tx, id: Text, seen: Seen<Plan>) {
  claim if succeeds {
    db.bookings.row(id) is some(ended)
      and ended.span.ends <= max(tx.now, ended.span.starts + 1m)
      and db.bookings.differs_only_at((old db).bookings, id)
  }

  saved = access.booking_to(db, tx, id, :call_off)
  check_is_live(saved, tx.now)
  seen.check_unchanged(saved.plan())
  if saved.phase(tx.now) is :upcoming {
    fail calls.invalid("That booking hasn't begun. Cancel it instead.")
  }

  db.bookings.put(id, ended_now(saved, tx, none))
  notice_mail.queue(edit tx, saved.instructor_id, :single_booking(id))
}

pub fn ended_now(saved: Booking, tx: Tx, reason: Reason?) -> Booking {
  early_end = EarlyEnd { by_id: tx.user_id, planned_end: saved.planned_end(), reason }
  Booking { ..saved, span: cut_short(saved.span, tx.now), early_end }
}

// It ends on a whole minute, so that the next group can book from the time that's shown.
pub fn cut_short(span: Span, now: Moment) -> Span {
  this_minute = max(school_time.start_of_minute(now), span.starts + 1m)
  Span { starts: span.starts, ends: min(this_minute, span.ends) }
}

// Whoever calls off someone else's plans has to say why.
pub fn check_has_reason(tx: Tx, instructor_id: Str, reason: Reason?) {
  if reason is none and instructor_id != tx.user_id {
    fail calls.invalid("Tell the instructor why.", field: "reason")
  }
}

// ## Which requests are accepted, and what they save

spec fn span_asked_for(plan: Plan) -> Span? {
  some(school_time.span_of(plan.slot) catch _ { return none })
}

// This is none if the booking has changed since it was shown.
spec fn plan_asked_for(db: State, id: Text, change: Edit<Plan>) -> Plan? {
  saved = try db.bookings.row(id)
  some(change.over(saved.plan()) catch _ { return none })
}

spec fn can_add(db: State, plan: Plan, now: Moment) -> Bool {
  span = span_asked_for(plan) else return false
  may_start(span, now)
    and db.is_open(plan.place_id)
    and every other_id: Text { not ground.is_in_the_way(db, other_id, plan.place_id, span) }
}

spec fn can_change(db: State, id: Text, plan: Plan, user_id: Text, now: Moment) -> Bool {
  saved = db.bookings.row(id) else return false
  span = span_asked_for(plan) else return false
  changed = Booking {
    ..saved,
    place_id: plan.place_id,
    span,
    group: plan.group,
    size: plan.size,
    early_end: none,
  }

  saved.instructor_id == user_id
    and saved.outing_id is none
    and booking_checks.may_become(db, saved, changed, now)
    and booking_checks.is_clear(db, id, saved, changed, now)
}

spec fn is_saved(db: State, id: Text, plan: Plan, instructor_id: Text) -> Bool {
  span_asked_for(plan) is some(span)
    and db.bookings.row(id) == Booking {
      instructor_id,
      place_id: plan.place_id,
      span,
      group: plan.group,
      size: plan.size,
    }
}
