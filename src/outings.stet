// Booking, changing and calling off an outing.
import calls { Edit, Seen }
import time { Date }
import server/backend { Tx }
import ../share/itineraries { Delay, Itinerary, max_days }
import ../share/plans { Reason }
import ./access
import ./booking_checks
import ./bookings
import ./continuity
import ./ground
import ./notice_mail
import ./school_time { Span }
import ./state { Booking, Outing, State }
import ./stops

// Books the outing on its own day and on each of the others. Returns the new outings' ids.
export mutation add(
  edit db: State,
  edit tx: Tx,
  itinerary: Itinerary,
  other_days: List<Date>,
) -> List<Text> {
  claim if succeeds { only_adds(old db, db, tx.user_id, tx.now) }
  claim if succeeds {
    result.size == 1 + other_days.size and every i in 0..result.size {
      stops.are_saved(
        db,
        result[i],
        Itinerary { ..itinerary, day: if i == 0 { itinerary.day } else { other_days[i - 1] } },
        tx.user_id,
      )
    }
  }

  days = days_asked_for(itinerary, other_days)
  var ids = List<Text>()
  for done, day in days {
    invariant only_adds(old db, db, tx.user_id, tx.now)
    invariant ids.size == done and every i in 0..done {
      stops.are_saved(db, ids[i], Itinerary { ..itinerary, day: days[i] }, tx.user_id)
    }

    ids.push(add_one(edit db, edit tx, Itinerary { ..itinerary, day }))
  }

  ids
}

fn add_one(edit db: State, edit tx: Tx, itinerary: Itinerary) -> Text {
  claim if succeeds { only_adds(old db, db, tx.user_id, tx.now) }
  claim if succeeds { stops.are_saved(db, result, itinerary, tx.user_id) }
  claim tx.user_id == old tx.user_id and tx.now == old tx.now and tx.role == old tx.role

  id = tx.new_id()
  if db.outings.has(id) { panic("a new id isn't in use") }
  wanted = stops.all_asked_for(db, edit tx, id, itinerary)
  if wanted.any((stop_id, _) => db.bookings.has(stop_id)) {
    fail calls.invalid("A new outing can only have new stops.")
  }

  stops.save(edit db, tx, id, wanted)
  id
}

pub fn days_asked_for(itinerary: Itinerary, other_days: [Date]) -> List<Date> {
  days = [itinerary.day] + other_days
  if days.size > max_days { fail calls.invalid("Book up to seven days at a time.") }
  if Set.of(days).size < days.size { fail calls.invalid("Each day can only be listed once.") }
  days
}

export mutation update(
  edit db: State,
  edit tx: Tx,
  id: Text,
  change: Edit<Itinerary>,
) -> Itinerary {
  claim if succeeds {
    itinerary_asked_for(old db, id, change) is some(itinerary)
      and stops.are_saved(db, id, itinerary, tx.user_id)
  }

  saved = access.outing_to(db, tx, id, :change)
  check_is_live(db, saved, tx.now)
  wanted = change.over(db.itinerary(saved))
  check_keeps_what_has_begun(db, saved, wanted, tx.now)
  asked = stops.all_asked_for(db, edit tx, id, wanted)
  stops.save(edit db, tx, id, asked)
  db.itinerary(access.outing(db, id))
}

// Extends the present stop, and moves the later ones by as much. The caller names that stop, so
// that a request which arrives late can't extend the next one.
export mutation run_late(edit db: State, edit tx: Tx, id: Text, stop_id: Text, minutes: Delay) {
  claim if succeeds { is_present_stop(old db, id, stop_id, tx.now) }
  claim if succeeds {
    every other_id: Text {
      if (old db).is_held_stop(id, other_id) {
        is_delayed((old db).bookings.row(other_id), db.bookings.row(other_id), minutes, tx.now)
      } else {
        db.bookings.row(other_id) == (old db).bookings.row(other_id)
      }
    }
  }

  saved = access.outing_to(db, tx, id, :change)
  check_is_live(db, saved, tx.now)
  check_is_present_stop(db, saved, stop_id, tx.now)
  whole = db.as_one_booking(saved).span
  if school_time.local(whole.ends + 1m * minutes).date != school_time.local(whole.starts).date {
    fail calls.invalid("That would take the outing past midnight.")
  }

  stops.save(edit db, tx, id, delayed_stops(db, id, minutes, tx.now))
}

fn delayed_stops(db: State, id: Text, minutes: Delay, now: Moment) -> Map<Text, Booking> {
  claim every stop_id: Text { result.has(stop_id) == db.is_held_stop(id, stop_id) }
  claim every stop_id, stop in result {
    is_delayed(db.bookings.row(stop_id), stop, minutes, now)
      and stop.instructor_id == db.outings.row(id)?.instructor_id
  }

  Map.of(db.held_stop_ids(id), it => (it, delayed_by(db.stop(it), 1m * minutes, now)))
}

// Every start and end that's still to come is later by `delay`.
fn delayed_by(stop: Booking, delay: Duration, now: Moment) -> Booking {
  Span { starts, ends } = stop.span
  if ends <= now { return stop }
  span = Span { starts: if starts <= now { starts } else { starts + delay }, ends: ends + delay }
  Booking { ..stop, span, early_end: none }
}

// Leaves the present stop early for the next. The caller names the one that's being left, so that a
// second press or an old screen can't skip a stop, and the place that the group is going to.
export mutation move_on(edit db: State, edit tx: Tx, id: Text, stop_id: Text, place_id: Text) {
  claim if succeeds { is_moved_on(old db, db, id, stop_id, place_id, tx.now) }

  // The group is never left with no place or two, and its day keeps its start, end and order.
  claim if succeeds and continuity.outings_join_up(old db) { continuity.outings_join_up(db) }
  claim if succeeds and continuity.outings_join_up(old db) { keeps_its_outline(old db, db, id) }

  saved = access.outing_to(db, tx, id, :change)
  check_is_present_stop(db, saved, stop_id, tx.now)
  next_id = stop_after(db, id, stop_id) else fail calls.invalid(
    "That's the last stop. Once everyone is off the ice, end the outing instead."
  )

  if db.stop(next_id).place_id != place_id {
    name = access.place(db, db.stop(next_id).place_id).details.name
    fail calls.invalid("Your next stop has been changed to {name}.")
  }

  stops.move_on(edit db, stop_id, next_id, tx.now)
}

// The stop that follows this one, unless that was canceled.
fn stop_after(db: State, id: Text, stop_id: Text) -> Text? {
  ids = (try db.outings.get(id)).stop_ids
  next_id = try ids.get((try ids.find(stop_id)) + 1)
  if db.held_stop_ids(id).has(next_id) { next_id } else { none }
}

fn check_is_present_stop(db: State, saved: Outing, stop_id: Text, now: Moment) {
  if not saved.stop_ids.has(stop_id) { fail calls.not_found("This outing has no such stop.") }
  match db.stop(stop_id).phase(now) {
    :over => fail calls.invalid("That stop is already over.")
    :upcoming | :canceled => fail calls.invalid("That isn't the present stop.")
    :under_way => {}
  }
}

export mutation cancel(
  edit db: State,
  edit tx: Tx,
  id: Text,
  seen: Seen<Itinerary>,
  reason: Reason?,
) {
  claim if succeeds { is_called_off(old db, db, id, tx.user_id, reason, tx.now) }

  saved = to_call_off(db, tx, id, seen)
  if db.as_one_booking(saved).phase(tx.now) is :under_way {
    fail calls.invalid("That outing has begun. Once everyone is off the ice, end it instead.")
  }

  call_off_stops(edit db, edit tx, id, saved, reason)
}

// The caller names the stop that everyone is off, since `seen` stays the same as time passes.
export mutation end_now(
  edit db: State,
  edit tx: Tx,
  id: Text,
  stop_id: Text,
  seen: Seen<Itinerary>,
  reason: Reason?,
) {
  claim if succeeds { is_present_stop(old db, id, stop_id, tx.now) }
  claim if succeeds { is_called_off(old db, db, id, tx.user_id, reason, tx.now) }

  saved = to_call_off(db, tx, id, seen)
  if db.as_one_booking(saved).phase(tx.now) is :upcoming {
    fail calls.invalid("That outing hasn't begun. Cancel it instead.")
  }

  check_is_present_stop(db, saved, stop_id, tx.now)
  call_off_stops(edit db, edit tx, id, saved, reason)
}

fn to_call_off(db: State, tx: Tx, id: Text, seen: Seen<Itinerary>) -> Outing {
  saved = access.outing_to(db, tx, id, :call_off)
  check_is_live(db, saved, tx.now)
  seen.check_unchanged(db.itinerary(saved))
  saved
}

fn call_off_stops(edit db: State, edit tx: Tx, id: Text, saved: Outing, reason: Reason?) {
  bookings.check_has_reason(tx, saved.instructor_id, reason)
  stops.call_off(edit db, tx, id, reason)
  notice_mail.queue(edit tx, saved.instructor_id, :outing_called_off(id))
}

pub fn check_is_live(db: State, saved: Outing, now: Moment) {
  match db.as_one_booking(saved).phase(now) {
    :canceled => fail calls.invalid("That outing has been canceled.")
    :over => fail calls.invalid("That outing is already over.")
    :upcoming | :under_way => {}
  }
}

pub fn check_keeps_what_has_begun(db: State, saved: Outing, wanted: Itinerary, now: Moment) {
  if db.as_one_booking(saved).phase(now) is :upcoming { return }
  earlier = db.itinerary(saved)
  if wanted != (Itinerary { ..earlier, stops: wanted.stops }) {
    fail calls.invalid("That outing has begun, so its day, start, name and size can't be changed.")
  }

  begun = earlier.stops.filter(stop => db.stop(stop.id).span.starts <= now).map(stop => stop.id)
  if wanted.stops.size < begun.size or wanted.stops[..begun.size].map(stop => stop.id) != begun {
    fail calls.invalid("A stop that has begun can't be dropped or put later.")
  }
}

// ## What's saved

// Whether all that's changed is new outings of this user's, whose stops each could be booked.
spec fn only_adds(before: State, after: State, user_id: Text, now: Moment) -> Bool {
  after.differs_only_in_plans(before)
    and (every id: Text {
      if before.outings.row(id) is none and after.outings.row(id) is some(added) {
        added.instructor_id == user_id
      } else {
        after.outings.row(id) == before.outings.row(id)
      }
    })
    and every id: Text {
      if before.bookings.row(id) is none and after.bookings.row(id) is some(stop) {
        stop.instructor_id == user_id
          and stop.cancellation is none
          and booking_checks.may_start(stop.span, now)
          and before.is_open(stop.place_id)
          and every other_id: Text {
            other_id == id or not ground.is_in_the_way(after, other_id, stop.place_id, stop.span)
          }
      } else {
        after.bookings.row(id) == before.bookings.row(id)
      }
    }
}

// This is none if the outing has changed since it was shown.
spec fn itinerary_asked_for(db: State, id: Text, change: Edit<Itinerary>) -> Itinerary? {
  saved = try db.outings.row(id)
  some(change.over(db.itinerary(saved)) catch _ { return none })
}

spec fn is_present_stop(db: State, id: Text, stop_id: Text, now: Moment) -> Bool {
  db.is_held_stop(id, stop_id)
    and db.bookings.row(stop_id) is some(named)
    and named.span.starts <= now < named.span.ends
}

spec fn is_delayed(before: Booking?, after: Booking?, minutes: Int, now: Moment) -> Bool {
  before is some(earlier)
    and after is some(later)
    and later == Booking { ..earlier, span: later.span, early_end: later.early_end }
    and later.span.starts
      == earlier.span.starts + (if now < earlier.span.starts { 1m * minutes } else { 0m })
    and later.span.ends
      == earlier.span.ends + (if now < earlier.span.ends { 1m * minutes } else { 0m })
}

// Whether that stop was under way, and all that's changed is when it gives way to the next, which
// is on that place.
spec fn is_moved_on(
  before: State,
  after: State,
  id: Text,
  stop_id: Text,
  place_id: Text,
  now: Moment,
) -> Bool {
  ids = before.outings.row(id)?.stop_ids else return false
  position = ids.find(stop_id) else return false
  next_id = ids.get(position + 1) else return false
  before.bookings.row(stop_id) is some(present)
    and before.bookings.row(next_id) is some(next)
    and after.bookings.row(stop_id) is some(left)
    and after.bookings.row(next_id) is some(longer)
    and present.cancellation is none
    and next.cancellation is none
    and next.place_id == place_id
    and present.span.starts <= now < present.span.ends
    and left == Booking { ..present, span: left.span }
    and longer == Booking { ..next, span: longer.span }
    and left.span.starts == present.span.starts
    and now - 1m < left.span.ends <= max(now, present.span.starts + 1m)
    and longer.span.starts == left.span.ends
    and longer.span.ends == next.span.ends
    and every other_id: Text {
      other_id == stop_id
        or other_id == next_id
        or after.bookings.row(other_id) == before.bookings.row(other_id)
    }
}

// Whether the outing has the same places in the same order, and is out for the same instants.
spec fn keeps_its_outline(before: State, after: State, id: Text) -> Bool {
  after.outings.row(id) == before.outings.row(id)
    and (every stop_id: Text {
      after.bookings.row(stop_id)?.place_id == before.bookings.row(stop_id)?.place_id
        and after.is_held_stop(id, stop_id) == before.is_held_stop(id, stop_id)
    })
    and every at: Moment {
      continuity.has_a_place(after, id, at) == continuity.has_a_place(before, id, at)
    }
}

// Whether every later stop is canceled, the present one is ended, and no other booking has changed.
spec fn is_called_off(
  before: State,
  after: State,
  id: Text,
  by_id: Text,
  reason: Reason?,
  now: Moment,
) -> Bool {
  (reason is not none or before.outings.row(id)?.instructor_id == by_id) and every stop_id: Text {
    if before.is_held_stop(id, stop_id)
        and before.bookings.row(stop_id) is some(earlier)
        and now < earlier.span.ends {
      after.bookings.row(stop_id) is some(later)
        and if now < earlier.span.starts {
          later.cancellation is some(it) and it.by_id == by_id and it.reason == reason
        } else {
          later.span.ends <= max(now, later.span.starts + 1m) and later.early_end?.reason == reason
        }
    } else {
      after.bookings.row(stop_id) == before.bookings.row(stop_id)
    }
  }
}
