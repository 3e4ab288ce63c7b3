// Booking, changing and calling off an outing.
import calls { Edit, Seen }
import time { Date }
import server/backend { Tx }
import ../share/itineraries { Delay, Itinerary, max_days }
import ../share/plans { Reason }
import ./access
import ./bookings
import ./notices
import ./school_time { Span }
import ./state { Booking, Outing, State }
import ./stops

// Books the outing on its own day and on each of the others. Returns the new outings' ids.
export mutation add(
  edit db: State,
  edit tx: Tx,
  itinerary: Itinerary,
  other_days: List<Date>,
) -> List<Text> {
  var ids = List<Text>()
  for day in days_asked_for(itinerary, other_days) {
    id = tx.new_id()
    save(edit db, edit tx, id, Itinerary { ..itinerary, day })
    ids.push(id)
  }

  ids
}

pub fn days_asked_for(itinerary: Itinerary, other_days: [Date]) -> List<Date> {
  days = [itinerary.day] + other_days
  if days.size > max_days { fail calls.invalid("Book up to seven days at a time.") }
  if Set.of(days).size < days.size { fail calls.invalid("Each day can only be listed once.") }
  days
}

export mutation update(
  edit db: State,
  edit tx: Tx,
  id: Text,
  change: Edit<Itinerary>,
) -> Itinerary {
  saved = access.outing_to(db, tx, id, :change)
  check_is_live(db, saved, tx.now)
  wanted = change.over(db.itinerary(saved))
  check_keeps_what_has_begun(db, saved, wanted, tx.now)
  save(edit db, edit tx, id, wanted)
  db.itinerary(access.outing(db, id))
}

// Extends the present stop, and moves the later ones by as much. The caller names that stop, so
// that a request which arrives late can't extend the next one.
export mutation run_late(edit db: State, edit tx: Tx, id: Text, stop_id: Text, minutes: Delay) {
  saved = access.outing_to(db, tx, id, :change)
  check_is_live(db, saved, tx.now)
  if not saved.stop_ids.has(stop_id) { fail calls.not_found("This outing has no such stop.") }
  match db.stop(stop_id).phase(tx.now) {
    :over => fail calls.invalid("That stop is already over.")
    :upcoming | :canceled => fail calls.invalid("That isn't the present stop.")
    :under_way => {}
  }

  whole = db.as_one_booking(saved).span
  if school_time.local(whole.ends + 1m * minutes).date != school_time.local(whole.starts).date {
    fail calls.invalid("That would take the outing past midnight.")
  }

  delayed = Map.of(db.held_stop_ids(id), it => (it, delayed_by(db.stop(it), 1m * minutes, tx.now)))
  stops.save(edit db, tx, id, delayed)
}

// Every start and end that's still to come is later by `delay`.
fn delayed_by(stop: Booking, delay: Duration, now: Moment) -> Booking {
  Span { starts, ends } = stop.span
  if ends <= now { return stop }
  span = Span { starts: if starts <= now { starts } else { starts + delay }, ends: ends + delay }
  Booking { ..stop, span, early_end: none }
}

export mutation cancel(
  edit db: State,
  edit tx: Tx,
  id: Text,
  seen: Seen<Itinerary>,
  reason: Reason?,
) {
  saved = to_call_off(db, tx, id, seen)
  if db.as_one_booking(saved).phase(tx.now) is :under_way {
    fail calls.invalid("That outing has begun. Once everyone is off the ice, end it instead.")
  }

  call_off_stops(edit db, edit tx, id, saved, reason)
}

export mutation end_now(
  edit db: State,
  edit tx: Tx,
  id: Text,
  seen: Seen<Itinerary>,
  reason: Reason?,
) {
  saved = to_call_off(db, tx, id, seen)
  if db.as_one_booking(saved).phase(tx.now) is :upcoming {
    fail calls.invalid("That outing hasn't begun. Cancel it instead.")
  }

  call_off_stops(edit db, edit tx, id, saved, reason)
}

fn to_call_off(db: State, tx: Tx, id: Text, seen: Seen<Itinerary>) -> Outing {
  saved = access.outing_to(db, tx, id, :call_off)
  check_is_live(db, saved, tx.now)
  seen.check_unchanged(db.itinerary(saved))
  saved
}

fn call_off_stops(edit db: State, edit tx: Tx, id: Text, saved: Outing, reason: Reason?) {
  bookings.check_has_reason(tx, saved.instructor_id, reason)
  stops.call_off(edit db, tx, id, reason)
  notices.queue_outing_mail(edit tx, saved.instructor_id, id, none)
}

pub fn check_is_live(db: State, saved: Outing, now: Moment) {
  match db.as_one_booking(saved).phase(now) {
    :canceled => fail calls.invalid("That outing has been canceled.")
    :over => fail calls.invalid("That outing is already over.")
    :upcoming | :under_way => {}
  }
}

pub fn check_keeps_what_has_begun(db: State, saved: Outing, wanted: Itinerary, now: Moment) {
  if db.as_one_booking(saved).phase(now) is :upcoming { return }
  earlier = db.itinerary(saved)
  if wanted != (Itinerary { ..earlier, stops: wanted.stops }) {
    fail calls.invalid("That outing has begun, so its day, start, name and size can't be changed.")
  }

  begun = earlier.stops.filter(stop => db.stop(stop.id).span.starts <= now).map(stop => stop.id)
  if wanted.stops.size < begun.size or wanted.stops[..begun.size].map(stop => stop.id) != begun {
    fail calls.invalid("A stop that has begun can't be dropped or put later.")
  }
}

fn save(edit db: State, edit tx: Tx, id: Text, itinerary: Itinerary) {
  var wanted = Map<Text, Booking>()
  for i, stop in itinerary.stops {
    stop_id = if db.bookings.has(stop.id) { stop.id } else { tx.new_id() }
    if wanted.has(stop_id) { fail calls.invalid("Each stop can only be listed once.") }
    wanted[stop_id] = stops.asked_for(itinerary, i, id, tx.user_id)
  }

  stops.save(edit db, tx, id, wanted)
}
