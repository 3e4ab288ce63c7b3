// Saving an outing's stops, each by the rules for a booking.
import calls
import server/backend { Tx }
import ../share/itineraries { Itinerary }
import ../share/plans { Reason }
import ./access
import ./bookings { check_is_bookable_time, check_is_clear }
import ./school_time { Span }
import ./state { Booking, Cancellation, Outing, State }

// The booking that the itinerary's stop `i` asks for.
pub fn asked_for(itinerary: Itinerary, i: Int, outing_id: Text, instructor_id: Text) -> Booking {
  slot = itinerary.slot_of_stop(i)
  Booking {
    instructor_id,
    place_id: itinerary.stops[i].place_id,
    span: if i == 0 { school_time.span_of(slot) } else { school_time.span_following(slot) },
    group: itinerary.group,
    size: itinerary.size,
    outing_id,
  }
}

// Gives the outing just these stops, by their ids and in this order. If one is refused, the
// mutation fails, and so none of them is saved.
pub fn save(edit db: State, tx: Tx, outing_id: Text, stops: Map<Text, Booking>) {
  var to_clear = Map<Text, Span>()
  for id, stop in stops {
    saved = db.bookings.get(id)
    check_is_allowed(db, saved, stop, tx.now) catch refusal { fail about(stop, refusal) }
    if time_to_clear(saved, stop, tx.now) is some(span) { to_clear[id] = span }
  }

  for id in db.held_stop_ids(outing_id) {
    if not stops.has(id) { cancel(edit db, tx, id, none) }
  }

  for id, stop in stops { db.bookings.put(id, stop) }
  db.outings.put(outing_id, Outing { instructor_id: tx.user_id, stop_ids: stops.keys() })

  // By now the outing's old stops have gone, so they can't be in its way.
  for id, span in to_clear {
    stop = db.stop(id)
    check_is_clear(db, id, stop.place_id, span, tx.now) catch refusal { fail about(stop, refusal) }
  }
}

// Checks everything about a stop but who is in its way. `saved` is none for a new one.
pub fn check_is_allowed(db: State, saved: Booking?, wanted: Booking, now: Moment) {
  earlier = saved else {
    check_is_bookable_time(wanted.span, now)
    _ = access.open_place(db, wanted.place_id)
    return
  }

  if earlier.outing_id != wanted.outing_id or earlier.instructor_id != wanted.instructor_id {
    fail calls.invalid("It isn't one of this outing's stops.")
  }

  if wanted == earlier { return }
  bookings.check_is_live(earlier, now)
  _ = bookings.time_needed(earlier, wanted.place_id, wanted.span, now)
  bookings.check_place_allows(db, earlier, wanted)
}

// A stop that has begun only needs the rest of its time to be clear, if it has any.
pub fn time_to_clear(saved: Booking?, wanted: Booking, now: Moment) -> Span? {
  if saved is some(earlier) and earlier.span.starts <= now {
    wanted.span.rest(now)
  } else {
    wanted.span
  }
}

// Ends the present stop, if there is one, and cancels those that are still to come.
pub fn call_off(edit db: State, tx: Tx, outing_id: Text, reason: Reason?) {
  for id in db.held_stop_ids(outing_id) {
    match db.stop(id).phase(tx.now) {
      :upcoming => cancel(edit db, tx, id, reason)
      :under_way => db.bookings.put(id, bookings.ended_now(db.stop(id), tx, reason))
      :over | :canceled => {}
    }
  }
}

fn cancel(edit db: State, tx: Tx, id: Text, reason: Reason?) {
  saved = db.stop(id)
  if saved.phase(tx.now) is not :upcoming {
    fail calls.invalid("A stop that has begun can't be dropped.")
  }

  db.bookings.put(id, Booking { ..saved, cancellation: Cancellation { by_id: tx.user_id, reason } })
}

fn about(stop: Booking, refusal: calls.CallError) -> calls.CallError {
  calls.invalid("The stop on {stop.plan().slot.label()} can't be had. {refusal.message}")
}
