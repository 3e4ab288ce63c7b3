// Saving an outing's stops, each by the rules for a booking.
import calls
import server/backend { Tx }
import ../share/itineraries { Itinerary }
import ./access
import ./bookings { check_is_bookable_time, check_is_clear }
import ./school_time
import ./state { Booking, Outing, State }

// The booking that the itinerary's stop `i` asks for.
pub fn asked_for(itinerary: Itinerary, i: Int, outing_id: Text, instructor_id: Text) -> Booking {
  slot = itinerary.slot_of_stop(i)
  Booking {
    instructor_id,
    place_id: itinerary.stops[i].place_id,
    span: if i == 0 { school_time.span_of(slot) } else { school_time.span_following(slot) },
    group: itinerary.group,
    size: itinerary.size,
    outing_id,
  }
}

// Gives the outing just these stops, by their ids and in this order. If one is refused, the
// mutation fails, and so none of them is saved.
pub fn save(edit db: State, tx: Tx, outing_id: Text, stops: Map<Text, Booking>) {
  for id, stop in stops {
    check_is_allowed(db, stop, tx.now) catch refusal { fail about(stop, refusal) }
    check_is_clear(db, id, stop.place_id, stop.span, tx.now) catch refusal { fail about(stop, refusal) }
    db.bookings.put(id, stop)
  }

  db.outings.put(outing_id, Outing { instructor_id: tx.user_id, stop_ids: stops.keys() })
}

// Checks everything about a stop but who is in its way.
pub fn check_is_allowed(db: State, wanted: Booking, now: Moment) {
  check_is_bookable_time(wanted.span, now)
  _ = access.open_place(db, wanted.place_id)
}

fn about(stop: Booking, refusal: calls.CallError) -> calls.CallError {
  calls.invalid("The stop on {stop.plan().slot.label()} can't be had. {refusal.message}")
}
