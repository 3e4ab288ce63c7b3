// Saving an outing's stops, each by the rules for a booking.
import calls
import server/backend { Tx }
import ../share/itineraries { Itinerary }
import ../share/plans { Reason }
import ../share/slots { Slot }
import ./booking_checks { check_is_clear, check_may_become, is_clear }
import ./bookings
import ./school_time { Span }
import ./state { Booking, Cancellation, Outing, State }

// The booking that the itinerary's stop `i` asks for. A new outing has no id while it's previewed.
pub fn asked_for(itinerary: Itinerary, i: Int, outing_id: Text?, instructor_id: Text) -> Booking {
  slot = itinerary.slot_of_stop(i)
  Booking {
    instructor_id,
    place_id: itinerary.stops[i].place_id,
    span: if i == 0 { school_time.span_of(slot) } else { school_time.span_following(slot) },
    group: itinerary.group,
    size: itinerary.size,
    outing_id,
  }
}

// The bookings that the itinerary asks for, by their ids. A new stop is given one.
pub fn all_asked_for(
  db: State,
  edit tx: Tx,
  outing_id: Text,
  itinerary: Itinerary,
) -> Map<Text, Booking> {
  claim tx.user_id == old tx.user_id and tx.now == old tx.now and tx.role == old tx.role
  claim if succeeds {
    every _, stop in result {
      stop.instructor_id == tx.user_id and stop.outing_id == outing_id and stop.cancellation is none
    }
  }

  claim if succeeds {
    result.size == itinerary.stops.size and every i in 0..result.size {
      is_as_asked(result.get(result.keys()[i]), itinerary, i, outing_id, tx.user_id)
    }
  }

  var wanted = Map<Text, Booking>()
  for i, stop in itinerary.stops {
    id = if db.bookings.has(stop.id) { stop.id } else { tx.new_id() }
    if wanted.has(id) { fail calls.invalid("Each stop can only be listed once.") }
    wanted[id] = asked_for(itinerary, i, outing_id, tx.user_id)
  }

  wanted
}

// Gives the outing just these stops, by their ids and in this order. If one is refused, the
// mutation fails, and so none of them is saved.
pub fn save(edit db: State, tx: Tx, outing_id: Text, stops: Map<Text, Booking>) {
  claim db.differs_only_in_plans(old db)
  claim if succeeds {
    db.outings.row(outing_id) is some(outing)
      and outing.instructor_id == tx.user_id
      and outing.stop_ids == stops.keys()
      and db.outings.differs_only_at((old db).outings, outing_id)
  }

  claim if succeeds {
    every id: Text {
      if stops.get(id) is some(stop) {
        db.bookings.row(id) == stop
          and may_become(old db, (old db).bookings.row(id), stop, tx.now)
          and is_clear(db, id, (old db).bookings.row(id), stop, tx.now)
      } else if (old db).is_held_stop(outing_id, id) {
        (old db).bookings.row(id) is some(dropped)
          and tx.now < dropped.span.starts
          and dropped.instructor_id == (old db).outings.row(outing_id)?.instructor_id
          and db.bookings.row(id) == canceled(dropped, tx, none)
      } else {
        db.bookings.row(id) == (old db).bookings.row(id)
      }
    }
  }

  before = copy db
  check_all_are_allowed(db, stops, tx.now)
  dropped = db.held_stop_ids(outing_id).filter(id => not stops.has(id))
  if dropped.any(id => db.stop(id).span.starts <= tx.now) {
    fail calls.invalid("A stop that has begun can't be dropped.")
  }

  put_all(edit db, Map.of(dropped, id => (id, canceled(db.stop(id), tx, none))))
  put_all(edit db, stops)
  db.outings.put(outing_id, Outing { instructor_id: tx.user_id, stop_ids: stops.keys() })

  // By now the outing's old stops have gone, so they can't be in its way.
  check_all_are_clear(before, db, stops, tx.now)
}

fn put_all(edit db: State, rows: Map<Text, Booking>) {
  claim db.differs_only_in_plans(old db) and identical(db.outings, (old db).outings)
  claim every id: Text {
    db.bookings.row(id) == if rows.has(id) { rows.get(id) } else { (old db).bookings.row(id) }
  }

  for id, row in rows { db.bookings.put(id, row) }
}

fn check_all_are_allowed(db: State, stops: Map<Text, Booking>, now: Moment) {
  claim succeeds == (every id, stop in stops { may_become(db, db.bookings.row(id), stop, now) })

  for id, stop in stops {
    check_is_allowed(db, db.bookings.get(id), stop, now) catch refusal { fail about(stop, refusal) }
  }
}

fn check_all_are_clear(before: State, after: State, stops: Map<Text, Booking>, now: Moment) {
  claim succeeds
    == (every id, stop in stops { is_clear(after, id, before.bookings.row(id), stop, now) })

  for id, stop in stops {
    check_is_clear(after, id, before.bookings.get(id), stop, now) catch refusal {
      fail about(stop, refusal)
    }
  }
}

// Checks everything about a stop but who is in its way. `saved` is none for a new one. A stop
// differs from a single booking in just the two ways that are here.
pub fn check_is_allowed(db: State, saved: Booking?, wanted: Booking, now: Moment) {
  claim succeeds == may_become(db, saved, wanted, now)

  if saved is some(earlier) {
    // A request names each stop by an id, which could be any booking's.
    if not earlier.is_stop_of(wanted.outing_id) or earlier.instructor_id != wanted.instructor_id {
      fail calls.invalid("It isn't one of this outing's stops.")
    }

    // Each save lists every stop, so one that's untouched passes, even if it's over or closed.
    if wanted == earlier { return }
  }

  check_may_become(db, saved, wanted, now)
}

// Ends the present stop now, and gives the rest of its time to the next.
pub fn move_on(edit db: State, present_id: Text, next_id: Text, now: Moment) {
  next = db.stop(next_id)
  (left, longer) = after_moving_on(db.stop(present_id), next, now)
  check_is_allowed(db, next, longer, now) catch refusal { fail about(longer, refusal) }

  // The present stop is cut short first, so that it can't be in the next one's way.
  db.bookings.put(present_id, left)
  check_is_clear(db, next_id, next, longer, now) catch refusal { fail about(longer, refusal) }
  db.bookings.put(next_id, longer)
}

// The other bookings that are in the way of the time which `move_on` would give to the next stop.
pub fn in_way_of_moving_on(db: State, present_id: Text, next_id: Text, now: Moment) -> List<Text> {
  next = db.stop(next_id)
  (_, longer) = after_moving_on(db.stop(present_id), next, now)
  booking_checks.in_the_way(db, next_id, next, longer, now).filter(id => id != present_id)
}

// The two stops as moving on leaves them. The first gets no `early_end`, which is for an outing
// that's been called off.
fn after_moving_on(present: Booking, next: Booking, now: Moment) -> (Booking, Booking) {
  shorter = bookings.cut_short(present.span, now)
  longer = Span { starts: shorter.ends, ends: next.span.ends }
  (Booking { ..present, span: shorter }, Booking { ..next, span: longer })
}

// Ends the present stop, if there is one, and cancels those that are still to come.
pub fn call_off(edit db: State, tx: Tx, outing_id: Text, reason: Reason?) {
  claim db.differs_only_in_plans(old db) and identical(db.outings, (old db).outings)
  claim every id: Text {
    if (old db).is_held_stop(outing_id, id) {
      (old db).bookings.row(id) is some(stop)
        and stop.instructor_id == db.outings.row(outing_id)?.instructor_id
        and db.bookings.row(id) == called_off(stop, tx, reason)
    } else {
      db.bookings.row(id) == (old db).bookings.row(id)
    }
  }

  put_all(
    edit db,
    Map.of(db.held_stop_ids(outing_id), id => (id, called_off(db.stop(id), tx, reason))),
  )
}

fn called_off(stop: Booking, tx: Tx, reason: Reason?) -> Booking {
  match stop.phase(tx.now) {
    :upcoming => canceled(stop, tx, reason)
    :under_way => bookings.ended_now(stop, tx, reason)
    :over | :canceled => stop
  }
}

fn canceled(stop: Booking, tx: Tx, reason: Reason?) -> Booking {
  Booking { ..stop, cancellation: Cancellation { by_id: tx.user_id, reason } }
}

fn about(stop: Booking, refusal: calls.CallError) -> calls.CallError {
  calls.invalid("The stop on {stop.plan().slot.label()} can't be had. {refusal.message}")
}

// ## Which stops are accepted

// Whether a stop can be saved as `wanted`, if nobody is in its way.
spec fn may_become(db: State, saved: Booking?, wanted: Booking, now: Moment) -> Bool {
  earlier = saved else return booking_checks.may_become(db, none, wanted, now)
  earlier.outing_id is not none
    and wanted.outing_id == earlier.outing_id
    and wanted.instructor_id == earlier.instructor_id
    and (wanted == earlier or booking_checks.may_become(db, earlier, wanted, now))
}

// ## What's saved

// Whether the outing has just the itinerary's stops, in order.
pub spec fn are_saved(
  db: State,
  outing_id: Text,
  itinerary: Itinerary,
  instructor_id: Text,
) -> Bool {
  db.outings.row(outing_id) is some(outing)
    and outing.stop_ids.size == itinerary.stops.size
    and every i in 0..outing.stop_ids.size {
      is_as_asked(db.bookings.row(outing.stop_ids[i]), itinerary, i, outing_id, instructor_id)
    }
}

spec fn is_as_asked(
  saved: Booking?,
  itinerary: Itinerary,
  i: Int,
  outing_id: Text,
  instructor_id: Text,
) -> Bool {
  Itinerary { day, from, stops, group, size } = itinerary
  span = (if i == 0 {
    school_time.span_of(Slot { day, from, until: stops[0].until })
  } else {
    school_time.span_following(Slot { day, from: stops[i - 1].until, until: stops[i].until })
  }) catch _ {
    return false
  }

  saved == Booking { instructor_id, place_id: stops[i].place_id, span, group, size, outing_id }
}
