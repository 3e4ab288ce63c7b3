// The rule that an outing's stops join up, so that its group always has exactly one place.
import ./state { Booking, Outing, State }

// Every outing's stops follow one another, and no other booking holds ground for it.
pub spec fn outings_join_up(db: State) -> Bool {
  (every id: Text { joins_up(db, id) }) and every id: Text { is_accounted_for(db, id) }
}

pub fn joins_up(db: State, outing_id: Text) -> Bool {
  outing = db.outings.get(outing_id) else return true
  for i in 0..outing.stop_ids.size {
    if not is_in_line(db, outing_id, outing, i) { return false }
  }

  true
}

// Calling an outing off cancels its last stops, so a canceled one needn't follow anything.
fn is_in_line(db: State, outing_id: Text, outing: Outing, i: Int) -> Bool {
  stop = db.bookings.get(outing.stop_ids[i]) else return false
  if stop.outing_id != outing_id or stop.instructor_id != outing.instructor_id { return false }
  if i == 0 or not stop.holds_ground() { return true }
  db.bookings.get(outing.stop_ids[i - 1]) is some(previous) and follows(stop, previous)
}

fn follows(stop: Booking, previous: Booking) -> Bool {
  previous.holds_ground()
    and stop.span.starts == previous.span.ends
    and stop.group == previous.group
    and stop.size == previous.size
}

// Whether the booking's outing lists it, if it has one and wasn't canceled.
pub fn is_accounted_for(db: State, id: Text) -> Bool {
  booking = db.bookings.get(id) else return true
  outing_id = booking.outing_id else return true
  not booking.holds_ground()
    or (db.outings.get(outing_id) is some(outing) and outing.stop_ids.has(id))
}
