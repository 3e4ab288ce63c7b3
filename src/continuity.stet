// The rule that an outing's stops join up, so that its group always has exactly one place.
import ./state { Booking, Outing, State }

// Every outing's stops follow one another, and no other booking holds ground for it.
pub spec fn outings_join_up(db: State) -> Bool {
  (every id: Text { is_joined(db, id) }) and every id: Text { is_listed(db, id) }
}

spec fn is_joined(db: State, outing_id: Text) -> Bool {
  outing = db.outings.row(outing_id) else return true
  every i in 0..outing.stop_ids.size { is_joined_at(db, outing_id, outing, i) }
}

// Calling an outing off cancels its last stops, so a canceled one needn't follow anything.
spec fn is_joined_at(db: State, outing_id: Text, outing: Outing, i: Int) -> Bool {
  db.bookings.row(outing.stop_ids[i]) is some(stop)
    and stop.outing_id == outing_id
    and stop.instructor_id == outing.instructor_id
    and if i > 0 and stop.cancellation is none {
      db.bookings.row(outing.stop_ids[i - 1]) is some(previous)
        and previous.cancellation is none
        and previous.span.ends == stop.span.starts
        and previous.group == stop.group
        and previous.size == stop.size
    }
}

spec fn is_listed(db: State, id: Text) -> Bool {
  if db.bookings.row(id) is some(stop)
      and stop.cancellation is none
      and stop.outing_id is some(outing_id) {
    db.outings.row(outing_id) is some(outing) and outing.stop_ids.has(id)
  }
}

// Whether this booking holds ground for the outing at that instant.
spec fn holds_for(db: State, id: Text, outing_id: Text, at: Moment) -> Bool {
  db.bookings.row(id) is some(stop)
    and stop.outing_id == outing_id
    and stop.cancellation is none
    and stop.span.starts <= at < stop.span.ends
}

pub spec fn has_a_place(db: State, outing_id: Text, at: Moment) -> Bool {
  any id: Text { holds_for(db, id, outing_id, at) }
}

// rules.stet proves that each change keeps `outings_join_up`. These lemmas say what it's
// for.
pub proof fn holds_at_first() { claim outings_join_up(State {}) }

pub proof fn group_is_never_at_two_places(
  db: State,
  outing_id: Text,
  one_id: Text,
  other_id: Text,
  at: Moment,
) {
  require outings_join_up(db)
  require holds_for(db, one_id, outing_id, at) and holds_for(db, other_id, outing_id, at)
  claim one_id == other_id

  prove is_listed(db, one_id) and is_listed(db, other_id) and is_joined(db, outing_id)

  outing = db.outings.row(outing_id) else never
  (one, other) =
    (outing.stop_ids.find(one_id) else never, outing.stop_ids.find(other_id) else never)
  if one != other {
    stops_are_in_order(db, outing_id, outing, min(one, other), max(one, other))
  }
}

// If the group has a place at one instant and at a later one, it has one at every instant between.
pub proof fn group_is_never_without_a_place(
  db: State,
  outing_id: Text,
  first_id: Text,
  last_id: Text,
  from: Moment,
  at: Moment,
  until: Moment,
) {
  require outings_join_up(db) and from <= at <= until
  require holds_for(db, first_id, outing_id, from) and holds_for(db, last_id, outing_id, until)
  claim any id: Text { holds_for(db, id, outing_id, at) }

  prove is_listed(db, first_id) and is_listed(db, last_id) and is_joined(db, outing_id)

  outing = db.outings.row(outing_id) else never
  (first, last) =
    (outing.stop_ids.find(first_id) else never, outing.stop_ids.find(last_id) else never)
  if last < first { stops_are_in_order(db, outing_id, outing, last, first) }
  stops_leave_no_gap(db, outing_id, outing, first, last, at)
}

proof fn stops_are_in_order(db: State, outing_id: Text, outing: Outing, i: Int, j: Int) {
  require db.outings.row(outing_id) == outing
    and is_joined(db, outing_id)
    and 0 <= i < j < outing.stop_ids.size
  require db.bookings.row(outing.stop_ids[j])?.cancellation is none
  claim db.bookings.row(outing.stop_ids[i]) is some(earlier)
    and db.bookings.row(outing.stop_ids[j]) is some(later)
    and earlier.span.ends <= later.span.starts

  prove is_joined_at(db, outing_id, outing, j)

  if i < j - 1 { stops_are_in_order(db, outing_id, outing, i, j - 1) }
}

proof fn stops_leave_no_gap(
  db: State,
  outing_id: Text,
  outing: Outing,
  i: Int,
  j: Int,
  at: Moment,
) {
  require db.outings.row(outing_id) == outing
    and is_joined(db, outing_id)
    and 0 <= i <= j < outing.stop_ids.size
  require db.bookings.row(outing.stop_ids[i]) is some(first) and first.span.starts <= at
  require db.bookings.row(outing.stop_ids[j]) is some(last)
    and last.cancellation is none
    and at < last.span.ends
  claim any id: Text { holds_for(db, id, outing_id, at) }

  prove is_joined_at(db, outing_id, outing, j)

  if not holds_for(db, outing.stop_ids[j], outing_id, at) {
    stops_leave_no_gap(db, outing_id, outing, i, j - 1, at)
  }
}

// ## The checks at each write

// This reads only the rows that have changed, and their outings.
pub fn changes_join_up(before: State, after: State) -> Bool {
  claim if result and is_same_change(before, after) and outings_join_up(before) {
    outings_join_up(after)
  }

  are_stops_checked = after.bookings.all_changes(
    before.bookings,
    (id, old_row, _) => is_stop_sound(after, id, old_row),
  )
  are_outings_checked = after.outings.all_changes(
    before.outings,
    (id, old_row, _) => is_outing_sound(after, id, old_row),
  )

  prove if is_same_change(before, after) and are_stops_checked { stops_are_checked(before, after) }
  prove if is_same_change(before, after) and are_outings_checked {
    outings_are_checked(before, after)
  }

  proof checking_changes_is_enough(before, after)
  are_stops_checked and are_outings_checked
}

fn is_stop_sound(db: State, id: Text, old_row: Booking?) -> Bool {
  is_accounted_for(db, id)
    and (old_row?.outing_id is not some(outing_id) or joins_up(db, outing_id))
}

fn is_outing_sound(db: State, id: Text, old_row: Outing?) -> Bool {
  joins_up(db, id)
    and (old_row is not some(earlier) or earlier.stop_ids.all(it => is_accounted_for(db, it)))
}

fn joins_up(db: State, outing_id: Text) -> Bool {
  outing = db.outings.get(outing_id) else return true
  every i in 0..outing.stop_ids.size { is_in_line(db, outing_id, outing, i) }
}

fn is_in_line(db: State, outing_id: Text, outing: Outing, i: Int) -> Bool {
  id = outing.stop_ids.get(i) else return true
  stop = db.bookings.get(id) else return false
  if stop.outing_id != outing_id or stop.instructor_id != outing.instructor_id { return false }
  if i <= 0 or not stop.holds_ground() { return true }
  outing.stop_ids.get(i - 1) is some(previous_id)
    and db.bookings.get(previous_id) is some(previous)
    and follows(stop, previous)
}

fn follows(stop: Booking, previous: Booking) -> Bool {
  previous.holds_ground()
    and stop.span.starts == previous.span.ends
    and stop.group == previous.group
    and stop.size == previous.size
}

// Whether the booking's outing lists it, if it has one and wasn't canceled.
fn is_accounted_for(db: State, id: Text) -> Bool {
  booking = db.bookings.get(id) else return true
  outing_id = booking.outing_id else return true
  not booking.holds_ground()
    or (db.outings.get(outing_id) is some(outing) and outing.stop_ids.has(id))
}

// ## Why those checks miss nothing

spec fn is_same_change(before: State, after: State) -> Bool {
  after.bookings.has_same_origin(before.bookings) and after.outings.has_same_origin(before.outings)
}

spec fn stops_are_checked(before: State, after: State) -> Bool {
  every id: Text {
    before.bookings.row(id) == after.bookings.row(id)
      or is_stop_sound(after, id, before.bookings.row(id))
  }
}

spec fn outings_are_checked(before: State, after: State) -> Bool {
  every id: Text {
    before.outings.row(id) == after.outings.row(id)
      or is_outing_sound(after, id, before.outings.row(id))
  }
}

proof fn checking_changes_is_enough(before: State, after: State) {
  spec is_checked = outings_join_up(before)
    and stops_are_checked(before, after)
    and outings_are_checked(before, after)
  claim if is_checked { outings_join_up(after) }

  if not is_checked { return }
  prove every id: Text { is_joined(after, id) } by { stays_joined(before, after, id) }
  prove every id: Text { is_listed(after, id) } by { stays_listed(before, after, id) }
}

proof fn stays_joined(before: State, after: State, id: Text) {
  require is_joined(before, id)
    and stops_are_checked(before, after)
    and outings_are_checked(before, after)
  claim is_joined(after, id)

  prove if joins_up(after, id) { is_joined(after, id) }

  outing = after.outings.row(id) else return
  if before.outings.row(id) != outing { return }
  if outing.stop_ids.find_where(it => before.bookings.row(it) != after.bookings.row(it))
      is some(i) {
    prove is_joined_at(before, id, outing, i)
  }
}

proof fn stays_listed(before: State, after: State, id: Text) {
  require is_listed(before, id)
    and stops_are_checked(before, after)
    and outings_are_checked(before, after)
  claim is_listed(after, id)
}
