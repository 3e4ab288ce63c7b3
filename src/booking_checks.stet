// What a booking may become, whether it's a single one or an outing's stop. Throughout, `saved` is
// the booking as it is now, or none for a new one, and `wanted` is what it's to be.
import calls
import ../share/plans { late_start_minutes }
import ./access
import ./ground
import ./schedule
import ./school_time { Span }
import ./state { Booking, State }

const max_days_ahead = 366

// Checks everything but who is in the way.
pub fn check_may_become(db: State, saved: Booking?, wanted: Booking, now: Moment) {
  claim succeeds == may_become(db, saved, wanted, now)

  if saved is some(earlier) { check_is_live(earlier, now) }
  check_time_allows(saved, wanted, now)
  check_place_allows(db, saved, wanted)
}

pub fn check_is_live(saved: Booking, now: Moment) {
  match saved.phase(now) {
    :canceled => fail calls.invalid("That booking has been canceled.")
    :over => fail calls.invalid("That booking is already over.")
    :upcoming | :under_way => {}
  }
}

fn check_time_allows(saved: Booking?, wanted: Booking, now: Moment) {
  if saved is some(earlier) and earlier.span.starts <= now {
    if wanted.place_id != earlier.place_id or wanted.span.starts != earlier.span.starts {
      fail calls.invalid("That booking has begun, so its place and its start can't be changed.")
    }

    if wanted.span.ends <= now { fail calls.invalid("That end has already passed.") }
  } else {
    check_is_bookable_time(wanted.span, now)
  }
}

fn check_is_bookable_time(span: Span, now: Moment) {
  if span.ends <= now { fail calls.invalid("That time has already passed.") }
  if span.starts < now - 1m * late_start_minutes {
    fail calls.invalid("That start has already passed. Pick a later one.")
  }

  if span.starts > now + 24h * max_days_ahead {
    fail calls.invalid("That's more than a year away.")
  }
}

// Even on a closed place, a group can give ground back, and one that was already out can keep it.
fn check_place_allows(db: State, saved: Booking?, wanted: Booking) {
  if access.place(db, wanted.place_id).closure is none { return }
  is_allowed = saved is some(earlier)
    and wanted.differs_only_in_end(earlier)
    and (wanted.span.ends < earlier.span.ends or db.began_before_closure(earlier))
  if not is_allowed { _ = access.open_place(db, wanted.place_id) }
}

// Checks that no other booking is in the way. `id` is this one's.
pub fn check_is_clear(db: State, id: Text, saved: Booking?, wanted: Booking, now: Moment) {
  claim succeeds == is_clear(db, id, saved, wanted, now)

  others = in_the_way(db, id, saved, wanted, now)
  other_id = others.first() else return
  more = if others.size > 1 { ", and {others.size - 1} more" } else { "" }
  fail calls.invalid(
    "Another booking is in the way: {schedule.shown(db, other_id, now).summary()}{more}."
  )
}

// A booking that has begun only needs the rest of its time to be clear, if it has any.
pub fn in_the_way(
  db: State,
  own_id: Str?,
  saved: Booking?,
  wanted: Booking,
  now: Moment,
) -> List<Text> {
  has_begun = saved is some(earlier) and earlier.span.starts <= now
  needed = if has_begun { wanted.span.rest(now) else return [] } else { wanted.span }
  ground.in_the_way(db, own_id, wanted.place_id, needed)
}

// ## Which bookings are accepted

// Whether a booking can be saved as `wanted`, if nobody is in its way.
pub spec fn may_become(db: State, saved: Booking?, wanted: Booking, now: Moment) -> Bool {
  earlier = saved else return may_start(wanted.span, now) and db.is_open(wanted.place_id)
  stays_put = wanted.place_id == earlier.place_id and wanted.span.starts == earlier.span.starts
  earlier.cancellation is none
    and now < earlier.span.ends
    and now < wanted.span.ends
    and (if earlier.span.starts <= now { stays_put } else { may_start(wanted.span, now) })
    and (db.is_open(wanted.place_id) or closure_allows(db, earlier, wanted))
}

// Whether the booking is on a closed place, and only gets a new end, which it may have there.
spec fn closure_allows(db: State, saved: Booking, changed: Booking) -> Bool {
  db.places.row(saved.place_id) is some(place)
    and place.closure is some(closure)
    and changed == Booking { ..saved, span: changed.span, early_end: changed.early_end }
    and changed.span.starts == saved.span.starts
    and changed.span.ends != saved.span.ends
    and (changed.span.ends < saved.span.ends or saved.span.starts <= closure.at)
}

// The limits are written out, so that a slip in the code's constants would be noticed.
pub spec fn may_start(span: Span, now: Moment) -> Bool {
  now - 15m <= span.starts <= now + 24h * 366 and now < span.ends
}

pub spec fn is_clear(db: State, id: Text, saved: Booking?, wanted: Booking, now: Moment) -> Bool {
  span = part_to_clear(saved, wanted.span, now) else return true
  every other_id: Text {
    other_id == id or not ground.is_in_the_way(db, other_id, wanted.place_id, span)
  }
}

spec fn part_to_clear(saved: Booking?, span: Span, now: Moment) -> Span? {
  if saved is some(earlier) and earlier.span.starts <= now { span.rest(now) } else { span }
}
