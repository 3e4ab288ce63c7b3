// The rules that the app exists for, and the searches that mutations use to keep them.
import ../share/fall_lines { Link, fall_zone, ice_reaches }
import ./school_time { Span, longest_day }
import ./state { Booking, State }

// From `now` on, there's no instant at which ice from one group can reach another.
pub spec fn nobody_is_below(db: State, now: Moment) -> Bool {
  every upper_id: Text, lower_id: Text, at: Moment {
    if at >= now { not drops_ice_on(db, db.links, upper_id, lower_id, at) }
  }
}

// This covers the past too, where a new link may show that one group was below another. If ice
// passes between two groups after a change, both were already booked there for that instant.
pub spec fn books_nobody_below(before: State, after: State) -> Bool {
  every upper_id: Text, lower_id: Text, at: Moment {
    if drops_ice_on(after, after.links, upper_id, lower_id, at) {
      was_already_there(before, after, upper_id, at)
        and was_already_there(before, after, lower_id, at)
    }
  }
}

// There's no instant, past or to come, at which two groups have one place.
pub spec fn no_place_is_shared(db: State) -> Bool {
  every one_id: Text, other_id: Text, at: Moment { not share_a_place(db, one_id, other_id, at) }
}

// rules.stet proves the first two of each change. These lemmas cover a server's whole life.
pub proof fn holds_at_first_and_as_time_passes(db: State, now: Moment, later: Moment) {
  claim nobody_is_below(State {}, now)
  claim if nobody_is_below(db, now) and now <= later { nobody_is_below(db, later) }
}

pub proof fn no_place_is_ever_shared(before: State, after: State) {
  claim no_place_is_shared(State {})
  claim if no_place_is_shared(before) and books_nobody_below(before, after) {
    no_place_is_shared(after)
  }
}

pub spec fn will_drop_ice_on(
  db: State,
  links: [Link],
  upper_id: Text,
  lower_id: Text,
  now: Moment,
) -> Bool {
  any at: Moment {
    at >= now and drops_ice_on(db, links, upper_id, lower_id, at)
  }
}

// Ice reaches the place that it starts from, so this covers two groups on one place too.
spec fn drops_ice_on(db: State, links: [Link], upper_id: Text, lower_id: Text, at: Moment) -> Bool {
  upper_id != lower_id
    and db.bookings.row(upper_id) is some(upper)
    and db.bookings.row(lower_id) is some(lower)
    and is_out(upper, at)
    and is_out(lower, at)
    and ice_reaches(links, upper.place_id, lower.place_id)
}

spec fn share_a_place(db: State, one_id: Text, other_id: Text, at: Moment) -> Bool {
  one_id != other_id
    and db.bookings.row(one_id) is some(one)
    and db.bookings.row(other_id) is some(other)
    and is_out(one, at)
    and is_out(other, at)
    and one.place_id == other.place_id
}

spec fn was_already_there(before: State, after: State, id: Text, at: Moment) -> Bool {
  before.bookings.row(id) is some(earlier)
    and after.bookings.row(id) is some(later)
    and earlier.place_id == later.place_id
    and is_out(earlier, at)
}

spec fn is_out(booking: Booking, at: Moment) -> Bool {
  booking.cancellation is none and booking.span.starts <= at < booking.span.ends
}

spec fn is_out_during(booking: Booking, span: Span) -> Bool {
  booking.cancellation is none
    and booking.span.starts < span.ends
    and span.starts < booking.span.ends
}

pub spec fn is_in_the_way(db: State, id: Text, place_id: Text, span: Span) -> Bool {
  db.bookings.row(id) is some(other)
    and is_out_during(other, span)
    and (ice_reaches(db.links, place_id, other.place_id)
      or ice_reaches(db.links, other.place_id, place_id))
}

// ## Searches
// These know bookings by their ids.

// The bookings that hold ground during any part of `span`. This reads only those that end near it,
// so other days and past seasons don't slow it down.
pub fn held_during(db: State, span: Span) -> List<Text> {
  claim every id: Text {
    result.has(id) == (db.bookings.row(id) is some(booking) and is_out_during(booking, span))
  }

  nearby = db.bookings_ending_between(span.starts, span.ends + longest_day)
  nearby.filter(id => {
    db.bookings.get(id) is some(found) and found.holds_ground() and found.span.starts < span.ends
  })
}

// Whether nobody else has the booking's place during any of its time.
pub fn has_place_to_itself(db: State, id: Text) -> Bool {
  claim result == (every other_id: Text, at: Moment { not share_a_place(db, id, other_id, at) })

  own = db.bookings.get(id) else return true
  not own.holds_ground() or held_during(db, own.span).all(other_id => {
    other_id == id or (db.bookings.get(other_id) is some(other) and other.place_id != own.place_id)
  })
}

// The bookings that stand in the way of one for this place and span, by being on it, above it or
// below it. `own_id` is that booking's id, if it has one, since it can't be in its own way.
pub fn in_the_way(db: State, own_id: Str?, place_id: Text, span: Span) -> List<Text> {
  claim every id: Text {
    result.has(id) == (id != own_id and is_in_the_way(db, id, place_id, span))
  }

  // This follows, and shows the prover when the result is empty.
  claim result.is_empty() or (result[0] != own_id and is_in_the_way(db, result[0], place_id, span))

  held_during(db, span).filter(id => {
    id != own_id
      and db.bookings.get(id) is some(found)
      and are_in_line(db.links, place_id, found.place_id)
  })
}

fn are_in_line(links: [Link], one: Text, other: Text) -> Bool {
  claim result == (ice_reaches(links, one, other) or ice_reaches(links, other, one))

  fall_zone(links, one).has(other) or fall_zone(links, other).has(one)
}

// The other bookings that `upper_id` would drop ice on from `now` on, if the book had these links.
pub fn beneath(db: State, links: [Link], upper_id: Text, now: Moment) -> List<Text> {
  claim every id: Text {
    result.has(id) == will_drop_ice_on(db, links, upper_id, id, now)
  }

  // This follows, and gives `above_others` a booking to point to.
  claim result.is_empty() or will_drop_ice_on(db, links, upper_id, result[0], now)

  upper = db.bookings.get(upper_id) else return []
  rest = upper.held_from(now) else return []
  zone = fall_zone(links, upper.place_id)
  held_during(db, rest).filter(id => {
    id != upper_id and db.bookings.get(id) is some(lower) and zone.has(lower.place_id)
  })
}

// The bookings that would drop ice on another from `now` on, if the book had these links.
pub fn above_others(db: State, links: [Link], now: Moment) -> List<Text> {
  claim every id: Text {
    result.has(id) == (any lower_id: Text { will_drop_ice_on(db, links, id, lower_id, now) })
  }

  db.bookings_ending_after(now).filter(id => not beneath(db, links, id, now).is_empty())
}
