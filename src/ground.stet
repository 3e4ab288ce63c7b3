// The rule that the app exists for, and the searches that mutations use to keep it.
import ../share/fall_lines { Link, fall_zone, ice_reaches }
import ./school_time { Span, longest_day }
import ./state { Booking, State }

// From `now` on, there's no instant at which ice from one group can reach another.
pub spec fn nobody_is_below(db: State, now: Moment) -> Bool {
  every upper_id: Text, lower_id: Text, at: Moment {
    if at >= now { not drops_ice_on(db, db.links, upper_id, lower_id, at) }
  }
}

// `State.rules` proves that each change keeps the rule. This covers the rest of a server's life.
pub proof fn holds_at_first_and_as_time_passes(db: State, now: Moment, later: Moment) {
  claim nobody_is_below(State {}, now)
  claim if nobody_is_below(db, now) and now <= later { nobody_is_below(db, later) }
}

// Ice reaches the place that it starts from, so this covers two groups on one place too.
spec fn drops_ice_on(db: State, links: [Link], upper_id: Text, lower_id: Text, at: Moment) -> Bool {
  upper_id != lower_id
    and db.bookings.row(upper_id) is some(upper)
    and db.bookings.row(lower_id) is some(lower)
    and is_out(upper, at)
    and is_out(lower, at)
    and ice_reaches(links, upper.place_id, lower.place_id)
}

spec fn is_out(booking: Booking, at: Moment) -> Bool {
  booking.cancellation is none and booking.span.starts <= at < booking.span.ends
}

spec fn is_out_during(booking: Booking, span: Span) -> Bool {
  booking.cancellation is none
    and booking.span.starts < span.ends
    and span.starts < booking.span.ends
}

// ## Searches
// Each gives bookings by their ids.

// The bookings that hold ground during any part of `span`. This reads only those that end near it,
// so other days and past seasons don't slow it down.
pub fn held_during(db: State, span: Span) -> List<Text> {
  claim every id: Text {
    result.has(id) == (db.bookings.row(id) is some(booking) and is_out_during(booking, span))
  }

  nearby = db.bookings_ending_between(span.starts, span.ends + longest_day)
  nearby.filter(id => {
    db.bookings.get(id) is some(found) and found.holds_ground() and found.span.starts < span.ends
  })
}

// The bookings that stand in the way of one for this place and span, by being on it, above it or
// below it. `own_id` is that booking's id, since it can't be in its own way.
pub fn in_the_way(db: State, own_id: Str, place_id: Text, span: Span) -> List<Text> {
  claim every id: Text {
    result.has(id)
      == (id != own_id
        and db.bookings.row(id) is some(other)
        and is_out_during(other, span)
        and are_in_line(db.links, place_id, other.place_id))
  }

  held_during(db, span).filter(id => {
    id != own_id
      and db.bookings.get(id) is some(found)
      and are_in_line(db.links, place_id, found.place_id)
  })
}

fn are_in_line(links: [Link], one: Text, other: Text) -> Bool {
  claim result == (ice_reaches(links, one, other) or ice_reaches(links, other, one))

  fall_zone(links, one).has(other) or fall_zone(links, other).has(one)
}

// The other bookings that `upper_id` would drop ice on from `now` on, if the book had these links.
pub fn beneath(db: State, links: [Link], upper_id: Text, now: Moment) -> List<Text> {
  claim every id: Text, at: Moment {
    if at >= now and drops_ice_on(db, links, upper_id, id, at) { result.has(id) }
  }

  upper = db.bookings.get(upper_id) else return []
  rest = upper.held_from(now) else return []
  zone = fall_zone(links, upper.place_id)
  held_during(db, rest).filter(id => {
    id != upper_id and db.bookings.get(id) is some(lower) and zone.has(lower.place_id)
  })
}

// The bookings that would drop ice on another from `now` on, if the book had these links.
pub fn above_others(db: State, links: [Link], now: Moment) -> List<Text> {
  claim every upper_id: Text, lower_id: Text, at: Moment {
    if at >= now and drops_ice_on(db, links, upper_id, lower_id, at) { result.has(upper_id) }
  }

  db.bookings_ending_after(now).filter(id => not beneath(db, links, id, now).is_empty())
}
