// Reading the school's bookings.
import time { Date }
import server/backend { Now, User }
import ../share/itineraries { Outing }
import ../share/plans { Booking, Cancellation, Day, Weekday }
import ./access
import ./account
import ./ground
import ./school_time
import ./state { State }
import ./stops

pub fn shown(db: State, id: Str, now: Moment) -> Booking {
  claim succeeds == (db.bookings.row(id) is some(row) and db.places.row(row.place_id) is not none)
  claim if succeeds { result.id == id and is_as_saved(result, db, now) }

  saved = access.booking(db, id)
  place = access.place(db, saved.place_id)
  Booking {
    id,
    plan: saved.plan(),
    place_name: place.details.name,
    instructor_id: saved.instructor_id,
    instructor: account.name_of(db, saved.instructor_id),
    phase: saved.phase(now),
    ended_by: if saved.early_end is some(early) and early.by_id != saved.instructor_id {
      account.name_of(db, early.by_id)
    } else {
      none
    },
    end_reason: saved.early_end?.reason,
    closure_reason: if saved.phase(now).is_live() { place.closure?.reason } else { none },
    cancellation: saved.cancellation.map(it => Cancellation {
      by_id: it.by_id,
      by_name: account.name_of(db, it.by_id),
      reason: it.reason,
    }),
    outing_id: saved.outing_id,
  }
}

// Shows these bookings in the order that they start.
pub fn listed(db: State, ids: [Text], now: Moment) -> List<Booking> {
  claim if succeeds {
    every id: Text { shows(result, id) == ids.has(id) }
  }

  claim if succeeds {
    every booking in result { is_as_saved(booking, db, now) }
  }

  claim if db.booked_places_are_listed() and every id in ids { db.bookings.row(id) is not none } {
    succeeds
  }

  ids.map(id => shown(db, id, now)).sorted_by(it => (it.plan.slot.day, it.plan.slot.from))
}

spec fn is_as_saved(booking: Booking, db: State, now: Moment) -> Bool {
  db.bookings.row(booking.id) is some(saved)
    and booking.instructor_id == saved.instructor_id
    and booking.plan.place_id == saved.place_id
    and booking.phase == saved.phase(now)
}

pub spec fn shows(list: [Booking], id: Text) -> Bool {
  any booking in list { booking.id == id }
}

// A booking, and what the user may do with it while it's live.
pub data BookingPage {
  booking: Booking,
  may_change: Bool,
  may_call_off: Bool,
  began_before_closure: Bool,
}

export query one(user: User, db: State, now: Now, id: Text) -> BookingPage {
  saved = access.booking(db, id)
  BookingPage {
    booking: shown(db, id, now),
    may_change: access.refusal(user.id, user.role, saved.instructor_id, :change) is none,
    may_call_off: access.refusal(user.id, user.role, saved.instructor_id, :call_off) is none,
    began_before_closure: db.began_before_closure(saved),
  }
}

pub fn shown_outing(db: State, id: Str, now: Moment) -> Outing {
  saved = access.outing(db, id)
  Outing {
    id,
    itinerary: db.itinerary(saved),
    instructor_id: saved.instructor_id,
    instructor: account.name_of(db, saved.instructor_id),
    phase: db.as_one_booking(saved).phase(now),
    stops: saved.stop_ids.map(stop_id => shown(db, stop_id, now)),
  }
}

pub data OutingPage {
  outing: Outing,
  dropped: List<Booking>,
  in_way_of_moving_on: List<Booking>,  // It's here so that the question needs no signal.
  may_change: Bool,
  may_call_off: Bool,
}

export query outing(user: User, db: State, now: Now, id: Text) -> OutingPage {
  saved = access.outing(db, id)
  on_record = db.bookings.all_with_key(it => it.outing, id).keys()
  whole = shown_outing(db, id, now)
  in_the_way: List<Text> = if whole.next_move() is some(move) {
    stops.in_way_of_moving_on(db, move.from.id, move.to.id, now)
  } else {
    []
  }

  OutingPage {
    outing: whole,
    dropped: listed(db, on_record.filter(it => not saved.stop_ids.has(it)), now),
    in_way_of_moving_on: listed(db, in_the_way, now),
    may_change: access.refusal(user.id, user.role, saved.instructor_id, :change) is none,
    may_call_off: access.refusal(user.id, user.role, saved.instructor_id, :call_off) is none,
  }
}

// Every single booking whose time isn't over, including those that were canceled.
export query upcoming(_: User, db: State, now: Now) -> List<Booking> {
  listed(db, singles(db, db.bookings_ending_after(now)), now)
}

export query upcoming_outings(_: User, db: State, now: Now) -> List<Outing> {
  outings_ended_by(db, db.bookings_ending_after(now), now)
}

// The single bookings that ended in the last 90 days, latest first.
export query recent(_: User, db: State, now: Now) -> List<Booking> {
  listed(db, singles(db, ended_lately(db, now)), now).reversed()
}

export query recent_outings(_: User, db: State, now: Now) -> List<Outing> {
  outings_ended_by(db, ended_lately(db, now), now)
}

fn ended_lately(db: State, now: Moment) -> List<Text> {
  db.bookings_ending_between(now - 24h * 90, now)
}

fn singles(db: State, ids: [Text]) -> List<Text> {
  ids.filter(id => db.bookings.get(id)?.outing_id is none)
}

// The outings that have one of these bookings as their last stop.
fn outings_ended_by(db: State, ids: [Text], now: Moment) -> List<Outing> {
  ids.filter_map(id => {
    outing_id = try db.bookings.get(id)?.outing_id
    if db.planned_stop_ids(access.outing(db, outing_id)).last() != id { return none }
    shown_outing(db, outing_id, now)
  })
}

// With no date, this gives today.
export query day(_: User, db: State, now: Now, date: Date?) -> Day {
  day_of(db, date else school_time.local(now).date, now)
}

pub fn day_of(db: State, date: Date, now: Moment) -> Day {
  clock = school_time.local(school_time.start_of_minute(now))
  week = [1, 2, 3, 4, 5, 6, 7].filter_map(weekday => date.plus_days(weekday - date.weekday()))
  Day {
    date,
    bookings: listed(db, held_on(db, date), now),
    week: week.map(it => Weekday { date: it, group_count: count_groups(db, held_on(db, it)) }),
    today: clock.date,
    time_now: clock.time,
  }
}

fn held_on(db: State, date: Date) -> List<Text> {
  ground.held_during(db, school_time.whole_day(date))
}

fn count_groups(db: State, ids: [Text]) -> Int {
  Set.of(ids.map(id => db.bookings.get(id)?.outing_id else id)).size
}
