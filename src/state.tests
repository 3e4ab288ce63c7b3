// These tests break each rule on purpose. The mutations never do, so nothing else would notice if a
// rule were weakened or removed.
import ../share/fall_lines { links_of }

fn open_place() -> Place {
  Place { details: Details { name: "Somewhere", crag: "Raven Creek" } }
}

fn booking_of(instructor_id: Str, place_id: Str, from: Int = 9, until: Int = 12) -> Booking {
  span = Span { starts: Moment.epoch() + 1h * from, ends: Moment.epoch() + 1h * until }
  Booking { instructor_id, place_id, span, group: "Intro", size: 4 }
}

// Ann has the pillar from 9 to 12.
fn school() -> State {
  var saved = State { links: links_of("pillar>curtain curtain>base") }
  for id in ["pillar", "curtain", "base", "gully"] { saved.places.insert(id, open_place()) }
  saved.bookings.insert("anns", booking_of("ann", "pillar"))
  saved
}

fn is_allowed(user_id: Str, make_edit: fn(edit State)) -> Bool {
  is_allowed_from(school(), user_id, make_edit)
}

// Returns whether the rules let `user_id` make this edit. The head guide is "guide".
fn is_allowed_from(before: State, user_id: Str, make_edit: fn(edit State)) -> Bool {
  role: Role = if user_id == "guide" { :head_guide } else { :instructor }
  var after = copy before, tx = saved_state.fake_tx(user_id, Moment.epoch(), role.rank())
  make_edit(edit after)
  saved_state.run_rules(before, after, edit tx)
  tx.broken_rule is none
}

test "only a head guide sets someone else's name" {
  expect is_allowed(each("ann", "guide"), db => db.names.put("ann", "Ann"))
  expect not is_allowed("bo", db => db.names.put("ann", "Ann"))
}

test "nobody is given another account's name" {
  var before = school()
  for (id, name) in [("ann", "Ann"), ("twin", "Ann"), ("bo", "Bo")] { before.names.put(id, name) }
  (who, whose, is_fair) = each(
    ("bo", "bo", false),
    ("guide", "bo", false),
    ("guide", "new", false),
    ("new", "new", false),
    ("twin", "twin", true),
    ("guide", "guide", false),
  )
  expect is_allowed_from(before, who, db => db.names.put(whose, " ANN")) == is_fair
}

test "only start-up can add a second \"Head guide\"" {
  var before = school()
  before.names.put("first", "Head guide")
  whose = each("guide", "invitee")
  expect is_allowed_from(before, "guide", db => db.names.put(whose, "Head guide"))
    == (whose == "guide")
}

test "only a head guide changes the route book" {
  who = each("ann", "guide")
  expect is_allowed(who, db => db.places.put("cave", open_place())) == (who == "guide")
  expect is_allowed(who, db => db.places.remove("gully")) == (who == "guide")
  expect is_allowed(who, db => db.links.clear()) == (who == "guide")
}

test "a change to a place or a booking leaves the links alone" {
  expect not is_allowed("guide", db => {
    db.links.clear()
    db.places.put("cave", open_place())
  })

  expect not is_allowed("guide", db => {
    db.links.clear()
    db.bookings.put("new", booking_of("guide", "base"))
  })
}

test "a link's places are in the book" {
  expect not is_allowed("guide", db => db.links.append(links_of(each("base>cave", "cave>base"))))
  expect not is_allowed("guide", db => db.places.remove("curtain"))
}

test "no place lies below itself" {
  expect not is_allowed("guide", db => db.links.append(links_of(each("base>pillar", "base>base"))))
}

test "a booking's place is in the book" {
  expect not is_allowed("bo", db => db.bookings.put("new", booking_of("bo", "cave")))

  var unlinked = school()
  unlinked.links.clear()
  expect not is_allowed_from(unlinked, "guide", db => db.places.remove("pillar"))
}

test "nobody books in someone else's name" {
  who = each("ann", "bo", "guide")
  expect is_allowed(who, db => db.bookings.put("new", booking_of("bo", "gully"))) == (who == "bo")
}

test "nobody is booked below anyone else" {
  expect is_allowed("bo", db => db.bookings.put("new", booking_of("bo", "base", 12, 13)))
  expect not is_allowed(
    "bo",
    db => db.bookings.put("new", booking_of("bo", each("pillar", "base"))),
  )
}

test "a link can't put one booked group below another" {
  var before = school()
  before.bookings.insert("bos", booking_of("bo", "gully"))
  expect is_allowed_from(before, "guide", db => db.links.append(links_of("gully>base")))
  expect not is_allowed_from(
    before,
    "guide",
    db => db.links.append(links_of(each("base>gully", "gully>pillar"))),
  )
}

test "a booking can't overlap another in time that has passed" {
  var before = school()
  before.bookings.put("anns", booking_of("ann", "curtain", -3, -1))
  before.bookings.put("bos", booking_of("bo", "base"))
  (id, place_id) = (each("new", "bos"), each("pillar", "curtain", "base"))
  from = each(-2, -1)
  late = booking_of("bo", place_id, from, each(0, 2))
  expect is_allowed_from(before, "bo", db => db.bookings.put(id, late)) == (from == -1)
}

test "an overlap that has passed holds up neither a link nor the group that's still out" {
  var saved = school()
  saved.bookings.put("anns", booking_of("ann", "pillar", -3, 0))
  saved.bookings.put("bos", booking_of("bo", "gully", -2, 2))
  expect is_allowed_from(saved, "guide", db => db.links.append(links_of("base>gully")))

  saved.links.append(links_of("base>gully"))
  changed = booking_of("bo", "gully", -2, each(1, 3))
  expect is_allowed_from(saved, "bo", db => db.bookings.put("bos", changed))
}

test "two groups never share a place, even in rows that were saved before" {
  var before = school()
  until = each(-2, -1)
  before.bookings.put("anns", booking_of("ann", "gully", -3, until))
  before.bookings.put("bos", booking_of("bo", "gully", -2, 2))
  longer = booking_of("bo", "gully", -2, 3)
  expect is_allowed_from(before, "bo", db => db.bookings.put("bos", longer)) == (until == -2)
}

fn canceled(booking: Booking) -> Booking {
  Booking { ..booking, cancellation: Cancellation { by_id: "guide", reason: none } }
}

test "only its instructor changes a booking, though a head guide can call it off" {
  who = each("ann", "bo", "guide")
  moved = each(
    booking_of("ann", "gully"),
    booking_of("ann", "pillar", 9, 13),
    booking_of("ann", "pillar", 10, 12),
  )
  called_off = each(canceled(booking_of("ann", "pillar")), booking_of("ann", "pillar", 9, 10))
  expect is_allowed(who, db => db.bookings.put("anns", moved)) == (who == "ann")
  expect is_allowed(who, db => db.bookings.put("anns", called_off)) == (who != "bo")
}

test "a booking isn't deleted, or changed once it's canceled or over" {
  expect not is_allowed("ann", db => db.bookings.remove("anns"))

  var before = school()
  before.bookings.put(
    "anns",
    each(canceled(booking_of("ann", "pillar")), booking_of("ann", "pillar", -3, 0)),
  )
  expect not is_allowed_from(
    before,
    "ann",
    db => db.bookings.put("anns", booking_of("ann", "pillar")),
  )
}

test "a booking that has begun keeps its place and its start, and isn't canceled" {
  from = each(-2, 0, 1)  // It's now hour 0, so only the last hasn't begun.
  var before = school()
  before.bookings.put("anns", booking_of("ann", "pillar", from, 4))
  (who, changed) = each(
    ("ann", booking_of("ann", "gully", from, 4)),
    ("ann", booking_of("ann", "pillar", from + 1, 4)),
    ("ann", booking_of("ann", "pillar", from - 1, 4)),
    ("ann", canceled(booking_of("ann", "pillar", from, 4))),
    ("guide", canceled(booking_of("ann", "pillar", from, 4))),
  )
  expect is_allowed_from(before, who, db => db.bookings.put("anns", changed)) == (from == 1)
}

test "a booking that has begun can end sooner or later, but not a minute or more ago" {
  begun = booking_of("ann", "pillar", -2, 4)
  var before = school()
  before.bookings.put("anns", begun)
  (from_now, is_fair) = each((5h, true), (1h, true), (0s - 59s, true), (0s - 1m, false))
  span = Span { starts: begun.span.starts, ends: Moment.epoch() + from_now }
  expect is_allowed_from(before, "ann", db => db.bookings.put("anns", Booking { ..begun, span }))
    == is_fair
}

fn with_pillar_closed() -> State {
  var saved = school()
  closure = Closure { reason: "Cracked", by_id: "guide", at: Moment.epoch() }
  saved.places.put("pillar", Place { ..open_place(), closure })
  saved
}

test "only a head guide reopens a place" {
  who = each("ann", "guide")
  expect is_allowed_from(with_pillar_closed(), who, db => db.places.put("pillar", open_place()))
    == (who == "guide")
}

test "nobody books a closed place" {
  before = with_pillar_closed()
  expect not is_allowed_from(
    before,
    "guide",
    db => db.bookings.put("new", booking_of("guide", "pillar", 13, 14)),
  )
  expect not is_allowed_from(
    before,
    "ann",
    db => db.bookings.put("anns", booking_of("ann", "pillar", 9, 13)),
  )
  expect is_allowed_from(
    before,
    "ann",
    db => db.bookings.put("anns", canceled(booking_of("ann", "pillar"))),
  )
}

test "a booking on a closed place gets more time only if it had begun, and only at its end" {
  from = each(-2, 0, 1)  // It was closed at hour 0, so only the last hadn't begun.
  var before = with_pillar_closed()
  before.bookings.put("anns", booking_of("ann", "pillar", from, 4))
  longer = booking_of("ann", "pillar", from, 5)
  expect is_allowed_from(before, "ann", db => db.bookings.put("anns", longer)) == (from <= 0)

  larger = Booking { ..longer, size: 9 }
  expect not is_allowed_from(before, "ann", db => db.bookings.put("anns", larger))
}

// ## Outings

fn stop_at(place_id: Str, from: Int, until: Int) -> Booking {
  Booking { ..booking_of("bo", place_id, from, until), outing_id: "day" }
}

fn outing_of(instructor_id: Str, take stop_ids: List<Text>) -> Outing {
  Outing { instructor_id, stop_ids }
}

// Bo's group walks in, climbs and walks out.
fn with_outing() -> State {
  var saved = school()
  saved.bookings.put("in", stop_at("base", 12, 13))
  saved.bookings.put("climb", stop_at("gully", 13, 15))
  saved.bookings.put("out", stop_at("base", 15, 16))
  saved.outings.put("day", outing_of("bo", ["in", "climb", "out"]))
  saved
}

test "an outing has no gap, no overlap and one group" {
  (climb, is_fair) = each(
    (stop_at("pillar", 13, 15), true),
    (stop_at("gully", 13, 14), false),
    (stop_at("gully", 13, 16), false),
    (stop_at("gully", 14, 15), false),
    (canceled(stop_at("gully", 13, 15)), false),
    (Booking { ..stop_at("gully", 13, 15), size: 5 }, false),
    (Booking { ..stop_at("gully", 13, 15), group: "Others" }, false),
  )
  expect is_allowed_from(with_outing(), "bo", db => db.bookings.put("climb", climb)) == is_fair
}

test "an outing lists just its own stops, and every one that holds ground" {
  before = with_outing()
  extra = Booking { ..stop_at("gully", 16, 17), outing_id: each("day", "nothing") }
  expect not is_allowed_from(before, "bo", db => db.bookings.put("extra", extra))
  expect not is_allowed_from(before, "bo", db => db.outings.put("twin", outing_of("bo", ["out"])))

  shorter = outing_of("bo", ["in", "climb"])
  expect not is_allowed_from(before, "bo", db => db.outings.put("day", shorter))
  expect is_allowed_from(before, "bo", db => {
    db.outings.put("day", shorter)
    db.bookings.put("out", canceled(stop_at("base", 15, 16)))
  })
}

test "only its instructor gives an outing its stops, and it isn't deleted" {
  var before = with_outing()
  for id in ["in", "climb", "out"] {
    _ = before.bookings.update(id, (edit it) => { it = canceled(it) })
  }

  who = each("ann", "bo", "guide")
  expect is_allowed_from(before, who, db => db.outings.put("day", outing_of("bo", ["in"])))
    == (who == "bo")
  expect not is_allowed_from(before, who, db => db.outings.remove("day"))
}

test "a booking never joins or leaves an outing" {
  expect not is_allowed_from(with_outing(), "bo", db => {
    db.outings.put("day", outing_of("bo", ["in", "climb"]))
    db.bookings.put("out", booking_of("bo", "base", 15, 16))
  })

  expect not is_allowed("ann", db => {
    db.outings.put("day", outing_of("ann", ["anns"]))
    db.bookings.put("anns", Booking { ..booking_of("ann", "pillar"), outing_id: "day" })
  })
}
