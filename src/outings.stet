// Booking, changing and calling off an outing.
import calls { Edit }
import time { Date }
import server/backend { Tx }
import ../share/itineraries { Itinerary, max_days }
import ./access
import ./state { Booking, Outing, State }
import ./stops

// Books the outing on its own day and on each of the others. Returns the new outings' ids.
export mutation add(
  edit db: State,
  edit tx: Tx,
  itinerary: Itinerary,
  other_days: List<Date>,
) -> List<Text> {
  var ids = List<Text>()
  for day in days_asked_for(itinerary, other_days) {
    id = tx.new_id()
    save(edit db, edit tx, id, Itinerary { ..itinerary, day })
    ids.push(id)
  }

  ids
}

pub fn days_asked_for(itinerary: Itinerary, other_days: [Date]) -> List<Date> {
  days = [itinerary.day] + other_days
  if days.size > max_days { fail calls.invalid("Book up to seven days at a time.") }
  if Set.of(days).size < days.size { fail calls.invalid("Each day can only be listed once.") }
  days
}

export mutation update(
  edit db: State,
  edit tx: Tx,
  id: Text,
  change: Edit<Itinerary>,
) -> Itinerary {
  saved = access.outing_to(db, tx, id, :change)
  check_is_live(db, saved, tx.now)
  wanted = change.over(db.itinerary(saved))
  check_keeps_what_has_begun(db, saved, wanted, tx.now)
  save(edit db, edit tx, id, wanted)
  db.itinerary(access.outing(db, id))
}

pub fn check_is_live(db: State, saved: Outing, now: Moment) {
  match db.as_one_booking(saved).phase(now) {
    :canceled => fail calls.invalid("That outing has been canceled.")
    :over => fail calls.invalid("That outing is already over.")
    :upcoming | :under_way => {}
  }
}

pub fn check_keeps_what_has_begun(db: State, saved: Outing, wanted: Itinerary, now: Moment) {
  if db.as_one_booking(saved).phase(now) is :upcoming { return }
  earlier = db.itinerary(saved)
  if wanted != (Itinerary { ..earlier, stops: wanted.stops }) {
    fail calls.invalid("That outing has begun, so its day, start, name and size can't be changed.")
  }

  begun = earlier.stops.filter(stop => db.stop(stop.id).span.starts <= now).map(stop => stop.id)
  if wanted.stops.size < begun.size or wanted.stops[..begun.size].map(stop => stop.id) != begun {
    fail calls.invalid("A stop that has begun can't be dropped or put later.")
  }
}

fn save(edit db: State, edit tx: Tx, id: Text, itinerary: Itinerary) {
  var wanted = Map<Text, Booking>()
  for i, stop in itinerary.stops {
    stop_id = if db.bookings.has(stop.id) { stop.id } else { tx.new_id() }
    if wanted.has(stop_id) { fail calls.invalid("Each stop can only be listed once.") }
    wanted[stop_id] = stops.asked_for(itinerary, i, id, tx.user_id)
  }

  stops.save(edit db, tx, id, wanted)
}
