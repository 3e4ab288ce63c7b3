// Booking, changing and calling off an outing.
import calls
import time { Date }
import server/backend { Tx }
import ../share/itineraries { Itinerary, max_days }
import ./state { Booking, State }
import ./stops

// Books the outing on its own day and on each of the others. Returns the new outings' ids.
export mutation add(
  edit db: State,
  edit tx: Tx,
  itinerary: Itinerary,
  other_days: List<Date>,
) -> List<Text> {
  var ids = List<Text>()
  for day in days_asked_for(itinerary, other_days) {
    id = tx.new_id()
    save(edit db, edit tx, id, Itinerary { ..itinerary, day })
    ids.push(id)
  }

  ids
}

pub fn days_asked_for(itinerary: Itinerary, other_days: [Date]) -> List<Date> {
  days = [itinerary.day] + other_days
  if days.size > max_days { fail calls.invalid("Book up to seven days at a time.") }
  if Set.of(days).size < days.size { fail calls.invalid("Each day can only be listed once.") }
  days
}

fn save(edit db: State, edit tx: Tx, id: Text, itinerary: Itinerary) {
  var wanted = Map<Text, Booking>()
  for i in 0..itinerary.stops.size {
    wanted[tx.new_id()] = stops.asked_for(itinerary, i, id, tx.user_id)
  }

  stops.save(edit db, tx, id, wanted)
}
