// What people do in a scene, in whichever school it starts from.
import calls { Edit, Seen }
import server/scenarios { TestClient, checkpoint, move_clock }
import ../share/itineraries { Itinerary, Stop }
import ../share/places { Details, Kind, Name }
import ../share/plans { Booking, GroupName, Plan, Reason }
import ../share/slots { at, date, slot, today }
import ./bookings
import ./closures
import ./links
import ./outings
import ./route_book
import ./schedule
import ./school_time

// Sets the server's clock to this time today, such as "09:30".
pub fn skip_to(time: Str) {
  wanted = school_time.span_of(slot("{time}-23:59")).starts
  move_clock(Duration.from_ms(wanted.ms() - checkpoint().at))
}

// ## The route book

pub fn add_place(
  guide: TestClient,
  name: Name,
  kind: Kind = :route,
  crag: Name = "Raven Creek",
) -> Text {
  guide.send(Server.route_book.add(Details { name, kind, crag }))
}

pub fn link_places(guide: TestClient, upper: Str, lower: Str) {
  guide.send(Server.links.add(upper, lower))
}

pub fn close_place(guide: TestClient, id: Str, reason: Reason) {
  guide.send(Server.closures.close(id, reason))
}

pub fn reopen_place(guide: TestClient, id: Str) {
  guide.send(Server.closures.reopen(Seen.of(guide.send(Server.route_book.one(id)))))
}

// ## Single bookings

pub fn plan(place_id: Str, hours: Str, day: Str = today, group: GroupName = "Intro") -> Plan {
  Plan { place_id, slot: slot(hours, day), group, size: 4 }
}

// Returns the booking's id.
pub fn book(
  instructor: TestClient,
  place_id: Str,
  hours: Str,
  day: Str = today,
  group: GroupName = "Intro",
) -> Text {
  instructor.send(Server.bookings.add(plan(place_id, hours, day, group)))
}

pub fn booking(viewer: TestClient, id: Str) -> Booking {
  viewer.send(Server.schedule.one(id)).booking
}

pub fn change(user: TestClient, id: Str, new_plan: Plan) {
  _ = user.send(Server.bookings.update(id, Edit.of(booking(user, id).plan, new_plan)))
}

pub fn call_off(user: TestClient, id: Str, reason: Reason? = none) {
  user.send(Server.bookings.cancel(id, Seen.of(booking(user, id).plan), reason))
}

pub fn end_early(user: TestClient, id: Str) {
  user.send(Server.bookings.end_now(id, Seen.of(booking(user, id).plan)))
}

// ## Outings

pub fn new_stop(place_id: Str, until: Str) -> Stop {
  Stop { id: "until {until}", place_id, until: at(until) }
}

pub fn itinerary(day: Str, from: Str, take stops: List<Stop>) -> Itinerary {
  Itinerary { day: date(day), from: at(from), stops, group: "Intro", size: 4 }
}

pub fn book_outing(instructor: TestClient, wanted: Itinerary) -> Text {
  copy instructor.send(Server.outings.add(wanted, []))[0]
}

// Such as "Cave 12:00–13:00", or "Cave 12:00–13:00 canceled".
pub fn line_for(stop: Booking) -> Text {
  "{stop.place_name} {stop.plan.slot.hours()}{if stop.phase is :canceled { " canceled" } else { "" }}"
}
