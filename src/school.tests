// The school that most scenes start from. Ice falls down these lines:
//
//   Pillar
//     |
//   Curtain   Gully      Slab (at another crag)
//       \     /
//        Base
import calls { Edit, Seen }
import server/scenarios { TestClient, checkpoint, move_clock }
import ../share/places { Details, Kind, Name, Place }
import ../share/plans { Booking, GroupName, Plan, Reason }
import ../share/slots { slot, today }
import ./bookings
import ./closures
import ./links
import ./route_book
import ./schedule
import ./school_time
import ./users { head_guide, joined }

pub data School {
  guide: TestClient,
  ann: TestClient,
  bo: TestClient,
  pillar: Text,
  curtain: Text,
  gully: Text,
  base: Text,
  slab: Text,
}

pub fn open_school() -> School {
  guide = head_guide()
  school = School {
    ann: joined("Ann"),
    bo: joined("Bo"),
    pillar: add_place(guide, "Pillar"),
    curtain: add_place(guide, "Curtain"),
    gully: add_place(guide, "Gully"),
    base: add_place(guide, "Base", kind: :waiting_area),
    slab: add_place(guide, "Slab", crag: "Goat Canyon"),
    guide,
  }

  school.link(school.pillar, school.curtain)
  school.link(school.curtain, school.base)
  school.link(school.gully, school.base)
  school
}

pub fn add_place(
  guide: TestClient,
  name: Name,
  kind: Kind = :route,
  crag: Name = "Raven Creek",
) -> Text {
  guide.send(Server.route_book.add(Details { name, kind, crag }))
}

pub fn School.link(self, upper: Str, lower: Str) { @guide.send(Server.links.add(upper, lower)) }

pub fn School.place(self, id: Str) -> Place {
  @ann.send(Server.route_book.contents()).place(id) else panic("not in the book")
}

pub fn School.close(self, id: Str, reason: Reason) {
  @guide.send(Server.closures.close(id, reason))
}

pub fn School.reopen(self, id: Str) { @guide.send(Server.closures.reopen(Seen.of(@place(id)))) }

// Sets the server's clock to this time today, such as "09:30".
pub fn skip_to(time: Str) {
  wanted = school_time.span_of(slot("{time}-23:59")).starts
  move_clock(Duration.from_ms(wanted.ms() - checkpoint().at))
}

pub fn plan(place_id: Str, hours: Str, day: Str = today, group: GroupName = "Intro") -> Plan {
  Plan { place_id, slot: slot(hours, day), group, size: 4 }
}

// Returns the booking's id.
pub fn book(
  instructor: TestClient,
  place_id: Str,
  hours: Str,
  day: Str = today,
  group: GroupName = "Intro",
) -> Text {
  instructor.send(Server.bookings.add(plan(place_id, hours, day, group)))
}

pub fn booking(viewer: TestClient, id: Str) -> Booking {
  viewer.send(Server.schedule.one(id)).booking
}

pub fn change(user: TestClient, id: Str, new_plan: Plan) {
  _ = user.send(Server.bookings.update(id, Edit.of(booking(user, id).plan, new_plan)))
}

pub fn call_off(user: TestClient, id: Str, reason: Reason? = none) {
  user.send(Server.bookings.cancel(id, Seen.of(booking(user, id).plan), reason))
}

pub fn end_early(user: TestClient, id: Str) {
  user.send(Server.bookings.end_now(id, Seen.of(booking(user, id).plan)))
}
