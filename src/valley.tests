// The school that scenes about outings start from, and what Ann does with hers.
// Ice falls down these lines:
//
//   Pillar   Gully      Cave
//        \   /
//        Trail
import calls { Edit, Seen }
import server/scenarios { TestClient }
import ../share/itineraries { Delay, Itinerary, Outing }
import ../share/plans { Reason }
import ../share/slots { date, today }
import ./outings
import ./schedule
import ./steps { add_place, book_outing, itinerary, line_for, link_places, new_stop }
import ./users { head_guide, joined }

pub data Valley {
  guide: TestClient,
  ann: TestClient,
  bo: TestClient,
  pillar: Text,
  gully: Text,
  trail: Text,
  cave: Text,
}

pub fn open_valley() -> Valley {
  guide = head_guide()
  valley = Valley {
    ann: joined("Ann"),
    bo: joined("Bo"),
    pillar: add_place(guide, "Pillar"),
    gully: add_place(guide, "Gully"),
    trail: add_place(guide, "Trail", kind: :path),
    cave: add_place(guide, "Cave", kind: :waiting_area),
    guide,
  }

  link_places(valley.guide, valley.pillar, valley.trail)
  link_places(valley.guide, valley.gully, valley.trail)
  valley
}

pub fn Valley.usual(self, day: Str = today) -> Itinerary {
  itinerary(day, "08:30", [
    new_stop(@trail, "09:00"),
    new_stop(@pillar, "12:00"),
    new_stop(@cave, "13:00"),
    new_stop(@trail, "13:30"),
  ])
}

// Ann books her usual outing. This returns its id.
pub fn Valley.book_usual(self, day: Str = today) -> Text { book_outing(@ann, @usual(day)) }

pub fn Valley.outing(self, id: Str) -> Outing { @bo.send(Server.schedule.outing(id)).outing }

// Ann saves what `make_edit` makes of the outing.
pub fn Valley.change(self, id: Str, make_edit: fn(edit Itinerary)) {
  saved = @outing(id).itinerary
  var wanted = copy saved
  make_edit(edit wanted)
  _ = @ann.send(Server.outings.update(id, Edit.of(saved, wanted)))
}

// Ann says that she's running late on this stop, where 0 is the first.
pub fn Valley.run_late(self, id: Str, stop: Int, minutes: Delay) {
  @ann.send(Server.outings.run_late(id, @outing(id).stops[stop].id, minutes))
}

// Ann moves on from this stop, where 0 is the first, to the place that follows it.
pub fn Valley.move_on(self, id: Str, stop: Int) {
  stops = @outing(id).stops
  @ann.send(Server.outings.move_on(id, stops[stop].id, stops.get(stop + 1)?.plan.place_id else ""))
}

pub fn Valley.cancel(self, user: TestClient, id: Str, reason: Reason? = none) {
  user.send(Server.outings.cancel(id, Seen.of(@outing(id).itinerary), reason))
}

// This names the present stop, or the first if there's none.
pub fn Valley.end(self, user: TestClient, id: Str, reason: Reason? = none) {
  shown = @outing(id)
  stop = shown.present_stop() else shown.stops[0]
  user.send(Server.outings.end_now(id, stop.id, Seen.of(shown.itinerary), reason))
}

pub fn Valley.stops(self, id: Str) -> List<Text> { @outing(id).stops.map(line_for) }

// Everything that holds ground that day.
pub fn Valley.booked_on(self, day: Str) -> List<Text> {
  @bo.send(Server.schedule.day(date(day))).bookings.map(line_for)
}

pub const usual_stops: List<Text> = [
  "Trail 08:30–09:00", "Pillar 09:00–12:00", "Cave 12:00–13:00", "Trail 13:00–13:30",
]
