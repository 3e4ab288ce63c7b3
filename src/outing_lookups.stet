// Reading an outing from the bookings that are its stops.
part of state

pub fn State.stop(self, id: Str) -> Booking {
  @bookings.get(id) else panic("an outing's stops are saved")
}

pub fn State.held_stop_ids(self, outing_id: Text) -> List<Text> {
  claim every id: Text { result.has(id) == @is_held_stop(outing_id, id) }
  claim every id in result {
    @bookings.row(id)?.instructor_id == @outings.row(outing_id)?.instructor_id
  }

  outing = @outings.get(outing_id) else return []
  if outing.stop_ids.any(id => @stop(id).instructor_id != outing.instructor_id) {
    panic("an outing's stops are its instructor's")
  }

  outing.stop_ids.filter(id => @stop(id).holds_ground())
}

pub spec fn State.is_held_stop(self, outing_id: Text, id: Text) -> Bool {
  @outings.row(outing_id) is some(outing)
    and outing.stop_ids.has(id)
    and @bookings.row(id) is some(stop)
    and stop.cancellation is none
}

// The stops that the outing still has, or had when it was canceled.
pub fn State.planned_stop_ids(self, outing: Outing) -> List<Text> {
  held = outing.stop_ids.filter(id => @stop(id).holds_ground())
  if held.is_empty() { outing.stop_ids } else { held }
}

// The outing's last stop, stretched back to its start. This has the outing's times and its phase.
pub fn State.as_one_booking(self, outing: Outing) -> Booking {
  ids = @planned_stop_ids(outing)
  last = @stop(ids[ids.size - 1])
  Booking { ..last, span: Span { starts: @stop(ids[0]).span.starts, ends: last.span.ends } }
}

// When the booking starts and was meant to end, or for a stop, when its outing does.
pub fn State.time_planned(self, saved: Booking) -> (Moment, Moment) {
  outing_id = saved.outing_id else return (saved.span.starts, saved.planned_end())
  ids = (@outings.get(outing_id) else panic("an outing is never deleted")).stop_ids
  (@stop(ids[0]).span.starts, @stop(ids[ids.size - 1]).planned_end())
}

pub fn State.itinerary(self, outing: Outing) -> Itinerary {
  Plan { slot, group, size, .. } = @as_one_booking(outing).plan()
  stops = @planned_stop_ids(outing).map(id => {
    plan = @stop(id).plan()
    Stop { id, place_id: plan.place_id, until: plan.slot.until }
  })

  Itinerary { day: slot.day, from: slot.from, stops, group, size }
}
