// What an instructor asks for in an outing, and how one is shown.
import time { Date, TimeOfDay }
import ./plans { Booking, GroupName, GroupSize, Phase }
import ./slots { Slot, at_minute, minute_of }

pub const max_stops = 8
pub const max_days = 7

// A stop that's been saved has its booking's id. Any other id asks for a new stop.
pub data Stop { key id: Text, place_id: Text, until: TimeOfDay }

pub type Stops = List<Stop> where 1 <= it.size <= max_stops, "An outing has one to eight stops."

pub data Itinerary { day: Date, from: TimeOfDay, stops: Stops, group: GroupName, size: GroupSize }

pub fn Itinerary.slot(self) -> Slot {
  Slot { day: @day, from: @from, until: @stops[@stops.size - 1].until }
}

pub fn Itinerary.slot_of_stop(self, i: Int) -> Slot {
  Slot { day: @day, from: if i == 0 { @from } else { @stops[i - 1].until }, until: @stops[i].until }
}

// Each stop keeps its length, so they have to fit in the rest of the day.
pub fn Itinerary.starting_at(self, from: TimeOfDay) -> Itinerary {
  shift = minute_of(from) - minute_of(@from)
  stops = @stops.map(stop => Stop { ..stop, until: at_minute(minute_of(stop.until) + shift) })
  Itinerary { ..self, from, stops }
}

pub type Delay = Int where 1 <= it <= 180, "Enter from 1 to 180 minutes."

pub data Outing {
  key id: Text,
  itinerary: Itinerary,  // If it was ended early, this stops there.
  instructor_id: Text,
  instructor: Text,
  phase: Phase,
  stops: List<Booking>,  // in order, with any that were canceled by calling it off
}

pub fn Outing.present_stop(self) -> Booking? { @stops.first_where(it => it.phase is :under_way) }

// The stop that follows this one, unless that was canceled.
pub fn Outing.stop_after(self, stop_id: Str) -> Booking? {
  next = try @stops.get((try @stops.find_where(it => it.id == stop_id)) + 1)
  if next.phase is :canceled { none } else { next }
}

pub data Move { from: Booking, to: Booking }

pub fn Outing.next_move(self) -> Move? {
  from = try @present_stop()
  Move { to: try @stop_after(from.id), from }
}

// The stop whose status is the outing's: one on a closed place, or else the first that isn't over.
pub fn Outing.telling_stop(self) -> Booking {
  @stops.first_where(it => it.closure_reason is not none)
    else @stops.first_where(it => it.phase.is_live())
    else @stops[0]
}
