// What an instructor asks for, and how a booking is shown.
import time { Date, TimeOfDay }
import ./slots { Slot }

pub type GroupName = Text
  where not it.is_blank() and it.char_count() <= 60, "Name the group, in up to 60 characters."

pub type GroupSize = Int where 1 <= it <= 99, "Enter a number from 1 to 99."

// Someone who is at the crag at 09:05 can still book from 09:00.
pub const late_start_minutes = 15

pub data Plan { place_id: Text, slot: Slot, group: GroupName, size: GroupSize }

pub type Reason = Text
  where not it.is_blank() and it.char_count() <= 300, "Give a reason, in up to 300 characters."

pub type Phase = upcoming | under_way | over | canceled

// Whether the group is on the ice, or still means to go.
pub fn Phase.is_live(self) -> Bool { self is :upcoming | :under_way }

pub data Cancellation { by_id: Text, by_name: Text, reason: Text? }

pub data Booking {
  key id: Text,
  plan: Plan,
  place_name: Text,
  instructor_id: Text,
  instructor: Text,
  phase: Phase,
  cancellation: Cancellation?,
  ended_by: Text?,        // the name of whoever ended it early, unless that was its instructor
  end_reason: Text?,      // which is only asked for when an outing is ended
  closure_reason: Text?,  // if it's live, and its place is closed
  outing_id: Text?,       // if it's one of an outing's stops
}

pub fn Booking.party(self) -> Text { "{@plan.group} ({@instructor})" }

pub fn Booking.summary(self) -> Text { "{@party()} on {@place_name}, {@plan.slot.label()}" }

pub fn Booking.page(self) -> Href { page_of(@id, @outing_id) }

// A stop leads to its outing's page.
pub fn page_of(booking_id: Str, outing_id: Text?) -> Href {
  if outing_id is some(id) { "/outings/{id}" } else { "/bookings/{booking_id}" }
}

// Leaves out all but the first of each outing's stops.
pub fn one_for_each_group(bookings: [Booking]) -> List<Booking> {
  var seen = Set<Text>()
  bookings.filter(booking => seen.add(booking.outing_id else booking.id))
}

// One day's bookings, without those that were canceled. `today` and `time_now` are the school's.
pub data Day {
  date: Date,
  bookings: List<Booking>,
  week: List<Weekday>,
  today: Date,
  time_now: TimeOfDay,
}

// A page keeps one day until the next has loaded, and it says nothing about a slot on that one.
pub fn Day.covers(self, slot: Slot) -> Bool { @date == slot.day }

pub data Weekday { key date: Date, group_count: Int }
