// How the page works out who stands in the way of a request, as it's typed. This only advises. The
// server decides, in src/ground.stet, and src/ground.tests checks that the two agree.
import time { Date, TimeOfDay }
import ./fall_lines { Link, fall_zone }
import ./plans { Booking }
import ./slots { Slot, at_minute, minute_of }

// Where the other group is, as seen from the place that's wanted.
pub type Relation = same_place | overhead | beneath

pub data Obstacle { booking: Booking, relation: Relation }

// What to write on the place that it's in the way of.
pub fn Obstacle.label(self) -> Text {
  match @relation {
    :same_place => @booking.party()
    :overhead => "Under {@booking.plan.group}"
    :beneath => "Above {@booking.plan.group}"
  }
}

// The bookings that are on a place, above it or below it, whatever their times.
pub fn in_line_with(links: [Link], bookings: [Booking], place_id: Text) -> List<Obstacle> {
  bookings.filter_map(booking => {
    some(Obstacle { booking, relation: try relation_of(links, booking.plan.place_id, place_id) })
  })
}

pub fn in_the_way(
  links: [Link],
  bookings: [Booking],
  place_id: Text,
  slot: Slot,
) -> List<Obstacle> {
  in_line_with(links, bookings.filter(booking => booking.plan.slot.overlaps(slot)), place_id)
}

pub fn relation_of(links: [Link], other: Text, own: Text) -> Relation? {
  if other == own { return :same_place }
  if fall_zone(links, other).has(own) { return :overhead }
  if fall_zone(links, own).has(other) { :beneath } else { none }
}

// What's left of the working day, stretched to include the slot that was wanted.
pub fn hours_to_offer(wanted: Slot, today: Date, time_now: TimeOfDay) -> Slot {
  opens = min(at_minute(7 * 60), wanted.from)
  from = if wanted.day == today { max(opens, time_now) } else { opens }
  Slot { day: wanted.day, from, until: max(at_minute(18 * 60), wanted.until) }
}

const shortest_useful_minutes = 30

// For each useful gap that `taken` leaves in `day`, the slot in that gap which is most like
// `wanted`.
pub fn alternatives(wanted: Slot, taken: [Slot], day: Slot) -> List<Slot> {
  gaps(taken, day)
    .filter(((from, until)) => until - from >= shortest_useful_minutes)
    .map(((from, until)) => {
      length = min(wanted.minutes(), until - from)
      start = minute_of(wanted.from).clamp(from, until - length)
      Slot { day: wanted.day, from: at_minute(start), until: at_minute(start + length) }
    })
}

// Each gap's first minute and its end. Some may be empty.
fn gaps(taken: [Slot], day: Slot) -> List<(Int, Int)> {
  var found = List<(Int, Int)>(), free_from = minute_of(day.from)
  for slot in taken.sorted_by(it => it.from) {
    found.push((free_from, min(minute_of(slot.from), minute_of(day.until))))
    free_from = max(free_from, minute_of(slot.until))
  }

  found.push((free_from, minute_of(day.until)))
  found
}
