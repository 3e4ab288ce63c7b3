// Tells the form which of an outing's stops can't be had, and at what starts they all could.
import time { Date, TimeOfDay }
import server/backend { Now, User }
import ../share/itineraries { Itinerary, Stop }
import ../share/obstacles
import ../share/plans { Booking }
import ../share/slots { Slot, at_minute, last_minute, minute_of }
import ./access
import ./booking_checks
import ./outings
import ./schedule
import ./school_time
import ./state { State }
import ./stops

// A stop on one day, where 0 is the first. It has a reason, bookings in its way, or both.
pub data Problem { stop: Int, place_id: Text, slot: Slot, reason: Text?, in_the_way: List<Booking> }

pub type Preview =
  | clear
  | refused(Text)  // as a whole
  | blocked(problems: List<Problem>, other_starts: List<TimeOfDay>)

// `id` is the outing's, if it's being changed.
export query check(
  user: User,
  db: State,
  now: Now,
  id: Text?,
  itinerary: Itinerary,
  other_days: List<Date>,
) -> Preview {
  if id is some(own_id) { access.check_may_change_outing(db, user, own_id) }
  request = Request { outing_id: id, instructor_id: user.id, itinerary, other_days }
  preview(db, request, now)
}

// `outing_id` is none for a new outing.
data Request { outing_id: Text?, instructor_id: Text, itinerary: Itinerary, other_days: List<Date> }

fn preview(db: State, request: Request, now: Moment) -> Preview {
  days = days_if_allowed(db, request, now) catch refusal { return :refused(refusal.message) }
  problems = days.flat_map(
    day => stop_numbers(request).filter_map(i => problem_with(db, request, day, i, now))
  )
  if problems.is_empty() { return :clear }
  :blocked(problems, other_starts(db, request, days, now))
}

fn days_if_allowed(db: State, request: Request, now: Moment) -> List<Date> {
  if request.outing_id is some(id) {
    saved = access.outing(db, id)
    outings.check_is_live(db, saved, now)
    outings.check_keeps_what_has_begun(db, saved, request.itinerary, now)
  }

  outings.days_asked_for(request.itinerary, request.other_days)
}

fn stop_numbers(request: Request) -> List<Int> {
  List.filled_by(request.itinerary.stops.size, i => i)
}

fn problem_with(db: State, request: Request, day: Date, i: Int, now: Moment) -> Problem? {
  itinerary = Itinerary { ..request.itinerary, day }
  Stop { id, place_id, .. } = itinerary.stops[i]
  var problem = Problem {
    stop: i,
    place_id,
    slot: itinerary.slot_of_stop(i),
    reason: none,
    in_the_way: [],
  }

  wanted = stops.asked_for(itinerary, i, request.outing_id, request.instructor_id) catch refusal {
    return Problem { ..problem, reason: refusal.message }
  }

  saved = db.bookings.get(id)
  stops.check_is_allowed(db, saved, wanted, now) catch refusal { problem.reason = refusal.message }

  // A save would replace the outing's old stops, so none of them is in its way.
  others = booking_checks.in_the_way(db, none, saved, wanted, now)
    .filter(it => not access.booking(db, it).is_stop_of(request.outing_id))
  problem.in_the_way = schedule.listed(db, others, now)
  if problem.reason is none and problem.in_the_way.is_empty() { none } else { problem }
}

const step_minutes = 15

// The nearest earlier start and the nearest later one at which the whole request would be accepted.
fn other_starts(db: State, request: Request, days: [Date], now: Moment) -> List<TimeOfDay> {
  itinerary = request.itinerary
  if stop_numbers(request).any(i => itinerary.slot_of_stop(i).minutes() <= 0) { return [] }

  clock = school_time.local(school_time.start_of_minute(now))
  searched = days.map(
    day => obstacles.hours_to_offer(Slot { ..itinerary.slot(), day }, clock.date, clock.time)
  )
  (asked, length) = (minute_of(itinerary.from), itinerary.slot().minutes())
  starts = List
    .filled_by(last_minute / step_minutes + 1, i => asked % step_minutes + i * step_minutes)
    .filter(
      start => searched.all(it => minute_of(it.from) <= start <= minute_of(it.until) - length)
    )
    .map(at_minute)

  earlier = starts.filter(it => minute_of(it) < asked).reversed()
  later = starts.filter(it => minute_of(it) > asked)
  [earlier, later].filter_map(side => side.first_where(start => {
    is_clear(db, Request { ..copy request, itinerary: itinerary.starting_at(start) }, now)
  }))
}

fn is_clear(db: State, request: Request, now: Moment) -> Bool {
  days = days_if_allowed(db, request, now) catch _ { return false }
  days.all(day => stop_numbers(request).all(i => problem_with(db, request, day, i, now) is none))
}
