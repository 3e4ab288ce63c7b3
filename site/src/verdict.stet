// Says whether a place is free during a slot, and if it isn't, who is in the way and when to try.
import icons { Icon }
import ../../share/fall_lines { way_down }
import ../../share/obstacles { Obstacle }
import ../../share/places { Book, Place }
import ../../share/plans { Day, late_start_minutes }
import ../../share/slots { Slot, clock, minute_of }

pub type Verdict = clear | loading | refused(Text) | blocked(List<Obstacle>)

// `despite_closure` is for a change that's allowed even on a closed place.
pub fn judge(
  book: Book,
  day: Day,
  place: Place,
  slot: Slot,
  has_begun: Bool = false,
  despite_closure: Bool = false,
) -> Verdict {
  if not despite_closure and place.closure is some(closure) {
    return :refused("{place.details.name} is closed: {closure.reason}")
  }

  if slot.minutes() <= 0 { return :refused("The end has to be later than the start.") }
  if (slot.day, slot.until) <= (day.today, day.time_now) {
    return :refused("That time has already passed.")
  }

  if not day.covers(slot) { return :loading }

  // As on the server, a group that has begun only needs the rest of its time to be clear.
  needed = if has_begun { Slot { ..slot, from: max(slot.from, day.time_now) } } else { slot }
  found = obstacles.in_the_way(book.links, day.bookings, place.id, needed)
  if not found.is_empty() { return :blocked(found) }

  is_late =
    slot.day == day.today and minute_of(slot.from) + late_start_minutes <= minute_of(day.time_now)
  if is_late and not has_begun {
    :refused("That start has already passed. Pick a later one.")
  } else {
    :clear
  }
}

pub view VerdictNotice(book: Book, place: Place, verdict: Verdict) {
  <div class="verdict" role="status">
    match verdict {
      :clear => <p class="alert success">
        <Icon name={icons.circle_check}/>"No other group of ours is on it, above it or below it."
      </p>
      :loading => <p class="alert">"Loading that day's bookings…"</p>
      :refused(reason) => <p class="alert danger"><Icon name={icons.ban}/>{reason}</p>
      :blocked(found) => {
        <p class="alert danger">
          <Icon name={icons.triangle_alert}/>
          "{found.size.with_noun("booking is", "bookings are")} in the way."
        </p>
        <ul class="list">
          for obstacle in found key obstacle.booking.id {
            booking = obstacle.booking
            <li>
              <div>
                <a href={booking.page()}>"{booking.party()}, {booking.plan.slot.hours()}"</a>
                <small>{explain(book, place, obstacle)}</small>
              </div>
            </li>
          }
        </ul>
      }
    }
  </div>
}

fn explain(book: Book, place: Place, obstacle: Obstacle) -> Text {
  theirs = obstacle.booking.plan.place_id
  match obstacle.relation {
    :same_place => "They have {place.details.name} then."
    :overhead => "Their ice would reach you: {fall_line(book, theirs, place.id)}"
    :beneath => "Your ice would reach them: {fall_line(book, place.id, theirs)}"
  }
}

fn fall_line(book: Book, top: Text, bottom: Text) -> Text {
  way = way_down(book.links, top, bottom) else panic("an obstacle is in the fall line")
  book.names(way).join(" → ")
}

pub view Alternatives(book: Book, day: Day, place: Place, wanted: Slot, on.pick: Slot) {
  live taken =
    obstacles.in_line_with(book.links, day.bookings, place.id).map(it => it.booking.plan.slot)
  live searched =
    obstacles.hours_to_offer(Slot { ..wanted, day: day.date }, day.today, day.time_now)
  live offered = obstacles.alternatives(wanted, @taken, @searched)

  <div class="row alternatives">
    <span class="muted">
      if @offered.is_empty() {
        "It has no free half hour from {clock(@searched.from)} to {clock(@searched.until)}."
      } else {
        "Free instead"
      }
    </span>
    for slot in @offered key slot.from {
      <button type="button" class="small" on.click={on.pick(slot)}>{slot.hours()}</button>
    }
  </div>
}
