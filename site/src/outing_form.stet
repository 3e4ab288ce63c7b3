// The parts of a form that books or changes an outing.
import editing { Draft }
import icons { Icon }
import time { Date, TimeOfDay }
import ../../share/itineraries { Itinerary, Outing, Stop, max_stops }
import ../../share/places { Book }
import ../../share/plans { GroupName, GroupSize }
import ../../share/slots { at_minute, clock, last_minute, minute_of }
import ../../src/outing_preview { Problem }
import ./layout { Field }
import ./plan_fields { PlaceOptions }

// The stops, and then whether they can all be had. `group` and `size` are what to check them with,
// and `saved` is the outing that's being changed.
pub view StopFields(
  book: Book,
  edit draft: Draft<Itinerary>,
  group: GroupName,
  size: GroupSize,
  other_days: List<Date> = [],
  saved: Outing? = none,
) {
  live typed = typed_so_far(@draft, group, size)

  fn start_of(i: Int) -> TimeOfDay? {
    if i == 0 { @draft.from.value() } else { @draft.stops[i - 1].until.value() }
  }

  // A stop that's put before another takes half of its time, and one at the end gets an hour.
  fn add_stop(i: Int) {
    start = minute_of(start_of(i) else at_minute(9 * 60))
    next_end = if i < @draft.stops.size { @draft.stops[i].until.value() } else { none }
    end = if next_end is some(it) {
      (start + minute_of(it)) / 2
    } else {
      min(start + 60, last_minute)
    }

    @draft.stops.insert(i, Draft.of(Stop {
      id: "new-{Random.below(1 << 50)}",
      place_id: "",
      until: at_minute(end),
    }))
  }

  <ol class="stop-fields">
    for i, stop in @draft.stops {
      name = "stop {i + 1}"
      phase = (saved?.stops else []).first_where(it => it.id == stop.id.text())?.phase
      has_begun = phase == :under_way or phase == :over
      <li>
        <div class="row">
          <strong>"Stop {i + 1}"</strong>
          if start_of(i) is some(start) { <span class="muted">"from {clock(start)}"</span> }
          <button
            type="button"
            class="ghost icon end"
            aria-label="Add a stop before {name}"
            data-tip="Add a stop before this one"
            disabled={has_begun or @draft.stops.size >= max_stops}
            on.click={add_stop(i)}
          >
            <Icon name={icons.between_horizontal_start}/>
          </button>
          <button
            type="button"
            class="ghost icon"
            aria-label="Drop {name}"
            data-tip="Drop this stop"
            disabled={has_begun or @draft.stops.size == 1}
            on.click={_ = @draft.stops.remove(i)}
          >
            <Icon name={icons.x}/>
          </button>
        </div>
        <div class="place-and-end">
          <div>
            <label>
              "Where"
              <select
                aria-label="Where is {name}"
                value={edit @draft.stops[i].place_id}
                disabled={has_begun}
                required
              >
                <option value="">"Choose a place…"</option>
                <PlaceOptions book={book}/>
              </select>
            </label>
          </div>
          <Field
            label="Until"
            aria-label="Until, for {name}"
            type="time"
            value={edit @draft.stops[i].until}
            disabled={phase == :over}
            required
          />
        </div>
      </li>
    }
  </ol>
  <div>
    <button
      type="button"
      disabled={@draft.stops.size >= max_stops}
      on.click={add_stop(@draft.stops.size)}
    >
      <Icon name={icons.plus}/>"Add a stop"
    </button>
  </div>
  <div class="verdict" role="status">
    if @typed is some(itinerary) {
      <StopsPreview
        book={book}
        saved={saved}
        itinerary={itinerary}
        other_days={other_days}
        on.pick={
          @draft.from.set(value)
          for i, stop in itinerary.starting_at(value).stops {
            @draft.stops[i].until.set(stop.until)
          }
        }
      />
    } else {
      <p class="alert">"Fill in the day and every time to see what's free."</p>
    }
  </div>
}

// A stop whose place hasn't been chosen has an empty one, so that the others can be checked.
fn typed_so_far(draft: Draft<Itinerary>, group: GroupName, size: GroupSize) -> Itinerary? {
  var stops = List<Stop>()
  for stop in draft.stops {
    stops.push(Stop {
      id: stop.id.text(),
      place_id: stop.place_id.text(),
      until: try stop.until.value(),
    })
  }

  Itinerary {
    day: try draft.day.value(),
    from: try draft.from.value(),
    stops: try itineraries.Stops.of(stops),
    group,
    size,
  }
}

// What the server says of the stops as they've been typed.
view StopsPreview(
  book: Book,
  saved: Outing?,
  itinerary: Itinerary,
  other_days: List<Date>,
  on.pick: TimeOfDay,
) {
  live preview = Server.outing_preview.check(saved?.id, itinerary, other_days)

  match @preview {
    none => <p class="alert">"Checking every stop…"</p>
    some(:clear) => <p class="alert success">
      <Icon name={icons.circle_check}/>"Every stop can be had."
    </p>
    some(:refused(reason)) => <p class="alert danger"><Icon name={icons.ban}/>{reason}</p>
    some(:blocked(found, starts)) => {
      problems = found.filter(it => not it.place_id.is_empty())
      if not problems.is_empty() {
        <p class="alert danger">
          <Icon name={icons.triangle_alert}/>
          "{problems.size.with_noun("stop", "stops")} can't be had."
        </p>
        <ul class="list problems">
          for problem in problems key (problem.slot.day, problem.stop) {
            <ProblemRow book={book} problem={problem}/>
          }
        </ul>
      }
      if problems.size < found.size {
        <p class="alert">"Choose a place for every stop."</p>
      } else if saved?.phase != :under_way {
        <div class="row alternatives">
          <span class="muted">
            if starts.is_empty() { "No other start would do." } else { "Start instead at" }
          </span>
          for start in starts key start {
            <button type="button" on.click={on.pick(start)}>{clock(start)}</button>
          }
        </div>
      }
    }
  }
}

view ProblemRow(book: Book, problem: Problem) {
  <li>
    <div>
      <strong>
        "Stop {problem.stop + 1}, {book.place(problem.place_id)?.details.name else "removed"}"
      </strong>
      " · {problem.slot.label()}"
      if problem.reason is some(reason) { <small>{reason}</small> }
      for booking in problem.in_the_way {
        <small>
          "In the way: "
          // In this tab, it would take the place of all that's been entered.
          <a target="_blank" href={booking.page()}>
            "{booking.party()} on {booking.place_name}, {booking.plan.slot.hours()}"
          </a>
        </small>
      }
    </div>
  </li>
}
