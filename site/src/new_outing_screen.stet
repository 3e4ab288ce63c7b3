// The form that books an outing, on one day or several.
import editing { Draft }
import icons { Icon }
import router
import time { Date }
import widgets/toasts
import ../../share/itineraries { Itinerary, Stop, max_days }
import ../../share/slots { at_minute }
import ../../src/outings
import ../../src/route_book
import ../../src/schedule
import ./layout { Field, Shell }
import ./outing_form { StopFields }
import ./plan_fields { GroupFields }

data OtherDay { key id: Int, date: Date }
data Request { itinerary: Itinerary, other_days: List<OtherDay> }

view NewOutingScreen(date: Date? = none) at "/outings/new" in Shell {
  live book = await Server.route_book.contents()
  live day = await Server.schedule.day(date)
  var draft = Draft<Request>.blank().preset((edit new) => {
    new.itinerary.day.set(@day.date)
    new.itinerary.from.set(at_minute(9 * 60))
    new.itinerary.stops.push(Draft.of(Stop { id: "new", place_id: "", until: at_minute(10 * 60) }))
  })

  live other_days = @draft.other_days.filter_map(it => it.date.value())

  fn add_day() {
    latest = @other_days.last() else @draft.itinerary.day.value() else @day.date
    @draft.other_days.push(Draft.of(OtherDay {
      id: Random.below(1 << 50),
      date: latest.plus_days(1) else latest,
    }))
  }

  fn reserve(request: Request) {
    ids = await Server.outings.add(request.itinerary, request.other_days.map(it => it.date))
    toasts.show("Reserved {ids.size.with_noun("outing", "outings")}.", kind: :success)
    router.push(if ids.size == 1 { "/outings/{ids[0]}" } else { "/bookings" })
  }

  <title>"Book an outing"</title>
  <main class="flow narrow">
    <hgroup>
      <h1>"Book an outing"</h1>
      <p>"One group's day, from walk in to walk out. Every stop is reserved, or none is."</p>
    </hgroup>
    <form edits={edit @draft} key="new" on.submit={await reserve(form)}>
      <GroupFields group={edit @draft.itinerary.group} size={edit @draft.itinerary.size}/>
      <div class="field-row">
        <Field label="Day" type="date" value={edit @draft.itinerary.day} required/>
        <Field label="Start" type="time" value={edit @draft.itinerary.from} required/>
      </div>
      for i, other in @draft.other_days {
        <div class="other-day">
          <Field label="Day {i + 2}" type="date" value={edit @draft.other_days[i].date} required/>
          <button
            type="button"
            class="ghost icon"
            aria-label="Remove day {i + 2}"
            on.click={_ = @draft.other_days.remove(i)}
          >
            <Icon name={icons.x}/>
          </button>
        </div>
      }
      <div>
        <button
          type="button"
          disabled={@draft.other_days.size + 1 >= max_days}
          on.click={add_day()}
        >
          <Icon name={icons.calendar_plus}/>"Repeat on another day"
        </button>
      </div>

      // Any group can have a place that's free, so this doesn't wait for a name or a size.
      <StopFields
        book={@book}
        draft={edit @draft.itinerary}
        group="Any"
        size={1}
        other_days={@other_days}
      />
      <button class="primary">"Reserve every stop"</button>
    </form>
  </main>
}
