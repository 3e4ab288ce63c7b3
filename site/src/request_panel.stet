// The form beside the board's wall, which reserves the place that's chosen.
import icons { Icon }
import router
import widgets/toasts
import ../../share/places { Book, Place }
import ../../share/plans { Day, GroupName, GroupSize, Plan }
import ../../share/slots { Slot }
import ../../src/bookings
import ./plan_fields { NamedGroupFields }
import ./verdict { Alternatives, VerdictNotice, judge }

pub view RequestPanel(book: Book, day: Day, place: Place, slot: Slot, on.pick: Slot, on.close) {
  live outcome = judge(book, day, place, slot)
  live below = book.names_below(place.id)

  fn reserve(group: GroupName, size: GroupSize) {
    id = await Server.bookings.add(Plan { place_id: place.id, slot, group, size })
    toasts.show("Reserved.", kind: :success)
    router.push("/bookings/{id}")
  }

  // allow(unchecked-edit): This only adds a booking, and its fields start blank.
  <form id="request" class="card" on.submit={await reserve(form)}>
    <div class="banner">
      <div>
        <h2><a href="/places/{place.id}">{place.details.name}</a></h2>
        <p class="muted">{place.details.summary()}</p>
      </div>
      <button type="button" class="ghost icon" aria-label="Clear the choice" on.click={on.close()}>
        <Icon name={icons.x}/>
      </button>
    </div>
    <p>
      if @below.is_empty() {
        "Nothing is listed below it."
      } else {
        "Also keeps clear: {@below.join(", ")}"
      }
    </p>
    <VerdictNotice book={book} place={place} verdict={@outcome}/>
    if @outcome is :blocked(_) {
      <Alternatives book={book} day={day} place={place} wanted={slot} on.pick={on.pick(value)}/>
    }
    <NamedGroupFields/>
    <button class="primary" disabled={@outcome is not :clear}>"Reserve {slot.label()}"</button>
  </form>
}
