// The form in which an instructor changes their booking.
import editing { Draft }
import widgets/dialog
import ../../share/places { Book, Place }
import ../../share/plans { Booking, Day }
import ../../share/slots { Slot }
import ../../src/bookings
import ../../src/schedule
import ./layout { Field }
import ./plan_fields { GroupFields, PlaceOptions }
import ./verdict { Alternatives, VerdictNotice, judge }

pub view ChangeDialog(book: Book, booking: Booking, began_before_closure: Bool, on.close) {
  var draft = Draft.of(booking.plan)
  live has_begun = booking.phase is :under_way
  live stays_on_closed_place =
    booking.closure_reason is not none and @draft.place_id.text() == booking.plan.place_id
  live is_same_group =
    @draft.group.value() == booking.plan.group and @draft.size.value() == booking.plan.size

  <dialog.Dialog aria-label="Change this booking" on.close={on.close()}>
    <form
      edits={edit @draft}
      key={booking.id}
      on.submit={
        await Server.bookings.update(booking.id, form)
        on.close()
      }
    >
      <h2>"Change this booking"</h2>
      <label>
        "Where"
        <select value={edit @draft.place_id} disabled={@has_begun}>
          <PlaceOptions book={book}/>
        </select>
      </label>
      <Field label="Day" type="date" value={edit @draft.slot.day} disabled={@has_begun} required/>
      <div class="field-row">
        <Field
          label="From"
          type="time"
          value={edit @draft.slot.from}
          disabled={@has_begun}
          required
        />
        <Field label="Until" type="time" value={edit @draft.slot.until} required/>
      </div>
      if @stays_on_closed_place {
        <p class="muted">
          "While it's on a closed place, you can only "
          if began_before_closure { "extend or shorten it." } else { "give it an earlier end." }
        </p>
      }
      if book.place(@draft.place_id.text()) is some(place) and @draft.slot.value() is some(slot) {
        <ChangePreview
          book={book}
          booking={booking}
          place={place}
          slot={slot}
          despite_closure={
            @stays_on_closed_place
              and @is_same_group
              and closure_allows(booking.plan.slot, slot, began_before_closure)
          }
          on.pick={@draft.slot.set(value)}
        />
      }
      <GroupFields group={edit @draft.group} size={edit @draft.size}/>
      <footer>
        <button type="button" on.click={on.close()}>"Leave it"</button>
        <button class="primary">"Save"</button>
      </footer>
    </form>
  </dialog.Dialog>
}

// Whether a booking that stays on its closed place can go from `saved` to `wanted`.
fn closure_allows(saved: Slot, wanted: Slot, began_before_closure: Bool) -> Bool {
  wanted == Slot { ..saved, until: wanted.until }
    and (wanted.until < saved.until or (wanted.until > saved.until and began_before_closure))
}

view ChangePreview(
  book: Book,
  booking: Booking,
  place: Place,
  slot: Slot,
  despite_closure: Bool,
  on.pick: Slot,
) {
  live loaded = Server.schedule.day(slot.day)

  whole_day = @loaded else return
  day = Day { ..whole_day, bookings: whole_day.bookings.filter(other => other.id != booking.id) }
  outcome = judge(
    book,
    day,
    place,
    slot,
    has_begun: booking.phase is :under_way,
    despite_closure: despite_closure,
  )

  <VerdictNotice book={book} place={place} verdict={outcome}/>
  if outcome is :blocked(_) and booking.phase is :upcoming {
    <Alternatives book={book} day={day} place={place} wanted={slot} on.pick={on.pick(value)}/>
  }
}
