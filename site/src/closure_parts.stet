// Closing and reopening a place, on its screen.
import calls
import icons { Icon }
import widgets/dialog
import ../../share/places { Closure, Place }
import ../../share/slots { day_label }
import ../../src/closures { Affected }
import ./booking_parts { BookingList, headcount }
import ./layout { Field }

pub view CloseButton(place: Place, affected: Affected, untold: List<Text>) {
  var is_asking = false

  <button on.click={@is_asking = true}><Icon name={icons.ban}/>"Close to bookings"</button>
  if @is_asking {
    <dialog.Dialog aria-label="Close {place.details.name}?" on.close={@is_asking = false}>
      // allow(unchecked-edit): The reason starts blank, and a second closure is refused.
      <form on.submit={await Server.closures.close(place.id, form)}>
        <h2>"Close {place.details.name}?"</h2>
        <p>{impact(affected)}</p>
        if not affected.on_it.is_empty() {
          <BookingList bookings={affected.on_it} untold={untold}/>
        }
        <Field
          label="Reason"
          name="reason"
          placeholder="Running water behind the pillar"
          required
          autofocus
          autocomplete="off"
        />
        <small class="muted">
          "Those booked on it are told by email, unless their account is disabled. The places below it stay open, unless you close them too."
        </small>
        <footer>
          <button type="button" on.click={@is_asking = false}>"Keep it open"</button>
          <button class="danger">"Close it"</button>
        </footer>
      </form>
    </dialog.Dialog>
  }
}

fn impact(affected: Affected) -> Text {
  if affected.on_it.is_empty() { return "Nobody is booked on it." }
  "This affects {headcount(affected.on_it)}."
}

pub view ClosureNotice(place: Place, closure: Closure, affected: Affected, may_reopen: Bool) {
  live decision = calls.deciding_on(place)

  <div class="alert danger banner">
    <Icon name={icons.ban}/>
    <div>
      <strong>"Closed: {closure.reason}"</strong>
      <p>"{closure.by_name} closed it on {day_label(closure.day)}. {impact(affected)}"</p>
    </div>
    if may_reopen {
      <button
        on.click={
          if await dialog.confirm("Reopen {place.details.name}?", accept: "Reopen it") {
            await Server.closures.reopen(@decision.seen)
          }
        }
      >
        "Reopen"
      </button>
    }
  </div>
}

pub view AffectedPlans(place: Place, affected: Affected, untold: List<Text> = []) {
  <div class="columns">
    <section id="on-it">
      <h2>
        if place.closure is none { "Booked on it" } else { "Plans affected" }
      </h2>
      <BookingList bookings={affected.on_it} empty="Nobody has plans here." untold={untold}/>
    </section>
    <section id="below-it">
      <h2>"Booked below it"</h2>
      <BookingList bookings={affected.below_it} empty="Nobody has plans below it."/>
    </section>
  </div>
}
