// What an outing's screen offers to do with it, apart from moving on.
import calls
import editing { Draft }
import widgets/dialog
import ../../share/itineraries { Outing }
import ../../share/places { Book }
import ../../share/plans { Booking }
import ../../src/outings
import ./call_off_parts { CancelButton, ReasonField }
import ./layout { Field }
import ./outing_form { StopFields }
import ./plan_fields { GroupFields }

pub view ChangeOutingDialog(book: Book, outing: Outing, on.close) {
  var draft = Draft.of(outing.itinerary)
  live has_begun = outing.phase is not :upcoming

  <dialog.Dialog aria-label="Change this outing" on.close={on.close()}>
    <form
      edits={edit @draft}
      key={outing.id}
      on.submit={
        await Server.outings.update(outing.id, form)
        on.close()
      }
    >
      <h2>"Change this outing"</h2>
      <GroupFields group={edit @draft.group} size={edit @draft.size} disabled={@has_begun}/>
      <div class="field-row">
        <Field label="Day" type="date" value={edit @draft.day} disabled={@has_begun} required/>
        <Field label="Start" type="time" value={edit @draft.from} disabled={@has_begun} required/>
      </div>
      if outing.stops.any(it => it.closure_reason is not none) {
        <p class="muted">
          "A stop on a closed place can be left as it is, dropped, moved elsewhere or given an earlier end. It can only be extended if it had begun when the place was closed."
        </p>
      }
      <StopFields
        book={book}
        draft={edit @draft}
        group={@draft.group.value() else outing.itinerary.group}
        size={@draft.size.value() else outing.itinerary.size}
        saved={copy outing}
      />
      <footer>
        <button type="button" on.click={on.close()}>"Leave it"</button>
        <button class="primary">"Save"</button>
      </footer>
    </form>
  </dialog.Dialog>
}

// The question stays about the stop that was present when it was opened, even once that's over.
pub view RunningLateButton(outing: Outing) {
  var late_on: Booking? = none

  if outing.present_stop() is some(present) {
    <button class="primary" on.click={@late_on = present}>"Running late"</button>
  }
  if @late_on is some(stop) {
    <dialog.Dialog aria-label="Running late" on.close={@late_on = none}>
      <form
        on.submit={
          await Server.outings.run_late(outing.id, stop.id, form)
          if @late_on?.id == stop.id { @late_on = none }
        }
      >
        <h2>"Running late on {stop.place_name}"</h2>
        <p>"This extends that stop, and moves all the later ones by as much."</p>
        <Field
          label="Minutes late"
          name="minutes"
          type="number"
          min="1"
          max="180"
          required
          autofocus
        />
        <footer>
          <button type="button" on.click={@late_on = none}>"Leave it"</button>
          <button class="primary">"Extend it"</button>
        </footer>
      </form>
    </dialog.Dialog>
  }
}

pub view CancelOutingButton(outing: Outing, is_own: Bool) {
  live decision = calls.deciding_on(outing.itinerary)

  <CancelButton
    what="outing"
    detail="This cancels every stop on {outing.itinerary.slot().label()}. Other groups can then book above and below them."
    is_own={is_own}
    on.cancel={await Server.outings.cancel(outing.id, @decision.seen, value)}
  />
}

// This question stays about its stop as well, so that a late answer can't end the next one.
pub view EndOutingButton(outing: Outing, is_own: Bool) {
  live decision = calls.deciding_on(outing.itinerary)
  var ending: Booking? = none

  if outing.present_stop() is some(present) {
    <button on.click={@ending = present}>"End now"</button>
  }
  if @ending is some(stop) {
    <dialog.Dialog aria-label="End this outing?" on.close={@ending = none}>
      <form
        on.submit={
          await Server.outings.end_now(outing.id, stop.id, @decision.seen, form)
          if @ending?.id == stop.id { @ending = none }
        }
      >
        <h2>"Is everyone off {stop.place_name}?"</h2>
        <p>
          "This ends that stop and cancels any later ones, even the way out. Other groups can book above and below them straight away."
        </p>
        <ReasonField is_own={is_own}/>
        <footer>
          <button type="button" on.click={@ending = none}>"Keep it"</button>
          <button class="danger">"Everyone is off"</button>
        </footer>
      </form>
    </dialog.Dialog>
  }
}
