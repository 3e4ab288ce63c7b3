// What an outing's screen offers to do with it.
import calls
import editing { Draft }
import widgets/dialog
import ../../share/itineraries { Move, Outing }
import ../../share/places { Book }
import ../../share/plans { Booking }
import ../../share/slots { clock }
import ../../src/outings
import ./call_off_parts { CancelButton, ReasonField }
import ./layout { Field }
import ./outing_form { StopFields }
import ./plan_fields { GroupFields }

pub view ChangeOutingDialog(book: Book, outing: Outing, on.close) {
  var draft = Draft.of(outing.itinerary)
  live has_begun = outing.phase is not :upcoming

  <dialog.Dialog aria-label="Change this outing" on.close={on.close()}>
    <form
      edits={edit @draft}
      key={outing.id}
      on.submit={
        await Server.outings.update(outing.id, form)
        on.close()
      }
    >
      <h2>"Change this outing"</h2>
      <GroupFields group={edit @draft.group} size={edit @draft.size} disabled={@has_begun}/>
      <div class="field-row">
        <Field label="Day" type="date" value={edit @draft.day} disabled={@has_begun} required/>
        <Field label="Start" type="time" value={edit @draft.from} disabled={@has_begun} required/>
      </div>
      if outing.stops.any(it => it.closure_reason is not none) {
        <p class="muted">
          "A stop on a closed place can be left as it is, dropped, moved elsewhere or given an earlier end. It can only be extended if it had begun when the place was closed."
        </p>
      }
      <StopFields
        book={book}
        draft={edit @draft}
        group={@draft.group.value() else outing.itinerary.group}
        size={@draft.size.value() else outing.itinerary.size}
        saved={copy outing}
      />
      <footer>
        <button type="button" on.click={on.close()}>"Leave it"</button>
        <button class="primary">"Save"</button>
      </footer>
    </form>
  </dialog.Dialog>
}

// The question stays about the stop that was present when it was opened, even once that's over.
pub view RunningLateButton(outing: Outing) {
  var late_on: Booking? = none

  if outing.present_stop() is some(present) {
    <button class="primary" on.click={@late_on = present}>"Running late"</button>
  }
  if @late_on is some(stop) {
    <dialog.Dialog aria-label="Running late" on.close={@late_on = none}>
      <form
        on.submit={
          await Server.outings.run_late(outing.id, stop.id, form)
          if @late_on?.id == stop.id { @late_on = none }
        }
      >
        <h2>"Running late on {stop.place_name}"</h2>
        <p>"This extends that stop, and moves all the later ones by as much."</p>
        <Field
          label="Minutes late"
          name="minutes"
          type="number"
          min="1"
          max="180"
          required
          autofocus
        />
        <footer>
          <button type="button" on.click={@late_on = none}>"Leave it"</button>
          <button class="primary">"Extend it"</button>
        </footer>
      </form>
    </dialog.Dialog>
  }
}

// This question stays about its stop too, and about the place that its button named, so that a late
// answer can't skip a stop or lead somewhere else. `in_the_way` is for the outing's next move.
pub view MoveOnButton(outing: Outing, in_the_way: List<Booking>) {
  var asked: Move? = none

  if outing.next_move() is some(move) {
    <button class="move-on" on.click={@asked = move}>"Move on to {move.to.place_name}"</button>
  }
  if @asked is some(move) {
    next = stop_to_move_to(outing, move)
    <dialog.Dialog aria-label="Move on?" on.close={@asked = none}>
      <form
        on.submit={
          await Server.outings.move_on(outing.id, move.from.id, move.to.plan.place_id)
          if @asked == move { @asked = none }
        }
      >
        if next is some(stop) and (stop.closure_reason is not none or not in_the_way.is_empty()) {
          <h2>"You can't move on to {move.to.place_name} now"</h2>
          if stop.closure_reason is some(reason) {
            <p class="alert danger">"{move.to.place_name} is closed: {reason}"</p>
          }
          for booking in in_the_way {
            <p class="alert danger">
              "In the way: {booking.party()} on {booking.place_name}, {booking.plan.slot.hours()}"
            </p>
          }
          <footer><button type="button" on.click={@asked = none}>"Not yet"</button></footer>
        } else {
          <h2>"Is everyone off {move.from.place_name}?"</h2>
          if next is some(stop) {
            <p>
              "This gives you {move.to.place_name} from now until {clock(stop.plan.slot.until)}, unless you've changed that end on another screen. Other groups can then book the ground that you've left."
            </p>
          } else {
            <p>"Going from there to {move.to.place_name} is no longer your next move."</p>
          }
          <footer>
            <button type="button" on.click={@asked = none}>"Not yet"</button>
            <button class="primary">"Everyone is off"</button>
          </footer>
        }
      </form>
    </dialog.Dialog>
  }
}

// The stop that the move leads to, as it is now, unless that's no longer the outing's next move.
fn stop_to_move_to(outing: Outing, asked: Move) -> Booking? {
  Move { from, to } = try outing.next_move()
  if from.id == asked.from.id and to.plan.place_id == asked.to.plan.place_id { to } else { none }
}

pub view CancelOutingButton(outing: Outing, is_own: Bool) {
  live decision = calls.deciding_on(outing.itinerary)

  <CancelButton
    what="outing"
    detail="This cancels every stop on {outing.itinerary.slot().label()}. Other groups can then book above and below them."
    is_own={is_own}
    on.cancel={await Server.outings.cancel(outing.id, @decision.seen, value)}
  />
}

// This question stays about its stop as well, so that a late answer can't end the next one.
pub view EndOutingButton(outing: Outing, is_own: Bool) {
  live decision = calls.deciding_on(outing.itinerary)
  var ending: Booking? = none

  if outing.present_stop() is some(present) {
    <button on.click={@ending = present}>"End now"</button>
  }
  if @ending is some(stop) {
    <dialog.Dialog aria-label="End this outing?" on.close={@ending = none}>
      <form
        on.submit={
          await Server.outings.end_now(outing.id, stop.id, @decision.seen, form)
          if @ending?.id == stop.id { @ending = none }
        }
      >
        <h2>"Is everyone off {stop.place_name}?"</h2>
        <p>
          "This ends that stop and cancels any later ones, even the way out. Other groups can book above and below them straight away."
        </p>
        <ReasonField is_own={is_own}/>
        <footer>
          <button type="button" on.click={@ending = none}>"Keep it"</button>
          <button class="danger">"Everyone is off"</button>
        </footer>
      </form>
    </dialog.Dialog>
  }
}
