// Leaving an outing's present stop early for the next.
import widgets/dialog
import ../../share/itineraries { Move, Outing }
import ../../share/plans { Booking }
import ../../share/slots { clock }
import ../../src/outings

// The question stays about its stop, and about the place that its button named, so that a late
// answer can't skip a stop or lead somewhere else. `in_the_way` is for the outing's next move.
pub view MoveOnButton(outing: Outing, in_the_way: List<Booking>) {
  var asked: Move? = none

  if outing.next_move() is some(move) {
    <button class="move-on" on.click={@asked = move}>"Move on to {move.to.place_name}"</button>
  }
  if @asked is some(move) {
    next = stop_to_move_to(outing, move)
    <dialog.Dialog aria-label="Move on?" on.close={@asked = none}>
      // The form is around both, so that a refusal stays when the page learns what caused it.
      <form
        on.submit={
          await Server.outings.move_on(outing.id, move.from.id, move.to.plan.place_id)
          if @asked == move { @asked = none }
        }
      >
        if next is some(stop) and (stop.closure_reason is not none or not in_the_way.is_empty()) {
          <HeldBack
            move={move}
            closure_reason={stop.closure_reason}
            in_the_way={in_the_way}
            on.close={@asked = none}
          />
        } else {
          <IsEveryoneOff move={move} next={next} on.close={@asked = none}/>
        }
      </form>
    </dialog.Dialog>
  }
}

// The stop that the move leads to, as it is now, unless that's no longer the outing's next move.
fn stop_to_move_to(outing: Outing, asked: Move) -> Booking? {
  Move { from, to } = try outing.next_move()
  if from.id == asked.from.id and to.plan.place_id == asked.to.plan.place_id { to } else { none }
}

view IsEveryoneOff(move: Move, next: Booking?, on.close) {
  <h2>"Is everyone off {move.from.place_name}?"</h2>
  if next is some(stop) {
    <p>
      "This gives you {move.to.place_name} from now until {clock(stop.plan.slot.until)}, unless you've changed that end on another screen. Other groups can then book the ground that you've left."
    </p>
  } else {
    <p>"Going from there to {move.to.place_name} is no longer your next move."</p>
  }
  <footer>
    <button type="button" on.click={on.close()}>"Not yet"</button>
    <button class="primary">"Everyone is off"</button>
  </footer>
}

view HeldBack(move: Move, closure_reason: Text?, in_the_way: List<Booking>, on.close) {
  <h2>"You can't move on to {move.to.place_name} now"</h2>
  if closure_reason is some(reason) {
    <p class="alert danger">"{move.to.place_name} is closed: {reason}"</p>
  }
  for booking in in_the_way {
    <p class="alert danger">
      "In the way: {booking.party()} on {booking.place_name}, {booking.plan.slot.hours()}"
    </p>
  }
  <footer><button type="button" on.click={on.close()}>"Not yet"</button></footer>
}
