// Calling off a single booking or an outing, and showing that it has been.
import widgets/dialog
import ../../share/plans { Booking, Reason }
import ./layout { Field }

// `what` is "booking" or "outing", and `detail` says what canceling it does.
pub view CancelButton(what: Str, detail: Str, is_own: Bool, on.cancel: Reason?) {
  var is_asking = false

  fn cancel(reason: Reason?) { await on.cancel(reason) }

  <button on.click={@is_asking = true}>"Cancel {what}"</button>
  if @is_asking {
    <dialog.Dialog aria-label="Cancel this {what}?" on.close={@is_asking = false}>
      // allow(unchecked-edit): The reason starts blank, and each caller sends what was seen.
      <form on.submit={await cancel(form)}>
        <h2>"Cancel this {what}?"</h2>
        <p>{detail}</p>
        <ReasonField is_own={is_own}/>
        <footer>
          <button type="button" on.click={@is_asking = false}>"Keep it"</button>
          <button class="danger">"Cancel it"</button>
        </footer>
      </form>
    </dialog.Dialog>
  }
}

pub view ReasonField(is_own: Bool) {
  <Field
    label={if is_own { "Reason, if any" } else { "Reason" }}
    name="reason"
    required={not is_own}
    autocomplete="off"
  />
}

// `stops` are an outing's, or just a single booking.
pub view CalledOff(stops: [Booking]) {
  // An instructor who ends their own plans and gives no reason has nothing to explain.
  for stop in stops if stop.ended_by is not none or stop.end_reason is not none {
    <Explanation
      what="Ended early by {stop.ended_by else stop.instructor}"
      reason={stop.end_reason}
    />
  }
  if stops[0].cancellation is some(cancellation) {
    <Explanation what="Canceled by {cancellation.by_name}" reason={cancellation.reason}/>
  }
}

view Explanation(what: Str, reason: Text?) {
  <p class="alert warning">
    {what}
    if reason is some(given) { ": {given}" }
  </p>
}
