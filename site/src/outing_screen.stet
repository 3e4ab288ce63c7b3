// One outing, stop by stop.
import ../../share/places { Book }
import ../../share/plans { Booking }
import ../../share/slots { clock }
import ../../src/route_book
import ../../src/schedule
import ./booking_parts { StatusBadge }
import ./call_off_parts { CalledOff }
import ./layout { Shell }
import ./move_on { MoveOnButton }
import ./outing_dialogs {
  CancelOutingButton, ChangeOutingDialog, EndOutingButton, RunningLateButton,
}

view OutingScreen(id: Text) at "/outings/{id}" in Shell {
  live book = await Server.route_book.contents()
  live page = await Server.schedule.outing(id)
  live outing = @page.outing
  var is_changing = false

  <title>"Outing for {@outing.itinerary.group}"</title>
  <main class="flow">
    <header>
      <hgroup>
        <h1>"Outing for {@outing.itinerary.group}"</h1>
        <p>{@outing.itinerary.slot().label()}</p>
      </hgroup>
      if @page.may_change {
        <MoveOnButton outing={@outing} in_the_way={@page.in_way_of_moving_on}/>
        <RunningLateButton outing={@outing}/>
      }
      if @page.may_change and @outing.phase.is_live() {
        <button on.click={@is_changing = true}>"Change"</button>
      }
      if @page.may_call_off {
        if @outing.phase is :upcoming {
          <CancelOutingButton outing={@outing} is_own={@page.may_change}/>
        } else {
          <EndOutingButton outing={@outing} is_own={@page.may_change}/>
        }
      }
    </header>
    <CalledOff stops={@outing.stops}/>
    <div class="with-panel">
      <ol class="list stops" aria-label="Stops">
        for stop in @outing.stops { <StopRow book={@book} stop={stop}/> }
      </ol>
      <dl class="card facts">
        <dt>"Status"</dt><dd><StatusBadge booking={@outing.telling_stop()}/></dd>
        <dt>"Instructor"</dt><dd>{@outing.instructor}</dd>
        <dt>"Group"</dt><dd>{@outing.itinerary.size.with_noun("person", "people")}</dd>
      </dl>
    </div>
    if not @page.dropped.is_empty() {
      <section>
        <h2>"Dropped stops"</h2>
        <ul class="list dropped">
          for stop in @page.dropped {
            <li>
              <div>{stop.place_name}<small>{stop.plan.slot.label()}</small></div>
              <StatusBadge booking={stop}/>
            </li>
          }
        </ul>
      </section>
    }
  </main>
  if @is_changing {
    <ChangeOutingDialog book={@book} outing={@outing} on.close={@is_changing = false}/>
  }
}

view StopRow(book: Book, stop: Booking) {
  live below = book.names_below(stop.plan.place_id)

  <li aria-current={if stop.phase is :under_way { "step" }}>
    <time>{stop.plan.slot.hours()}</time>
    <div>
      <a href="/places/{stop.plan.place_id}">{stop.place_name}</a>
      if stop.phase.is_live() and not @below.is_empty() {
        <small>"Keeps clear: {@below.join(", ")}"</small>
      }
      if stop.closure_reason is some(reason) {
        <small class="closure">
          <strong class="danger">"Closed: {reason}"</strong>
          " This stop keeps its ground only until its end time, {clock(stop.plan.slot.until)}."
        </small>
      }
    </div>
    <StatusBadge booking={stop}/>
  </li>
}
