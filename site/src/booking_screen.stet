// One booking, with the ground that it reserves.
import calls
import router
import widgets/dialog
import ../../share/places { Book }
import ../../share/plans { Booking }
import ../../share/slots { clock }
import ../../src/bookings
import ../../src/route_book
import ../../src/schedule
import ./booking_parts { StatusBadge }
import ./call_off_parts { CalledOff, CancelButton }
import ./change_dialog { ChangeDialog }
import ./layout { Shell }
import ./wall { FallZone }

view BookingScreen(id: Text) at "/bookings/{id}" in Shell {
  live book = await Server.route_book.contents()
  live page = await Server.schedule.one(id)
  live booking = @page.booking
  var is_changing = false

  // A stop has no page of its own.
  task lead_to_outing {
    if @booking.outing_id is not none { router.replace(@booking.page()) }
  }

  <title>"{@booking.plan.group} on {@booking.place_name}"</title>
  <main class="flow">
    <header>
      <hgroup>
        <h1>"{@booking.plan.group} on {@booking.place_name}"</h1>
        <p>{@booking.plan.slot.label()}</p>
      </hgroup>
      if @page.may_change and @booking.phase.is_live() {
        <button class="primary" on.click={@is_changing = true}>"Change"</button>
      }
      if @page.may_call_off {
        match @booking.phase {
          :upcoming => <CancelBookingButton booking={@booking} is_own={@page.may_change}/>
          :under_way => <EndButton booking={@booking}/>
          :over | :canceled => {}
        }
      }
    </header>
    <ClosedPlace booking={@booking}/>
    <CalledOff stops={[@booking]}/>
    <div class="with-panel">
      if @book.place(@booking.plan.place_id) is some(place) { <FallZone book={@book} top={place}/> }
      <Facts book={@book} booking={@booking}/>
    </div>
  </main>
  if @is_changing {
    <ChangeDialog
      book={@book}
      booking={@booking}
      began_before_closure={@page.began_before_closure}
      on.close={@is_changing = false}
    />
  }
}

view ClosedPlace(booking: Booking) {
  if booking.closure_reason is some(reason) {
    <div class="alert danger">
      <div>
        <strong>"{booking.place_name} is closed: {reason}"</strong>
        <p>
          "This booking keeps its ground only until its end time, {clock(booking.plan.slot.until)}, unless it's moved or called off first."
        </p>
      </div>
    </div>
  }
}

view Facts(book: Book, booking: Booking) {
  live below = book.names_below(booking.plan.place_id)

  <dl class="card facts">
    <dt>"Status"</dt><dd><StatusBadge booking={booking}/></dd>
    <dt>"Instructor"</dt><dd>{booking.instructor}</dd>
    <dt>"Group"</dt><dd>{booking.plan.size.with_noun("person", "people")}</dd>
    <dt>"Place"</dt><dd><a href="/places/{booking.plan.place_id}">{booking.place_name}</a></dd>
    if booking.phase.is_live() and not @below.is_empty() {
      <dt>"Keeps clear"</dt><dd>{@below.join(", ")}</dd>
    }
  </dl>
}

view CancelBookingButton(booking: Booking, is_own: Bool) {
  live decision = calls.deciding_on(booking.plan)

  <CancelButton
    what="booking"
    detail="{booking.summary()}. Other groups can then book above and below it."
    is_own={is_own}
    on.cancel={await Server.bookings.cancel(booking.id, @decision.seen, value)}
  />
}

view EndButton(booking: Booking) {
  live decision = calls.deciding_on(booking.plan)

  <button
    on.click={
      question = "Is everyone off {booking.place_name}?"
      detail = "Other groups can book above and below it straight away."
      if await dialog.confirm(
        question,
        detail: detail,
        accept: "Everyone is off",
        is_destructive: true,
      ) {
        await Server.bookings.end_now(booking.id, @decision.seen)
      }
    }
  >
    "End now"
  </button>
}
