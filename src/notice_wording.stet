// What an instructor is told when someone else has upset their plans, on the board or by email.
import ../share/itineraries { Outing }
import ../share/plans { Booking }
import ../share/slots { Slot, clock, day_label }

// A notice about an outing has the id of just one of the stops that it's about.
pub data Notice { key booking_id: Text, outing_id: Text? = none, headline: Text, detail: Text }

// A single booking or a whole outing. A single booking is its own only stop.
pub data Booked { stops: List<Booking>, slot: Slot }

pub fn Booked.single(booking: Booking) -> Booked {
  Booked { stops: [copy booking], slot: booking.plan.slot }
}

pub fn Booked.outing(take outing: Outing) -> Booked {
  Booked { slot: outing.itinerary.slot(), stops: take outing.stops }
}

// That it has been called off, or else that this place is closed, if either is so.
pub fn Booked.notice(self, place_id: Str) -> Notice? {
  @call_off_notice() else @closure_notice(place_id)
}

pub fn Booked.call_off_notice(self) -> Notice? { @ending_notice() else @cancellation_notice() }

fn Booked.ending_notice(self) -> Notice? {
  stop = try @stops.first_where(it => it.ended_by is not none)
  (name, at) = (try stop.ended_by, clock(stop.plan.slot.until))
  exposed = "Other groups may now be above or below {stop.place_name}."
  if stop.outing_id is none {
    return about(stop, "{name} ended your booking at {at}.", exposed)
  }

  about(
    stop,
    "{name} ended your outing at {at}: {stop.end_reason else ""}",
    "{exposed} Any later stops are canceled.",
  )
}

fn Booked.cancellation_notice(self) -> Notice? {
  first = @stops[0]
  cancellation = try first.cancellation
  if cancellation.by_id == first.instructor_id { return none }
  (what, lost): (Str, Str) = if first.outing_id is none {
    ("booking", first.place_name)
  } else {
    ("outing", "any stop")
  }

  about(
    first,
    "{cancellation.by_name} canceled your {what}: {cancellation.reason else ""}",
    "You no longer have {lost} for {first.plan.group} on {@slot.label()}.",
  )
}

pub fn Booked.closure_notice(self, place_id: Str) -> Notice? {
  // What's ended in its first minute is live until that's over, but the group no longer has it.
  if @call_off_notice() is not none { return none }

  closed = @stops.filter(it => it.plan.place_id == place_id and it.closure_reason is not none)
  first = try closed.first()
  hours = closed.map(it => it.plan.slot.hours()).join(" and ")
  about(
    first,
    "{first.place_name} is closed: {try first.closure_reason}",
    "You have it for {first.plan.group} on {day_label(@slot.day)}, {hours}.",
  )
}

fn about(stop: Booking, take headline: Text, take detail: Text) -> Notice {
  Notice { booking_id: stop.id, outing_id: stop.outing_id, headline, detail }
}

pub fn Booked.email_subject(self) -> Text { "Your plans for {@slot.label()} have to change" }

pub fn Notice.email_text(self, site_url: Href) -> Text {
  "{@headline}\n\n{@detail}\n\n{site_url}{plans.page_of(@booking_id, @outing_id)}\n"
}
