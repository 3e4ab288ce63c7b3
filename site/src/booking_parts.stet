// The ways that a booking is drawn on several screens.
import ../../share/plans { Booking }

// An outing counts as one booking, however many of its stops are here.
pub fn headcount(bookings: [Booking]) -> Text {
  groups = plans.one_for_each_group(bookings)
  people = groups.sum(booking => Int(booking.plan.size))
  "{groups.size.with_noun("booking", "bookings")}, for {people.with_noun("person", "people")}"
}

pub fn status_of(booking: Booking) -> Text {
  status(booking.phase, is_closed: booking.closure_reason is not none)
}

table status(phase: plans.Phase, is_closed: Bool) -> Str {
  :canceled  | _     => "Canceled"
  :over      | _     => "Over"
  :under_way | true  => "On closed ice"
  :under_way | false => "On the ice"
  :upcoming  | true  => "Place closed"
  :upcoming  | false => "Booked"
}

pub view StatusBadge(booking: Booking) {
  live is_closed = booking.closure_reason is not none

  <span
    class="badge"
    class.danger={@is_closed}
    class.success={not @is_closed and booking.phase is :under_way}
    class.primary={not @is_closed and booking.phase is :upcoming}
  >
    {status_of(booking)}
  </span>
}

// `untold` has the ids of the instructors who get no email about a closure.
pub view BookingList(bookings: [Booking], empty: Str = "", untold: List<Text> = []) {
  if bookings.is_empty() {
    <p class="muted">{empty}</p>
  } else {
    <ul class="list bookings">
      for booking in bookings {
        <li>
          <div>
            <a href={booking.page()}>{booking.party()}</a>
            <small>"{booking.place_name} · " <time>{booking.plan.slot.label()}</time></small>
            if untold.has(booking.instructor_id) {
              <small>
                <strong class="danger">"Not told."</strong>
                " A disabled account gets no email. Reach them another way."
              </small>
            }
          </div>
          <StatusBadge booking={booking}/>
        </li>
      }
    </ul>
  }
}
