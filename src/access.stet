// Who may do what. Everyone who is signed in may read the whole book, so this is about changing it.
// Mutations ask here, and don't test the caller themselves.
import calls
import server/backend { Tx, User }
import ./roles { Role, is_head_guide }
import ./state { Booking, Outing, Place, State }

// `action` finishes the sentence "Only the head guide can…".
pub fn check_head_guide(tx: Tx, action: Str) {
  if not is_head_guide(tx.role) { fail calls.forbidden("Only the head guide can {action}.") }
}

pub fn may_see_who_is_disabled(user: User) -> Bool { is_head_guide(user.role) }

pub fn place(db: State, id: Str) -> Place {
  db.places.get(id) else fail calls.not_found("That place isn't in the route book.")
}

pub fn open_place(db: State, id: Str) -> Place {
  saved = place(db, id)
  if saved.closure is some(closure) {
    fail calls.invalid("{saved.details.name} is closed: {closure.reason}")
  }

  saved
}

pub fn booking(db: State, id: Str) -> Booking {
  db.bookings.get(id) else fail calls.not_found("There's no such booking.")
}

pub fn outing(db: State, id: Str) -> Outing {
  db.outings.get(id) else fail calls.not_found("There's no such outing.")
}

// To call a booking off is to cancel it before it begins, or to end it afterward.
pub type BookingAction = change | call_off

// Returns the booking if the caller may do `action` to it.
pub fn booking_to(db: State, tx: Tx, id: Str, action: BookingAction) -> Booking {
  saved = booking(db, id)
  if refusal(tx.user_id, tx.role, saved.instructor_id, action) is some(reason) {
    fail calls.forbidden(reason)
  }

  if saved.outing_id is not none {
    fail calls.invalid("That's one stop of an outing. Change the outing, or call it off, instead.")
  }

  saved
}

// Returns the outing if the caller may do `action` to it.
pub fn outing_to(db: State, tx: Tx, id: Str, action: BookingAction) -> Outing {
  saved = outing(db, id)
  if refusal(tx.user_id, tx.role, saved.instructor_id, action) is some(reason) {
    fail calls.forbidden(reason)
  }

  saved
}

pub fn check_may_change_outing(db: State, user: User, id: Str) {
  if refusal(user.id, user.role, outing(db, id).instructor_id, :change) is some(reason) {
    fail calls.forbidden(reason)
  }
}

// Returns why the user may not do `action`, or none if they may. The page is told this too, so it
// offers only what the server would allow.
pub fn refusal(user_id: Str, rank: Int, instructor_id: Str, action: BookingAction) -> Str? {
  booking_rules(action, is_theirs: instructor_id == user_id, role: roles.with_rank(rank))
}

// A head guide can't move someone else's booking, since its group might still go to the old place.
table booking_rules(action: BookingAction, is_theirs: Bool, role: Role) -> Str? {
  _         | true  | _           => none
  :change   | false | _           => "Only the instructor who made a booking can change it."
  :call_off | false | :head_guide => none
  :call_off | false | :instructor => "Only its instructor or the head guide can call off a booking."
}
