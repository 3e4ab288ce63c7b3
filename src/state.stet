// What the server saves, and how to look it up. Rows are held in memory, and each change is synced
// to a log on disk before the reply is sent. rules.stet has the rules that it has to follow.
part outing_lookups, rules

import server/members
import server/saved_state { Tx }
import server/store
import ../share/fall_lines { Link, fall_zone }
import ../share/itineraries { Itinerary, Stop, max_stops }
import ../share/places { Details }
import ../share/plans { GroupName, GroupSize, Phase, Plan, Reason }
import ./continuity
import ./ground
import ./roles { Role, is_head_guide }
import ./saved_names { is_new_clash }
import ./school_time { Span }

pub type UserName = Text
  where not it.is_blank() and it.char_count() <= 100, "Enter a name of up to 100 characters."

// A head guide who is added at start-up gets this name, even if someone else has it.
pub const start_up_name = "Head guide"

pub data Place { details: Details, closure: Closure? = none }

pub data Closure {
  reason: Reason,
  by_id: Text,
  at: Moment,
  untold_ids: List<Text> = [],  // the instructors on it who got no email, as they were disabled
}

pub data Booking {
  instructor_id: Text,
  place_id: Text,
  span: Span,
  group: GroupName,
  size: GroupSize,
  cancellation: Cancellation? = none,
  early_end: EarlyEnd? = none,
  outing_id: Text? = none,  // if it's one of an outing's stops
}

// Its stops are bookings, so every rule about a booking holds for them. They're listed in order.
// One that was dropped isn't listed, but one that was canceled by calling the outing off is.
pub data Outing { instructor_id: Text, stop_ids: List<Text> } where 1 <= stop_ids.size <= max_stops

pub data Cancellation { by_id: Text, reason: Reason? }
pub data EarlyEnd { by_id: Text, planned_end: Moment, reason: Reason? = none }

pub fn Booking.holds_ground(self) -> Bool { @cancellation is none }

// The time from `now` on for which the booking holds its ground, if there's any.
pub fn Booking.held_from(self, now: Moment) -> Span? {
  if @holds_ground() { @span.rest(now) } else { none }
}

pub fn Booking.phase(self, now: Moment) -> Phase {
  if not @holds_ground() { return :canceled }
  if now < @span.starts { :upcoming } else if now < @span.ends { :under_way } else { :over }
}

// A single booking is no outing's stop, and an outing with no id has none yet.
pub fn Booking.is_stop_of(self, outing_id: Text?) -> Bool {
  outing_id is not none and @outing_id == outing_id
}

pub fn Booking.planned_end(self) -> Moment { @early_end?.planned_end else @span.ends }

pub fn Booking.plan(self) -> Plan {
  Plan { place_id: @place_id, slot: school_time.slot_of(@span), group: @group, size: @size }
}

// Whether this is `earlier`, apart from ending sooner or later.
pub fn Booking.differs_only_in_end(self, earlier: Booking) -> Bool {
  self == Booking { ..earlier, span: @span, early_end: @early_end }
    and @span.starts == earlier.span.starts
    and @span.ends != earlier.span.ends
}

pub data BookingIndexes {
  ends: store.Index<Moment>,
  place: store.Index<Text>,
  outing: store.Index<Text>,
}

pub BookingIndexes is store.Indexes<Text, Booking> {
  fn add_keys(edit self, _id: Text, booking: Booking) {
    @ends.add(booking.span.ends)
    @place.add(booking.place_id)
    if booking.outing_id is some(outing_id) { @outing.add(outing_id) }
  }
}

// Everyone who is signed in may see all of these rows.
pub type State {
  // By user id. Show these to others, and not email addresses.
  pub names: store.Table<Text, UserName> = store.Table(),
  // By user id, the id of whoever sent their latest invitation. The row stays once they've
  // accepted, and there's none for an invitation from before senders were recorded.
  pub inviters: store.Table<Text, Text> = store.Table(),
  pub places: store.Table<Text, Place> = store.Table(),
  // A school has few links, and every search reads them all, so they aren't in a table.
  pub links: List<Link> = [],
  pub bookings: store.Table<Text, Booking, store.InMemory, BookingIndexes> = store.Table(),
  pub outings: store.Table<Text, Outing> = store.Table(),
}

pub State is store.Tables

// Their ids, in the order that they end.
pub fn State.bookings_ending_after(self, at: Moment) -> List<Text> {
  claim every id: Text {
    result.has(id) == (@bookings.row(id) is some(booking) and at < booking.span.ends)
  }

  @bookings.all_by(it => it.ends).after(at).keys()
}

pub fn State.bookings_ending_between(self, after: Moment, through: Moment) -> List<Text> {
  claim every id: Text {
    result.has(id) == (@bookings.row(id) is some(booking) and after < booking.span.ends <= through)
  }

  @bookings.all_by(it => it.ends).after(after).through(through).keys()
}

// Whether going from `earlier` to `name` would make the account `own_id` clash with another that it
// didn't before.
pub fn State.is_new_name_clash(self, own_id: Text, earlier: Text?, name: Text) -> Bool {
  claim result == (any id: Text {
    id != own_id and @names.row(id) is some(other) and is_new_clash(earlier, name, other)
  })

  @names.all().keys().any(id => {
    id != own_id and @names.get(id) is some(other) and is_new_clash(earlier, name, other)
  })
}

pub fn State.was_ever_booked(self, place_id: Str) -> Bool {
  @bookings.count_by(it => it.place, place_id) > 0
}

// Whether the booking's place is closed, and it had begun by then. Its group may be late getting
// off, so it can be extended there.
pub fn State.began_before_closure(self, booking: Booking) -> Bool {
  @places.get(booking.place_id)?.closure is some(closure) and booking.span.starts <= closure.at
}

pub spec fn State.is_open(self, place_id: Text) -> Bool {
  @places.row(place_id) is some(place) and place.closure is none
}

// Whether this is `earlier`, after edits to nothing but its bookings and its outings.
pub spec fn State.differs_only_in_plans(self, earlier: State) -> Bool {
  identical(self, State { ..earlier, bookings: @bookings, outings: @outings })
    and @bookings.has_same_origin(earlier.bookings)
    and @outings.has_same_origin(earlier.outings)
}

pub spec fn State.booked_places_are_listed(self) -> Bool {
  every id: Text {
    if @bookings.row(id) is some(booking) { @places.row(booking.place_id) is not none }
  }
}

pub const database = saved_state.Database<State>.new()

// Users sign in with an email address that they've shown is theirs. Their session is in a cookie.
pub const store_options: saved_state.Options = saved_state.Options {
  members: members.Options {
    token_transport: :cookie,
    names: :confirmed_emails,
    // This lets one head guide remove another who has left.
    top_role: Role.head_guide.rank(),
  },
}
