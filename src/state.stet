// What the server saves, and the rules that every change has to follow. Rows are held in memory,
// and each change is synced to a log on disk before the reply is sent.
part outing_lookups

import server/members
import server/saved_state { Tx }
import server/store
import ../share/fall_lines { Link, fall_zone }
import ../share/itineraries { Itinerary, Stop, max_stops }
import ../share/places { Details }
import ../share/plans { GroupName, GroupSize, Phase, Plan, Reason }
import ./continuity
import ./ground
import ./roles { Role, is_head_guide }
import ./saved_names { is_new_clash }
import ./school_time { Span }

pub type UserName = Text
  where not it.is_blank() and it.char_count() <= 100, "Enter a name of up to 100 characters."

// A head guide who is added at start-up gets this name, even if someone else has it.
pub const start_up_name = "Head guide"

pub data Place { details: Details, closure: Closure? = none }

pub data Closure {
  reason: Reason,
  by_id: Text,
  at: Moment,
  untold_ids: List<Text> = [],  // the instructors on it who got no email, as they were disabled
}

pub data Booking {
  instructor_id: Text,
  place_id: Text,
  span: Span,
  group: GroupName,
  size: GroupSize,
  cancellation: Cancellation? = none,
  early_end: EarlyEnd? = none,
  outing_id: Text? = none,  // if it's one of an outing's stops
}

// Its stops are bookings, so every rule about a booking holds for them. They're listed in order.
// One that was dropped isn't listed, but one that was canceled by calling the outing off is.
pub data Outing { instructor_id: Text, stop_ids: List<Text> } where 1 <= stop_ids.size <= max_stops

pub data Cancellation { by_id: Text, reason: Reason? }
pub data EarlyEnd { by_id: Text, planned_end: Moment, reason: Reason? = none }

pub fn Booking.holds_ground(self) -> Bool { @cancellation is none }

// The time from `now` on for which the booking holds its ground, if there's any.
pub fn Booking.held_from(self, now: Moment) -> Span? {
  if @holds_ground() { @span.rest(now) } else { none }
}

pub fn Booking.phase(self, now: Moment) -> Phase {
  if not @holds_ground() { return :canceled }
  if now < @span.starts { :upcoming } else if now < @span.ends { :under_way } else { :over }
}

// A single booking is no outing's stop, and an outing with no id has none yet.
pub fn Booking.is_stop_of(self, outing_id: Text?) -> Bool {
  outing_id is not none and @outing_id == outing_id
}

pub fn Booking.planned_end(self) -> Moment { @early_end?.planned_end else @span.ends }

pub fn Booking.plan(self) -> Plan {
  Plan { place_id: @place_id, slot: school_time.slot_of(@span), group: @group, size: @size }
}

// Whether this is `earlier`, apart from being canceled or ending sooner.
fn Booking.is_cut_from(self, earlier: Booking) -> Bool {
  self == Booking { ..earlier, span: @span, cancellation: @cancellation, early_end: @early_end }
    and @span.starts == earlier.span.starts
    and @span.ends <= earlier.span.ends
}

// Whether this is `earlier`, apart from ending sooner or later.
pub fn Booking.differs_only_in_end(self, earlier: Booking) -> Bool {
  self == Booking { ..earlier, span: @span, early_end: @early_end }
    and @span.starts == earlier.span.starts
    and @span.ends != earlier.span.ends
}

// Whether this still has the ground that `earlier` has held so far. An early end is rounded down to
// a whole minute, so it may lie just before `now`.
fn Booking.carries_on_from(self, earlier: Booking, now: Moment) -> Bool {
  @cancellation is none
    and @place_id == earlier.place_id
    and @span.starts == earlier.span.starts
    and now - 1m < @span.ends
}

pub data BookingIndexes {
  ends: store.Index<Moment>,
  place: store.Index<Text>,
  outing: store.Index<Text>,
}

pub BookingIndexes is store.Indexes<Text, Booking> {
  fn add_keys(edit self, _id: Text, booking: Booking) {
    @ends.add(booking.span.ends)
    @place.add(booking.place_id)
    if booking.outing_id is some(outing_id) { @outing.add(outing_id) }
  }
}

// Everyone who is signed in may see all of these rows.
pub type State {
  // By user id. Show these to others, and not email addresses.
  pub names: store.Table<Text, UserName> = store.Table(),
  // By user id, the id of whoever sent their latest invitation. The row stays once they've
  // accepted, and there's none for an invitation from before senders were recorded.
  pub inviters: store.Table<Text, Text> = store.Table(),
  pub places: store.Table<Text, Place> = store.Table(),
  // A school has few links, and every search reads them all, so they aren't in a table.
  pub links: List<Link> = [],
  pub bookings: store.Table<Text, Booking, store.InMemory, BookingIndexes> = store.Table(),
  pub outings: store.Table<Text, Outing> = store.Table(),
}

pub State is store.Tables

// Their ids, in the order that they end.
pub fn State.bookings_ending_after(self, at: Moment) -> List<Text> {
  claim every id: Text {
    result.has(id) == (@bookings.row(id) is some(booking) and at < booking.span.ends)
  }

  @bookings.all_by(it => it.ends).after(at).keys()
}

pub fn State.bookings_ending_between(self, after: Moment, through: Moment) -> List<Text> {
  claim every id: Text {
    result.has(id) == (@bookings.row(id) is some(booking) and after < booking.span.ends <= through)
  }

  @bookings.all_by(it => it.ends).after(after).through(through).keys()
}

// Whether going from `earlier` to `name` would make the account `own_id` clash with another that it
// didn't before.
pub fn State.is_new_name_clash(self, own_id: Text, earlier: Text?, name: Text) -> Bool {
  claim result == (any id: Text {
    id != own_id and @names.row(id) is some(other) and is_new_clash(earlier, name, other)
  })

  @names.all().keys().any(id => {
    id != own_id and @names.get(id) is some(other) and is_new_clash(earlier, name, other)
  })
}

pub fn State.was_ever_booked(self, place_id: Str) -> Bool {
  @bookings.count_by(it => it.place, place_id) > 0
}

// Whether the booking's place is closed, and it had begun by then. Its group may be late getting
// off, so it can be extended there.
pub fn State.began_before_closure(self, booking: Booking) -> Bool {
  @places.get(booking.place_id)?.closure is some(closure) and booking.span.starts <= closure.at
}

pub spec fn State.is_open(self, place_id: Text) -> Bool {
  @places.row(place_id) is some(place) and place.closure is none
}

// Whether this is `earlier`, after edits to nothing but its bookings and its outings.
pub spec fn State.differs_only_in_plans(self, earlier: State) -> Bool {
  identical(self, State { ..earlier, bookings: @bookings, outings: @outings })
    and @bookings.has_same_origin(earlier.bookings)
    and @outings.has_same_origin(earlier.outings)
}

pub spec fn State.booked_places_are_listed(self) -> Bool {
  every id: Text {
    if @bookings.row(id) is some(booking) { @places.row(booking.place_id) is not none }
  }
}

// Every booking and link is of a place that's in the book, and no place lies below itself.
spec fn State.is_whole(self) -> Bool {
  @booked_places_are_listed() and fall_lines.has_no_loop(@links) and every link in @links {
    @places.row(link.upper) is not none and @places.row(link.lower) is not none
  }
}

pub proof fn new_state_is_whole() { claim State {}.is_whole() }

pub const database = saved_state.Database<State>.new()

// Users sign in with an email address that they've shown is theirs. Their session is in a cookie.
pub const store_options: saved_state.Options = saved_state.Options {
  members: members.Options {
    token_transport: :cookie,
    names: :confirmed_emails,
    // This lets one head guide remove another who has left.
    top_role: Role.head_guide.rank(),
  },
}

pub State is saved_state.Stored {
  keeps_members = true
  keeps_jobs = true
  staff_role = Role.head_guide.rank()  // The lowest rank for an export that takes `Staff`.

  // This runs after every change, and if a rule is broken, nothing is saved. Where a rule is
  // followed by `proved require`, `stet prove` also shows that no mutation can break it.
  fn rules(before: State, after: State, edit tx: Tx) {
    // A new table won't compile until it's listed here.
    State { names, inviters: _, places, links, bookings, outings } = after

    only_own_name = names.all_changes(before.names, (member_id, _, _) => member_id == tx.user_id)
    tx.guard_rule(
      "only a head guide sets someone else's name",
      only_own_name or is_head_guide(tx.role),
    )

    no_name_is_borrowed = names.all_changes(before.names, (id, old_name, new_name) => {
      name = new_name else return true

      // Only a head guide who is added at start-up gives their own account its first name.
      (old_name is none and id == tx.user_id and name == start_up_name)
        or not after.is_new_name_clash(id, old_name, name)
    })

    kept_names = tx.keeps_rule("nobody is given another account's name", no_name_is_borrowed)
    proved require kept_names

    are_places_same = places.all_changes(before.places, (_, _, _) => false)
    is_same_book = are_places_same and links == before.links
    kept_book = tx.keeps_rule(
      "only a head guide changes the route book",
      is_same_book or is_head_guide(tx.role),
    )
    proved require kept_book

    // The rules about who is below whom go by the links, so they wouldn't notice one being lost.
    are_bookings_same = bookings.all_changes(before.bookings, (_, _, _) => false)
    kept_links = tx.keeps_rule(
      "a change to a place or a booking leaves the links alone",
      links == before.links or (are_places_same and are_bookings_same),
    )
    proved require kept_links

    in_own_name = bookings.all_new_values(
      before.bookings,
      booking => booking.instructor_id,
      id => id == tx.user_id,
    )
    kept_own_name = tx.keeps_rule("nobody books in someone else's name", in_own_name)
    proved require kept_own_name

    only_own_bookings = bookings.all_changes(before.bookings, (_, old_row, new_row) => {
      earlier = old_row else return true
      earlier.instructor_id == tx.user_id
        or (is_head_guide(tx.role) and new_row is some(later) and later.is_cut_from(earlier))
    })

    kept_own_bookings = tx.keeps_rule(
      "only its instructor changes a booking, though a head guide can call it off",
      only_own_bookings,
    )
    proved require kept_own_bookings

    only_own_outings = outings.all_changes(before.outings, (_, old_row, new_row) => {
      new_row?.instructor_id == tx.user_id
        and (old_row is none or old_row?.instructor_id == tx.user_id)
    })

    kept_own_outings = tx.keeps_rule(
      "only its instructor gives an outing its stops, and it isn't deleted",
      only_own_outings,
    )
    proved require kept_own_outings

    are_stops_kept = bookings.all_changes(before.bookings, (_, old_row, new_row) => {
      earlier = old_row else return true
      new_row is some(later) and later.outing_id == earlier.outing_id
    })

    kept_stops = tx.keeps_rule("a booking never joins or leaves an outing", are_stops_kept)
    proved require kept_stops

    is_record_kept = bookings.all_changes(before.bookings, (_, old_row, new_row) => {
      earlier = old_row else return true
      new_row is not none and earlier.cancellation is none and tx.now < earlier.span.ends
    })

    kept_record = tx.keeps_rule(
      "a booking isn't deleted, or changed once it's canceled or over",
      is_record_kept,
    )
    proved require kept_record

    are_begun_kept = bookings.all_changes(before.bookings, (_, old_row, new_row) => {
      earlier = old_row else return true
      tx.now < earlier.span.starts
        or (new_row is some(later) and later.carries_on_from(earlier, tx.now))
    })

    kept_begun = tx.keeps_rule(
      "a booking that has begun keeps its place and its start, and isn't canceled",
      are_begun_kept,
    )
    proved require kept_begun

    only_open_places = bookings.all_changes(before.bookings, (_, old_row, new_row) => {
      later = new_row else return true
      closure = places.get(later.place_id)?.closure else return true
      earlier = old_row else return false
      later.is_cut_from(earlier)
        or (later.differs_only_in_end(earlier) and earlier.span.starts <= closure.at)
    })

    kept_closures = tx.keeps_rule(
      "nobody gets time on a closed place, except to extend a booking that had begun",
      only_open_places,
    )
    proved require kept_closures

    // The guard looks only at what has changed. The proof is of the whole rule, for all the rows.
    are_bookings_clear = bookings.all_changes(before.bookings, (id, old_row, new_row) => {
      later = new_row else return true

      // Minutes that have passed have to be clear too, unless the booking already had them.
      had_them = old_row is some(earlier) and later.carries_on_from(earlier, tx.now)
      needed = later.held_from(if had_them { tx.now } else { later.span.starts }) else return true
      ground.in_the_way(after, id, later.place_id, needed).is_empty()
    })

    are_links_clear = links == before.links or ground.above_others(after, links, tx.now).is_empty()
    tx.guard_rule("nobody is booked below anyone else", are_bookings_clear and are_links_clear)
    if not tx.skips_proof {
      proved require if ground.nobody_is_below(before, tx.now) {
        ground.nobody_is_below(after, tx.now)
      }

      proved require ground.books_nobody_below(before, after)

      // Nor does the guard refuse a change that its mutation has accepted.
      proved require if ground.nobody_is_below(before, tx.now) {
        are_bookings_clear and are_links_clear
      }

      // `invariants` has the guards for this one.
      proved require if before.is_whole() { after.is_whole() }
    }
  }

  // These also run after every change, and a new release tests them on the rows that it starts
  // with.
  fn invariants(before: State, after: State, edit checks: saved_state.Checks) {
    State { places, links, bookings, .. } = after

    are_places_unshared =
      bookings.all_changes(before.bookings, (id, _, _) => ground.has_place_to_itself(after, id))
    checks.guard_rule("two groups never share a place", are_places_unshared)

    are_booked_places_listed = bookings.all_new_values(
      before.bookings,
      booking => booking.place_id,
      id => places.has(id),
    )
      and places.all_changes(
        before.places,
        (id, _, _) => places.has(id) or not after.was_ever_booked(id),
      )
    checks.guard_rule("a booking's place is in the book", are_booked_places_listed)

    are_linked_places_listed = links.all(link => places.has(link.upper) and places.has(link.lower))
    checks.guard_rule("a link's places are in the book", are_linked_places_listed)

    has_no_loop =
      links == before.links or links.all(link => not fall_zone(links, link.lower).has(link.upper))
    checks.guard_rule("no place lies below itself", has_no_loop)

    do_stops_join_up = continuity.changes_join_up(before, after)
    checks.guard_rule("an outing's stops join up", do_stops_join_up)

    // These guards miss nothing, so rows that another release saved are whole too.
    proved require if before.is_whole() and checks.have_passed() { after.is_whole() }
    proved require if continuity.outings_join_up(before)
        and do_stops_join_up
        and checks.have_passed() {
      continuity.outings_join_up(after)
    }

    // No guard here refuses rows that are sound.
    proved require if after.is_whole() and ground.no_place_is_shared(after) {
      are_places_unshared and are_booked_places_listed and are_linked_places_listed and has_no_loop
    }
  }
}
