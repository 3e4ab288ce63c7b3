// The rules that every change has to follow, whichever mutation makes it. Each is checked at every
// write. Where one is followed by `proved require`, `stet prove` also shows that no mutation can
// break it. state.tests breaks each on purpose.
part of state

pub State is saved_state.Stored {
  keeps_members = true
  keeps_jobs = true
  staff_role = Role.head_guide.rank()  // The lowest rank for an export that takes `Staff`.

  // This runs after every change, and if a rule is broken, nothing is saved.
  fn rules(before: State, after: State, edit tx: Tx) {
    // A new table won't compile until it's listed here, which is the time to give it its rules.
    State { names: _, inviters: _, places: _, links: _, bookings: _, outings: _ } = after

    guard_nobody_is_below(before, after, edit tx)
    guard_closed_places(before, after, edit tx)
    guard_whose_bookings(before, after, edit tx)
    guard_the_past(before, after, edit tx)
    guard_outings(before, after, edit tx)
    guard_route_book(before, after, edit tx)
    guard_names(before, after, edit tx)

    // `invariants` has the guards for this one. The `proved require` lines in the functions that
    // this calls only reach each mutation's proof because it has one of its own.
    if not tx.skips_proof {
      proved require if before.is_whole() { after.is_whole() }
    }
  }

  // These also run after every change, and a new release tests them on the rows that it starts
  // with.
  fn invariants(before: State, after: State, edit checks: saved_state.Checks) {
    State { places, links, bookings, .. } = after

    are_places_unshared =
      bookings.all_changes(before.bookings, (id, _, _) => ground.has_place_to_itself(after, id))
    checks.guard_rule("two groups never share a place", are_places_unshared)

    are_booked_places_listed = bookings.all_new_values(
      before.bookings,
      booking => booking.place_id,
      id => places.has(id),
    )
      and places.all_changes(
        before.places,
        (id, _, _) => places.has(id) or not after.was_ever_booked(id),
      )
    checks.guard_rule("a booking's place is in the book", are_booked_places_listed)

    are_linked_places_listed = links.all(link => places.has(link.upper) and places.has(link.lower))
    checks.guard_rule("a link's places are in the book", are_linked_places_listed)

    has_no_loop =
      links == before.links or links.all(link => not fall_zone(links, link.lower).has(link.upper))
    checks.guard_rule("no place lies below itself", has_no_loop)

    do_stops_join_up = continuity.changes_join_up(before, after)
    checks.guard_rule("an outing's stops join up", do_stops_join_up)

    // These guards miss nothing, so rows that another release saved are whole too.
    proved require if before.is_whole() and checks.have_passed() { after.is_whole() }
    proved require if continuity.outings_join_up(before)
        and do_stops_join_up
        and checks.have_passed() {
      continuity.outings_join_up(after)
    }

    // No guard here refuses rows that are sound.
    proved require if after.is_whole() and ground.no_place_is_shared(after) {
      are_places_unshared and are_booked_places_listed and are_linked_places_listed and has_no_loop
    }
  }
}

// Every booking and link is of a place that's in the book, and no place lies below itself.
spec fn State.is_whole(self) -> Bool {
  @booked_places_are_listed() and fall_lines.has_no_loop(@links) and every link in @links {
    @places.row(link.upper) is not none and @places.row(link.lower) is not none
  }
}

pub proof fn new_state_is_whole() { claim State {}.is_whole() }

// ## Who is below whom

fn guard_nobody_is_below(before: State, after: State, edit tx: Tx) {
  State { links, bookings, .. } = after

  // The guard looks only at what has changed. The proof is of the whole rule, for all the rows.
  are_bookings_clear = bookings.all_changes(before.bookings, (id, old_row, new_row) => {
    later = new_row else return true

    // Minutes that have passed have to be clear too, unless the booking already had them.
    had_them = old_row is some(earlier) and later.carries_on_from(earlier, tx.now)
    needed = later.held_from(if had_them { tx.now } else { later.span.starts }) else return true
    ground.in_the_way(after, id, later.place_id, needed).is_empty()
  })

  are_links_clear = links == before.links or ground.above_others(after, links, tx.now).is_empty()
  tx.guard_rule("nobody is booked below anyone else", are_bookings_clear and are_links_clear)
  if not tx.skips_proof {
    proved require if ground.nobody_is_below(before, tx.now) {
      ground.nobody_is_below(after, tx.now)
    }

    proved require ground.books_nobody_below(before, after)

    // Nor does the guard refuse a change that its mutation has accepted.
    proved require if ground.nobody_is_below(before, tx.now) {
      are_bookings_clear and are_links_clear
    }
  }
}

// ## Bookings

fn guard_closed_places(before: State, after: State, edit tx: Tx) {
  State { places, bookings, .. } = after

  only_open_places = bookings.all_changes(before.bookings, (_, old_row, new_row) => {
    later = new_row else return true
    closure = places.get(later.place_id)?.closure else return true
    earlier = old_row else return false
    later.is_cut_from(earlier)
      or (later.differs_only_in_end(earlier) and earlier.span.starts <= closure.at)
  })

  kept_closures = tx.keeps_rule(
    "nobody gets time on a closed place, except to extend a booking that had begun",
    only_open_places,
  )
  proved require kept_closures
}

fn guard_whose_bookings(before: State, after: State, edit tx: Tx) {
  State { bookings, .. } = after

  in_own_name = bookings.all_new_values(
    before.bookings,
    booking => booking.instructor_id,
    id => id == tx.user_id,
  )
  kept_own_name = tx.keeps_rule("nobody books in someone else's name", in_own_name)
  proved require kept_own_name

  only_own_bookings = bookings.all_changes(before.bookings, (_, old_row, new_row) => {
    earlier = old_row else return true
    earlier.instructor_id == tx.user_id
      or (is_head_guide(tx.role) and new_row is some(later) and later.is_cut_from(earlier))
  })

  kept_own_bookings = tx.keeps_rule(
    "only its instructor changes a booking, though a head guide can call it off",
    only_own_bookings,
  )
  proved require kept_own_bookings
}

fn guard_the_past(before: State, after: State, edit tx: Tx) {
  State { bookings, .. } = after

  is_record_kept = bookings.all_changes(before.bookings, (_, old_row, new_row) => {
    earlier = old_row else return true
    new_row is not none and earlier.cancellation is none and tx.now < earlier.span.ends
  })

  kept_record =
    tx.keeps_rule("a booking isn't deleted, or changed once it's canceled or over", is_record_kept)
  proved require kept_record

  are_begun_kept = bookings.all_changes(before.bookings, (_, old_row, new_row) => {
    earlier = old_row else return true
    tx.now < earlier.span.starts
      or (new_row is some(later) and later.carries_on_from(earlier, tx.now))
  })

  kept_begun = tx.keeps_rule(
    "a booking that has begun keeps its place and its start, and isn't canceled",
    are_begun_kept,
  )
  proved require kept_begun
}

// Whether this is `earlier`, apart from being canceled or ending sooner.
fn Booking.is_cut_from(self, earlier: Booking) -> Bool {
  self == Booking { ..earlier, span: @span, cancellation: @cancellation, early_end: @early_end }
    and @span.starts == earlier.span.starts
    and @span.ends <= earlier.span.ends
}

// Whether this still has the ground that `earlier` has held so far. An early end is rounded down to
// a whole minute, so it may lie just before `now`.
fn Booking.carries_on_from(self, earlier: Booking, now: Moment) -> Bool {
  @cancellation is none
    and @place_id == earlier.place_id
    and @span.starts == earlier.span.starts
    and now - 1m < @span.ends
}

// ## Outings

fn guard_outings(before: State, after: State, edit tx: Tx) {
  State { bookings, outings, .. } = after

  only_own_outings = outings.all_changes(before.outings, (_, old_row, new_row) => {
    new_row?.instructor_id == tx.user_id
      and (old_row is none or old_row?.instructor_id == tx.user_id)
  })

  kept_own_outings = tx.keeps_rule(
    "only its instructor gives an outing its stops, and it isn't deleted",
    only_own_outings,
  )
  proved require kept_own_outings

  are_stops_kept = bookings.all_changes(before.bookings, (_, old_row, new_row) => {
    earlier = old_row else return true
    new_row is some(later) and later.outing_id == earlier.outing_id
  })

  kept_stops = tx.keeps_rule("a booking never joins or leaves an outing", are_stops_kept)
  proved require kept_stops
}

// ## The route book

fn guard_route_book(before: State, after: State, edit tx: Tx) {
  State { places, links, bookings, .. } = after

  are_places_same = places.all_changes(before.places, (_, _, _) => false)
  is_same_book = are_places_same and links == before.links
  kept_book = tx.keeps_rule(
    "only a head guide changes the route book",
    is_same_book or is_head_guide(tx.role),
  )
  proved require kept_book

  // The rules about who is below whom go by the links, so they wouldn't notice one being lost.
  are_bookings_same = bookings.all_changes(before.bookings, (_, _, _) => false)
  kept_links = tx.keeps_rule(
    "a change to a place or a booking leaves the links alone",
    links == before.links or (are_places_same and are_bookings_same),
  )
  proved require kept_links
}

// ## People

fn guard_names(before: State, after: State, edit tx: Tx) {
  State { names, .. } = after

  only_own_name = names.all_changes(before.names, (member_id, _, _) => member_id == tx.user_id)
  kept_own_name = tx.keeps_rule(
    "only a head guide sets someone else's name",
    only_own_name or is_head_guide(tx.role),
  )
  proved require kept_own_name

  no_name_is_borrowed = names.all_changes(before.names, (id, old_name, new_name) => {
    name = new_name else return true

    // Only a head guide who is added at start-up gives their own account its first name.
    (old_name is none and id == tx.user_id and name == start_up_name)
      or not after.is_new_name_clash(id, old_name, name)
  })

  kept_names = tx.keeps_rule("nobody is given another account's name", no_name_is_borrowed)
  proved require kept_names
}
