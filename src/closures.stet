// Closing a place and reopening it. Its bookings stay and keep their ground, since a group may
// already be there, and that also means that reopening can't put anyone below anyone else.
import calls { Seen }
import server/backend { Now, Tx, User }
import ../share/fall_lines { fall_zone, ice_reaches }
import ../share/places { Place }
import ../share/plans { Booking, Reason }
import ./access
import ./notice_mail
import ./roles { is_head_guide }
import ./route_book
import ./schedule
import ./state { Closure, database, State }

// The live bookings that closing a place would affect, or does.
pub data Affected { on_it: List<Booking>, below_it: List<Booking> }

export query affected(_: User, db: State, now: Now, id: Text) -> Affected {
  claim if db.booked_places_are_listed() { succeeds }
  claim if succeeds { is_exact(result, db, id, now) }

  affected_by(db, id, now)
}

// Whether `found` has every booking that it should, each in the right list, and no others.
spec fn is_exact(found: Affected, db: State, place_id: Text, now: Moment) -> Bool {
  every id: Text {
    if db.bookings.row(id) is some(saved) and saved.cancellation is none and now < saved.span.ends {
      schedule.shows(found.on_it, id) == (saved.place_id == place_id)
        and schedule.shows(found.below_it, id)
          == (saved.place_id != place_id and ice_reaches(db.links, place_id, saved.place_id))
    } else {
      not schedule.shows(found.on_it, id) and not schedule.shows(found.below_it, id)
    }
  }
}

fn affected_by(db: State, id: Text, now: Moment) -> Affected {
  claim if db.booked_places_are_listed() { succeeds }
  claim if succeeds { is_exact(result, db, id, now) }

  zone = fall_zone(db.links, id)
  nearby = db.bookings_ending_after(now).filter(it => {
    db.bookings.get(it) is some(saved) and zone.has(saved.place_id)
  })

  planned = schedule.listed(db, nearby, now).filter(booking => booking.phase.is_live())
  Affected {
    on_it: planned.filter(booking => booking.plan.place_id == id),
    below_it: planned.filter(booking => booking.plan.place_id != id),
  }
}

// The ids of the instructors on the place who aren't told of its closure, or wouldn't be. Enabling
// an account doesn't send the email that it missed, so those stay listed.
export query untold(user: User, now: Now, id: Text) -> List<Text> {
  if not access.may_see_who_is_disabled(user) { return [] }
  db = database.state()
  missed = db.places.get(id)?.closure?.untold_ids else []
  missed + notice_mail.unreachable_ids(database.members(), affected_by(db, id, now).on_it)
}

export mutation close(edit db: State, edit tx: Tx, id: Text, reason: Reason) {
  claim if (old db).booked_places_are_listed() {
    succeeds == (is_head_guide(tx.role) and (old db).is_open(id))
  }

  claim if succeeds {
    db.places.row(id)?.closure is some(closure)
      and closure == Closure { ..closure, reason, by_id: tx.user_id, at: tx.now }
      and db.places.differs_only_at((old db).places, id)
  }

  access.check_head_guide(tx, "close a place")
  var place = access.open_place(db, id)
  on_it = affected_by(db, id, tx.now).on_it
  untold_ids = notice_mail.unreachable_ids(tx.members, on_it)
  place.closure = Closure { reason, by_id: tx.user_id, at: tx.now, untold_ids }
  db.places.put(id, place)
  notice_mail.queue_for_closure(edit tx, on_it)
}

// `seen` has the closure that the head guide was shown, so they can't lift a newer one unread.
export mutation reopen(edit db: State, edit tx: Tx, seen: Seen<Place>) {
  claim if succeeds {
    db.is_open(seen.value.id) and db.places.differs_only_at((old db).places, seen.value.id)
  }

  claim if succeeds and (old db).places.row(seen.value.id)?.closure is some(lifted) {
    seen.value.closure is some(shown) and shown.at == lifted.at and shown.reason == lifted.reason
  }

  access.check_head_guide(tx, "reopen a place")
  id = seen.value.id
  var place = access.place(db, id)
  seen.check_unchanged(route_book.shown(db, id))
  place.closure = none
  db.places.put(id, place)
}
