// The school's routes, waiting areas and paths.
import calls { Edit, Seen }
import server/backend { Tx, User }
import ../share/places { Book, Closure, Details, Name, Place }
import ./access
import ./account
import ./naming { read_the_same }
import ./saved_names { check_is_legible_or_kept, crag_meant, is_new_place_clash }
import ./school_time
import ./state { State }

pub fn shown(db: State, id: Str) -> Place {
  saved = access.place(db, id)
  closure = saved.closure.map(it => Closure {
    reason: it.reason,
    by_name: account.name_of(db, it.by_id),
    at: it.at,
    day: school_time.local(it.at).date,
  })

  Place { id, details: saved.details, closure }
}

export query contents(_: User, db: State) -> Book {
  Book { places: db.places.all().keys().map(id => shown(db, id)), links: db.links }
}

export query one(_: User, db: State, id: Text) -> Place { shown(db, id) }

// Returns the new place's id.
export mutation add(edit db: State, edit tx: Tx, details: Details) -> Text {
  access.check_head_guide(tx, "add a place")
  id = tx.new_id()
  crag = checked_crag(db, details.crag)
  check_name(db, id, details.name)
  db.places.insert(id, state.Place { details: Details { ..details, crag } })
  id
}

export mutation update(edit db: State, edit tx: Tx, id: Text, change: Edit<Details>) -> Details {
  claim every other_id: Text {
    db.places.row(other_id)?.closure == (old db).places.row(other_id)?.closure
  }

  access.check_head_guide(tx, "edit a place")
  var place = access.place(db, id)
  typed = change.over(place.details)
  crag = checked_crag(db, typed.crag)
  check_name(db, id, typed.name)
  is_respelling = typed.crag != place.details.crag and read_the_same(typed.crag, place.details.crag)
  if is_respelling { respell_crag(edit db, typed.crag) }
  place.details = if is_respelling { typed } else { Details { ..typed, crag } }
  db.places.put(id, place)
  place.details
}

// This is for a place that was added by mistake. Taking its links away with it would cut the way
// down from the places above it, so the head guide has to remove each of those on purpose.
export mutation remove(edit db: State, edit tx: Tx, seen: Seen<Place>) {
  access.check_head_guide(tx, "remove a place")
  id = seen.value.id
  seen.check_unchanged(shown(db, id))
  if db.links.any(link => link.upper == id or link.lower == id) {
    fail calls.invalid(
      "{seen.value.details.name} is still linked to other places. Remove those links first."
    )
  }

  if db.was_ever_booked(id) {
    fail calls.invalid("{seen.value.details.name} has bookings on record. Close it instead.")
  }

  db.places.remove(id)
}

// If two places shared a name, a group could book one and go to the other.
fn check_name(db: State, id: Str, name: Name) {
  earlier = db.places.get(id)?.details.name
  check_is_legible_or_kept(earlier, name, "name")
  for row in db.places.all() {
    other = row.value().details
    if row.key() != id and is_new_place_clash(earlier, name, other.name) {
      fail calls.invalid("{other.name} is already in the book, at {other.crag}.", field: "name")
    }
  }
}

// Returns the crag as the places there spell it, so that a stray space or capital can't split it.
fn checked_crag(db: State, typed: Name) -> Name {
  known = crag_meant(crags(db).keys(), typed)
  check_is_legible_or_kept(known, typed, "crag")
  known else typed
}

fn crags(db: State) -> Set<Name> { Set.of(db.places.all().map(row => row.value().details.crag)) }

// Gives this spelling to every place at the crag.
fn respell_crag(edit db: State, crag: Name) {
  for id in db.places.all().keys() {
    invariant every other_id: Text {
      (db.places.row(other_id) is none) == ((old db).places.row(other_id) is none)
    }

    var place = access.place(db, id)
    if not read_the_same(place.details.crag, crag) { continue }
    place.details.crag = crag
    db.places.put(id, place)
  }
}
