// The school's routes, waiting areas and paths.
import calls
import unicode
import server/backend { Tx, User }
import ../share/places { Details }
import ./access
import ./state { State }

pub data Place { key id: Text, details: Details }

// The places are in the order that they were added.
pub data Book { places: List<Place> }

export query contents(_: User, db: State) -> Book {
  Book { places: db.places.all().map(row => Place { id: row.key(), details: row.value().details }) }
}

// Returns the new place's id.
export mutation add(edit db: State, edit tx: Tx, details: Details) -> Text {
  access.check_head_guide(tx, "add a place")
  id = tx.new_id()
  check_name_is_free(db, id, details.name)
  db.places.insert(id, state.Place { details })
  id
}

// If two places shared a name, a group could book one and go to the other.
fn check_name_is_free(db: State, id: Str, name: Str) {
  wanted = unicode.name_key(name)
  for row in db.places.all() {
    other = row.value().details
    if row.key() != id and unicode.name_key(other.name) == wanted {
      fail calls.invalid("{other.name} is already in the book, at {other.crag}.", field: "name")
    }
  }
}
