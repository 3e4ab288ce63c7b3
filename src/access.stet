// Who may do what. Everyone who is signed in may read the whole book, so this is about changing it.
// Mutations ask here, and don't test the caller themselves.
import calls
import server/backend { Tx }
import ./roles { is_head_guide }
import ./state { Place, State }

// `action` finishes the sentence "Only the head guide can…".
pub fn check_head_guide(tx: Tx, action: Str) {
  if not is_head_guide(tx.role) { fail calls.forbidden("Only the head guide can {action}.") }
}

pub fn place(db: State, id: Str) -> Place {
  db.places.get(id) else fail calls.not_found("That place isn't in the route book.")
}
