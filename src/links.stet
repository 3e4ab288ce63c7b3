// Recording which place lies directly below which.
import calls
import server/backend { Tx }
import ../share/fall_lines { Link, fall_zone }
import ./access
import ./state { State }

export mutation add(edit db: State, edit tx: Tx, upper: Text, lower: Text) {
  access.check_head_guide(tx, "link two places")
  check_is_downhill(db, upper, lower)
  link = Link { upper, lower }
  if not db.links.has(link) { db.links.push(link) }
}

export mutation remove(edit db: State, edit tx: Tx, upper: Text, lower: Text) {
  access.check_head_guide(tx, "remove a link")
  db.links.retain(link => link != Link { upper, lower })
}

fn check_is_downhill(db: State, upper: Text, lower: Text) {
  upper_name = access.place(db, upper).details.name
  lower_name = access.place(db, lower).details.name
  if upper == lower { fail calls.invalid("{upper_name} can't lie below itself.") }
  if fall_zone(db.links, lower).has(upper) {
    fail calls.invalid("{lower_name} is above {upper_name}, so it can't lie below it too.")
  }
}
