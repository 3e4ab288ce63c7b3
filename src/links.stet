// Recording which place lies directly below which.
import calls
import server/backend { Now, Tx, User }
import ../share/fall_lines { Link, fall_zone }
import ../share/plans { Booking }
import ./access
import ./ground
import ./schedule
import ./state { State }

// Every booking that this link would put above or below another.
export query clashing(_: User, db: State, now: Now, upper: Text, lower: Text) -> List<Booking> {
  proposed = db.links + [Link { upper, lower }]
  above = ground.above_others(db, proposed, now)
  below = above.flat_map(id => ground.beneath(db, proposed, id, now))
  schedule.listed(db, Set.of(above + below).keys(), now)
}

export mutation add(edit db: State, edit tx: Tx, upper: Text, lower: Text) {
  access.check_head_guide(tx, "link two places")
  check_is_downhill(db, upper, lower)
  link = Link { upper, lower }
  if db.links.has(link) { return }
  db.links.push(link)
  if ground.above_others(db, db.links, tx.now).first() is some(above_id) {
    above = schedule.shown(db, above_id, tx.now)
    below = schedule.shown(db, ground.beneath(db, db.links, above_id, tx.now)[0], tx.now)
    clash = "{below.summary()}, below {above.party()} on {above.place_name}"
    fail calls.invalid("That would put {clash}. One of them has to be moved or canceled first.")
  }
}

export mutation remove(edit db: State, edit tx: Tx, upper: Text, lower: Text) {
  access.check_head_guide(tx, "remove a link")
  db.links = fall_lines.without(db.links, Link { upper, lower })
}

fn check_is_downhill(db: State, upper: Text, lower: Text) {
  upper_name = access.place(db, upper).details.name
  lower_name = access.place(db, lower).details.name
  if upper == lower { fail calls.invalid("{upper_name} can't lie below itself.") }
  if fall_zone(db.links, lower).has(upper) {
    fail calls.invalid("{lower_name} is above {upper_name}, so it can't lie below it too.")
  }
}
