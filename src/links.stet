// Recording which place lies directly below which.
import calls
import server/backend { Now, Tx, User }
import ../share/fall_lines { Link, fall_zone, ice_reaches }
import ../share/plans { Booking }
import ./access
import ./ground
import ./roles { is_head_guide }
import ./schedule
import ./state { State }

// Every booking that this link would put above or below another. If it would make a loop, none is
// in its way, since it would be refused whatever was canceled.
export query clashing(_: User, db: State, now: Now, upper: Text, lower: Text) -> List<Booking> {
  claim if db.booked_places_are_listed() { succeeds }
  claim if succeeds {
    every id: Text {
      schedule.shows(result, id)
        == (not ice_reaches(db.links, lower, upper)
          and would_clash(db, db.links + [Link { upper, lower }], id, now))
    }
  }

  if fall_zone(db.links, lower).has(upper) { return [] }
  proposed = db.links + [Link { upper, lower }]
  above = ground.above_others(db, proposed, now)
  below = above.flat_map(id => ground.beneath(db, proposed, id, now))
  prove every id: Text {
    below.has(id) == (any top in above { ground.will_drop_ice_on(db, proposed, top, id, now) })
  }

  prove every id: Text {
    below.has(id) == (any top: Text { ground.will_drop_ice_on(db, proposed, top, id, now) })
  }

  prove every id: Text {
    (above.has(id) or below.has(id)) == would_clash(db, proposed, id, now)
  }

  schedule.listed(db, Set.of(above + below).keys(), now)
}

spec fn would_clash(db: State, links: [Link], id: Text, now: Moment) -> Bool {
  any other_id: Text {
    ground.will_drop_ice_on(db, links, id, other_id, now)
      or ground.will_drop_ice_on(db, links, other_id, id, now)
  }
}

export mutation add(edit db: State, edit tx: Tx, upper: Text, lower: Text) {
  claim succeeds == (is_head_guide(tx.role) and is_harmless(old db, upper, lower, tx.now))
  claim if succeeds {
    every link: Link {
      db.links.has(link) == ((old db).links.has(link) or link == Link { upper, lower })
    }
  }

  access.check_head_guide(tx, "link two places")
  check_is_downhill(db, upper, lower)
  link = Link { upper, lower }
  if db.links.has(link) { return }
  db.links = fall_lines.adding(db.links, link)
  if ground.above_others(db, db.links, tx.now).first() is some(above_id) {
    above = schedule.shown(db, above_id, tx.now)
    below = schedule.shown(db, ground.beneath(db, db.links, above_id, tx.now)[0], tx.now)
    clash = "{below.summary()}, below {above.party()} on {above.place_name}"
    fail calls.invalid("That would put {clash}. One of them has to be moved or canceled first.")
  }
}

export mutation remove(edit db: State, edit tx: Tx, upper: Text, lower: Text) {
  claim succeeds == is_head_guide(tx.role)
  claim if succeeds {
    every link: Link {
      db.links.has(link) == ((old db).links.has(link) and link != Link { upper, lower })
    }
  }

  access.check_head_guide(tx, "remove a link")
  db.links = fall_lines.without(db.links, Link { upper, lower })
}

// Whether the link joins two places, makes no loop, and puts no booked group below another.
spec fn is_harmless(db: State, upper: Text, lower: Text, now: Moment) -> Bool {
  link = Link { upper, lower }
  db.places.row(upper) is not none
    and db.places.row(lower) is not none
    and not ice_reaches(db.links, lower, upper)
    and (db.links.has(link) or every upper_id: Text, lower_id: Text {
      not ground.will_drop_ice_on(db, db.links + [link], upper_id, lower_id, now)
    })
}

fn check_is_downhill(db: State, upper: Text, lower: Text) {
  upper_name = access.place(db, upper).details.name
  lower_name = access.place(db, lower).details.name
  if upper == lower { fail calls.invalid("{upper_name} can't lie below itself.") }
  if fall_zone(db.links, lower).has(upper) {
    fail calls.invalid("{lower_name} is above {upper_name}, so it can't lie below it too.")
  }
}
