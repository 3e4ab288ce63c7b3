// These tests break each rule on purpose. The mutations never do, so nothing else would notice if a
// rule were weakened or removed.
import ../share/fall_lines { links_of }

fn open_place() -> Place {
  Place { details: Details { name: "Somewhere", crag: "Raven Creek" } }
}

fn school() -> State {
  var saved = State { links: links_of("pillar>curtain curtain>base") }
  for id in ["pillar", "curtain", "base", "gully"] { saved.places.insert(id, open_place()) }
  saved
}

// Returns whether the rules let `user_id` make this edit to the school. Its head guide is "guide".
fn is_allowed(user_id: Str, make_edit: fn(edit State)) -> Bool {
  role: Role = if user_id == "guide" { :head_guide } else { :instructor }
  before = school()
  var after = copy before, tx = saved_state.fake_tx(user_id, Moment.epoch(), role.rank())
  make_edit(edit after)
  saved_state.run_rules(before, after, edit tx)
  tx.broken_rule is none
}

test "only a head guide sets someone else's name" {
  expect is_allowed(each("ann", "guide"), db => db.names.put("ann", "Ann"))
  expect not is_allowed("bo", db => db.names.put("ann", "Ann"))
}

test "only a head guide changes the route book" {
  who = each("ann", "guide")
  expect is_allowed(who, db => db.places.put("cave", open_place())) == (who == "guide")
  expect is_allowed(who, db => db.places.remove("gully")) == (who == "guide")
  expect is_allowed(who, db => db.links.clear()) == (who == "guide")
}

test "a link's places are in the book" {
  expect not is_allowed("guide", db => db.links.append(links_of(each("base>cave", "cave>base"))))
  expect not is_allowed("guide", db => db.places.remove("curtain"))
}

test "no place lies below itself" {
  expect not is_allowed("guide", db => db.links.append(links_of(each("base>pillar", "base>base"))))
}
