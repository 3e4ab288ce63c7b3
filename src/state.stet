// What the server saves, and the rules that every change has to follow. Rows are held in memory,
// and each change is synced to a log on disk before the reply is sent.
import server/members
import server/saved_state { Tx }
import server/store
import ../share/fall_lines { Link, fall_zone }
import ../share/places { Details }
import ./roles { Role, is_head_guide }

pub type UserName = Text
  where not it.is_blank() and it.char_count() <= 100, "Enter a name of up to 100 characters."

pub data Place { details: Details }

// Everyone who is signed in may see all of these rows.
pub type State {
  // By user id. Show these to others, and not email addresses.
  pub names: store.Table<Text, UserName> = store.Table(),
  pub places: store.Table<Text, Place> = store.Table(),
  // A school has few links, and every search reads them all, so they aren't in a table.
  pub links: List<Link> = [],
}

pub State is store.Tables

pub const database = saved_state.Database<State>.new()

// Users sign in with an email address that they've shown is theirs. Their session is in a cookie.
pub const store_options: saved_state.Options = saved_state.Options {
  members: members.Options {
    token_transport: :cookie,
    names: :confirmed_emails,
    // This lets one head guide remove another who has left.
    top_role: Role.head_guide.rank(),
  },
}

pub State is saved_state.Stored {
  keeps_members = true
  keeps_jobs = true
  staff_role = Role.head_guide.rank()  // The lowest rank for an export that takes `Staff`.

  // This runs after every change, and if a rule is broken, nothing is saved. Where a rule is
  // followed by `proved require`, `stet prove` also shows that no mutation can break it.
  fn rules(before: State, after: State, edit tx: Tx) {
    // A new table won't compile until it's listed here.
    State { names, places, links } = after

    only_own_name = names.all_changes(before.names, (member_id, _, _) => member_id == tx.user_id)
    tx.guard_rule(
      "only a head guide sets someone else's name",
      only_own_name or is_head_guide(tx.role),
    )

    is_same_book = places.all_changes(before.places, (_, _, _) => false) and links == before.links
    kept_book = tx.keeps_rule(
      "only a head guide changes the route book",
      is_same_book or is_head_guide(tx.role),
    )
    proved require kept_book
  }

  // These also run after every change, and a new release tests them on the rows that it starts
  // with.
  fn invariants(before: State, after: State, edit checks: saved_state.Checks) {
    State { places, links, .. } = after

    are_linked_places_listed = links.all(link => places.has(link.upper) and places.has(link.lower))
    checks.guard_rule("a link's places are in the book", are_linked_places_listed)

    has_no_loop =
      links == before.links or links.all(link => not fall_zone(links, link.lower).has(link.upper))
    checks.guard_rule("no place lies below itself", has_no_loop)
  }
}
