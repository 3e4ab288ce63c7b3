// What becomes of an invitation when the head guide who sent it is disabled or demoted.
import calls
import tasks
import test_tabs { css }
import server/scenarios {
  TestClient, anonymous, checkpoint, consistently, kill, set_peer, start, wait,
}
import ./account
import ./main { play }
import ./people
import ./reset
import ./roles { Role }
import ./users { email_of, head_guide, id_of, invited, mailed_code, mails_to, signed_in }

// Returns the code in their link.
fn invite(sender: TestClient, name: Str, role: Role = :instructor) -> Text {
  since = checkpoint()
  sender.send(Server.people.invite(name, email_of(name), role))
  mailed_code(name, since)
}

fn can_join(code: Str) -> Bool {
  anonymous().post_call(Server.reset.set_password(code, "a-password")).status() < 300
}

fn names_listed(guide: TestClient) -> List<Text> {
  guide.send(Server.people.list()).map(person => person.name).sorted()
}

type Removal = disable | demote

fn Removal.apply(self, guide: TestClient, id: Str) {
  match self {
    :disable => guide.send(Server.people.set_disabled(id, true))
    :demote => guide.send(Server.people.set_role(id, :instructor))
  }
}

fn restore(guide: TestClient, id: Str) {
  guide.send(Server.people.set_disabled(id, false))
  guide.send(Server.people.set_role(id, :head_guide))
}

test "a head guide's unused invitations go with them, and don't come back" with scenarios {
  removal = each(Removal.disable, :demote)
  play(() => {
    (first, (cy, cy_id)) = (head_guide(), invited("Cy", :head_guide))
    (dees, guss) = (invite(cy, "Dee", :head_guide), invite(cy, "Gus"))
    expect can_join(invite(cy, "Eve"))
    _ = invite(cy, "Flo")
    flos = invite(first, "Flo")
    kill()
    start([])

    removal.apply(first, cy_id)
    expect not can_join(dees) and not can_join(guss)
    expect names_listed(first) == ["Cy", "Eve", "Flo", "Head guide"]
    restore(first, cy_id)
    expect not can_join(dees) and not can_join(guss)
    expect names_listed(first) == ["Cy", "Eve", "Flo", "Head guide"]
    expect signed_in("eve").send(Server.account.me()).name == "Eve"
    expect can_join(flos)
  })
}

test "an invitation goes with its sender even if it's been disabled, or asked for again"
    with scenarios {
  play(() => {
    (first, (cy, cy_id)) = (head_guide(), invited("Cy", :head_guide))
    _ = (invite(cy, "Dee", :head_guide), invite(cy, "Eve", :head_guide))
    first.send(Server.people.set_disabled(id_of(first, "Dee"), true))
    wait(11m)
    since = checkpoint()
    anonymous().send(Server.reset.send_link(email_of("Eve")))
    resent = mailed_code("Eve", since)

    first.send(Server.people.set_disabled(cy_id, true))
    expect not can_join(resent) and names_listed(first) == ["Cy", "Head guide"]
  })
}

test "an invitation that's still waiting to be mailed is never sent" with scenarios {
  play(() => {
    (cy, cy_id) = invited("Cy", :head_guide)
    set_peer("smtp", :down)
    cy.send(Server.people.invite("Dee", email_of("Dee"), :head_guide))
    wait(5s)
    head_guide().send(Server.people.set_disabled(cy_id, true))
    since = checkpoint()
    set_peer("smtp", :ok)
    expect consistently(5m, () => mails_to("dee", since).is_empty())
  })
}

test "an invitation that races its sender's removal doesn't outlast it" with scenarios {
  removal = each(Removal.disable, :demote)
  play(() => {
    (first, (cy, cy_id)) = (head_guide(), invited("Cy", :head_guide))
    simulate(only: [], () => {
      _ = tasks.map_index(2, i => {
        if i == 0 {
          _ = cy.post_call(Server.people.invite("Dee", email_of("Dee"), :head_guide))
        } else {
          removal.apply(first, cy_id)
        }
      })

      expect names_listed(first) == ["Cy", "Head guide"]
    })
  })
}

test "someone who accepts as their sender is removed either has an account or is refused"
    with scenarios {
  play(() => {
    (first, (cy, cy_id)) = (head_guide(), invited("Cy", :head_guide))
    accepting = Server.reset.set_password(invite(cy, "Dee"), "a-password")
    simulate(only: [], () => {
      replies = tasks.map_index(2, i => {
        if i == 0 { return anonymous().post_call(accepting) }
        first.post_call(Server.people.set_disabled(cy_id, true))
      })

      expect replies[1].status() < 300
      expect names_listed(first).has("Dee") == (replies[0].status() < 300)
    })
  })
}

test "People says which invitations will be withdrawn, before anything is"
    with scenarios, test_tabs {
  (choice, refusal) =
    each(("Disable", calls.CallErrorKind.signed_out), ("Make an instructor", :forbidden))
  play(() => {
    (first, (cy, _)) = (head_guide(), invited("Cy", :head_guide))
    _ = (invite(cy, "Gus"), invite(cy, "Flo"), invite(first, "Flo"))
    expect can_join(invite(cy, "Eve"))
    tab = first.open_tab("/people")
    _ = invite(cy, "Dee", :head_guide)
    wait(3s)

    tab.click("Change {email_of("cy")}")
    tab.click(choice)
    expect tab.is_visible(
      "This also withdraws 2 unused invitations that they sent: Dee (dee@example.com), Gus (gus@example.com)."
    )
    tab.click("Cancel")
    expect cy.send(Server.people.list()).size == 6

    tab.click("Change {email_of("cy")}")
    tab.click(choice)
    tab.click("Go ahead")
    expect tab.texts(css("tbody tr > :first-child")) == ["Cy", "Eve", "Flo", "Head guide"]
    expect cy.send(Server.people.list()) fails e and e.kind == refusal
  })
}

// ## Against a plain model

type Deputy = cy | di
type Guest = dee | eve

// With no deputy, it's the first head guide who invites.
type Step = invite(Deputy?, Guest, Role) | join(Guest) | remove(Deputy, Removal) | restore(Deputy)

data Unused { sender: Deputy?, code: Text }

test "a link works just while it's the latest, and its sender has been a head guide throughout" (
  steps: [Step; 12],
) with scenarios {
  set_time_limit(120s)
  play(() => {
    first = head_guide()
    ids = [invited("cy", :head_guide).1, invited("di", :head_guide).1]
    var unused = Map<Guest, Unused>(), joined = Set<Guest>(), removed = Set<Deputy>()
    var sent = List<(Guest, Text)>()
    for step in steps {
      match step {
        :invite(sender, guest, role) => {
          if joined.has(guest) or (sender is some(deputy) and removed.has(deputy)) { continue }
          code = invite(signed_in(sender?.name else "guide"), guest.name, role)
          unused[guest] = Unused { sender, code }
          sent.push((guest, code))
        }
        :join(guest) => if unused.swap_remove(guest) is some(invitation) {
          expect can_join(invitation.code)
          joined.add(guest)
        }
        :remove(deputy, removal) => {
          removal.apply(first, ids[Int(deputy)])
          removed.add(deputy)
          unused.retain((_, invitation) => invitation.sender != deputy)
        }
        :restore(deputy) => {
          restore(first, ids[Int(deputy)])
          removed.swap_remove(deputy)
        }
      }

      for guest in Guest.all {
        expect names_listed(first).has(guest.name) == (joined.has(guest) or unused.has(guest))
      }
    }

    for (guest, code) in sent { expect can_join(code) == (unused.get(guest)?.code == code) }
  })
}
