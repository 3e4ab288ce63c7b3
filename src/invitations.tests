// What becomes of an invitation when the head guide who sent it is disabled or demoted.
import server/scenarios { TestClient, anonymous, checkpoint, kill, start }
import ./account { head_guide, mailed_code, signed_in }
import ./main { play }
import ./people { email_of, invited }
import ./reset
import ./roles { Role }

// Returns the code in their link.
fn invite(sender: TestClient, name: Str, role: Role = :instructor) -> Text {
  since = checkpoint()
  sender.send(Server.people.invite(name, email_of(name), role))
  mailed_code(name, since)
}

fn can_join(code: Str) -> Bool {
  anonymous().post_call(Server.reset.set_password(code, "a-password")).status() < 300
}

fn names_listed() -> List<Text> {
  head_guide().send(Server.people.list()).map(person => person.name).sorted()
}

type Removal = disable | demote

fn Removal.apply(self, guide: TestClient, id: Str) {
  match self {
    :disable => guide.send(Server.people.set_disabled(id, true))
    :demote => guide.send(Server.people.set_role(id, :instructor))
  }
}

fn restore(guide: TestClient, id: Str) {
  guide.send(Server.people.set_disabled(id, false))
  guide.send(Server.people.set_role(id, :head_guide))
}

test "a head guide's unused invitations go with them, and don't come back" with scenarios {
  removal = each(Removal.disable, :demote)
  play(() => {
    (first, (cy, cy_id)) = (head_guide(), invited("Cy", :head_guide))
    (dees, guss) = (invite(cy, "Dee", :head_guide), invite(cy, "Gus"))
    expect can_join(invite(cy, "Eve"))
    _ = invite(cy, "Flo")
    flos = invite(first, "Flo")
    kill()
    start([])

    removal.apply(first, cy_id)
    expect not can_join(dees) and not can_join(guss)
    expect names_listed() == ["Cy", "Eve", "Flo", "Head guide"]
    restore(first, cy_id)
    expect not can_join(dees) and not can_join(guss)
    expect names_listed() == ["Cy", "Eve", "Flo", "Head guide"]
    expect signed_in("eve").send(Server.account.me()).name == "Eve"
    expect can_join(flos)
  })
}
