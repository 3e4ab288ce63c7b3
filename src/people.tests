import test_tabs { open_tab }
import server/scenarios { TestClient, anonymous, checkpoint, wait }
import ./account { head_guide, mailed_code, signed_in }
import ./main { play }
import ./people
import ./reset
import ./roles { Role }
import ./school { book, call_off, open_school }

// Returns someone whom the head guide has invited, and their account's id.
pub fn invited(name: Str, role: Role = :instructor) -> (TestClient, Text) {
  (guide, since) = (head_guide(), checkpoint())
  guide.send(Server.people.invite(name, email_of(name), role))
  anonymous().send(Server.reset.set_password(mailed_code(name, since), "a-password"))
  (signed_in(name), id_of(guide, name))
}

pub fn email_of(name: Str) -> Text { "{name.lower_ascii()}@example.com" }

pub fn id_of(guide: TestClient, name: Str) -> Text {
  everyone = guide.send(Server.people.list())
  copy (everyone.first_where(it => it.email == email_of(name)) else panic("not listed")).id
}

test "a head guide invites another, demotes them, and disables them" with scenarios, test_tabs {
  play(() => {
    (office, since) = (head_guide().open_tab("/account"), checkpoint())
    office.click("People")
    office.type("Their name", "ann")
    office.type("Their email", "ann@example.com")
    office.type("Their role", "Head guide")
    office.click("Invite")
    anonymous().send(Server.reset.set_password(mailed_code("ann", since), "a-password"))

    ann = signed_in("ann")
    expect ann.send(Server.people.list()).size == 2
    wait(5s)
    office.click("Change ann@example.com")
    office.click("Make an instructor")
    expect ann.send(Server.people.list()) fails e and e.kind is :forbidden
    office.click("Change ann@example.com")
    office.click("Disable")
    expect ann.send(Server.people.list()) fails e and e.kind is :signed_out
  })
}

test "an instructor can't invite anyone, or promote themselves" with scenarios {
  play(() => {
    (ann, ann_id) = invited("ann")
    inviting = Server.people.invite("cy", "cy@example.com", :instructor)
    expect ann.send(inviting) fails e and e.kind is :forbidden
    expect ann.send(Server.people.set_role(ann_id, :head_guide)) fails e and e.kind is :forbidden
  })
}

test "a disabled instructor's booking keeps its ground until it's canceled" with scenarios {
  play(() => {
    (school, (leaver, leaver_id)) = (open_school(), invited("cy"))
    left_behind = book(leaver, school.pillar, "09:00-12:00")
    school.guide.send(Server.people.set_disabled(leaver_id, true))
    expect book(school.bo, school.base, "09:00-12:00") fails e and e.message.contains("Intro (cy)")
    call_off(school.guide, left_behind, "Cy has left")
    expect book(school.bo, school.base, "09:00-12:00") succeeds
  })
}

test "a head guide can disable another, even the first, but not themselves" with scenarios {
  play(() => {
    ((ann, ann_id), first) = (invited("ann", :head_guide), head_guide())
    ann.send(Server.people.set_disabled(id_of(ann, "guide"), true))
    expect first.send(Server.people.list()) fails e and e.kind is :signed_out
    expect ann.send(Server.people.set_disabled(ann_id, true)) fails e and e.kind is :forbidden
  })
}

test "an invitation from before senders were recorded is nobody's to withdraw" {
  invitee = members.Member { id: "dee", name: "dee@example.com", role: 0, invited: true }
  expect pending_inviter(State {}, invitee) is none
}
