import test_tabs
import server/scenarios { anonymous, checkpoint, wait }
import ./main { play }
import ./people
import ./reset
import ./school { open_school }
import ./steps { book, call_off }
import ./users { email_of, head_guide, id_of, invited, mailed_code, signed_in }

test "a head guide invites another, demotes them, and disables them" with scenarios, test_tabs {
  play(() => {
    (office, since) = (head_guide().open_tab("/account"), checkpoint())
    office.click("People")
    office.type("Their name", "ann")
    office.type("Their email", email_of("ann"))
    office.type("Their role", "Head guide")
    office.click("Invite")
    anonymous().send(Server.reset.set_password(mailed_code("ann", since), "a-password"))

    ann = signed_in("ann")
    expect ann.send(Server.people.list()).size == 2
    wait(5s)
    office.click("Change {email_of("ann")}")
    office.click("Make an instructor")
    expect ann.send(Server.people.list()) fails e and e.kind is :forbidden
    office.click("Change {email_of("ann")}")
    office.click("Disable")
    expect ann.send(Server.people.list()) fails e and e.kind is :signed_out
  })
}

test "an instructor can't invite anyone, or promote themselves" with scenarios {
  play(() => {
    (ann, ann_id) = invited("ann")
    inviting = Server.people.invite("cy", email_of("cy"), :instructor)
    expect ann.send(inviting) fails e and e.kind is :forbidden
    expect ann.send(Server.people.set_role(ann_id, :head_guide)) fails e and e.kind is :forbidden
  })
}

test "a disabled instructor's booking keeps its ground until it's canceled" with scenarios {
  play(() => {
    (school, (leaver, leaver_id)) = (open_school(), invited("cy"))
    left_behind = book(leaver, school.pillar, "09:00-12:00")
    school.guide.send(Server.people.set_disabled(leaver_id, true))
    expect book(school.bo, school.base, "09:00-12:00") fails e and e.message.contains("Intro (cy)")
    call_off(school.guide, left_behind, "Cy has left")
    expect book(school.bo, school.base, "09:00-12:00") succeeds
  })
}

test "a head guide can disable another, even the first, but not themselves" with scenarios {
  play(() => {
    ((ann, ann_id), first) = (invited("ann", :head_guide), head_guide())
    ann.send(Server.people.set_disabled(id_of(ann, "guide"), true))
    expect first.send(Server.people.list()) fails e and e.kind is :signed_out
    expect ann.send(Server.people.set_disabled(ann_id, true)) fails e and e.kind is :forbidden
  })
}

test "an invitation from before senders were recorded is nobody's to withdraw" {
  invitee = members.Member { id: "dee", name: email_of("dee"), role: 0, invited: true }
  expect pending_inviter(State {}, invitee) is none
}
