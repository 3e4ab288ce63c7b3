import tasks
import test_tabs { open_tab }
import server/scenarios { TestClient, anonymous, checkpoint, consistently, kill, start }
import ./main { play }
import ./people
import ./reset
import ./users {
  email_of, head_guide, id_of, invited, joined, mailed_code, sign_in_by_form, signed_in,
}

test "signing in takes the right password, which its owner can change" with scenarios, test_tabs {
  play(() => {
    (_, tab) = (joined("ann"), open_tab("/"))
    sign_in_by_form(tab, "ann", "a-wrong-one")
    expect tab.is_visible("Those details don't match an account.")
    sign_in_by_form(tab, "ann", "a-password")
    tab.visit("/account")
    tab.type("Current password", "a-password")
    tab.type("New password", "another-password")
    tab.click("Change password")
    expect tab.is_visible("Your password has been changed.")
  })
}

test "an address signs in whatever its capitals" with scenarios {
  play(() => {
    _ = joined("Ann")
    signing_in = Server.account.sign_in(email_of("Ann").upper_ascii(), "a-password")
    expect anonymous().send(signing_in) succeeds
  })
}

test "the first head guide gives their own name" with scenarios, test_tabs {
  play(() => {
    guide = head_guide()
    tab = guide.open_tab("/account")
    tab.type("Your name", "Marit")
    tab.click("Save name")
    expect guide.send(Server.account.me()).name == "Marit"
  })
}

// ## Names

const name_taken = "Someone else already has that name."

fn call_self(user: TestClient, name: UserName) {
  _ = user.send(Server.account.rename(Edit.of(user.send(Server.account.me()).name, name)))
}

test "nobody can take someone else's name, or be invited under it" with scenarios {
  play(() => {
    (guide, ann, bo) = (head_guide(), joined("Ann"), joined("Bo"))
    for name in ["Ann", " ANN ", "head  guide"] {
      expect call_self(bo, name) fails e and e.message == name_taken
    }

    expect guide.send(Server.people.invite("ann", email_of("amy"), :instructor)) fails e
      and e.message == name_taken
    call_self(ann, "ANN")
    call_self(bo, "Ann B")
    for _ in 0..2 {
      guide.send(Server.people.invite("Dee", email_of("Dee"), :instructor))
    }

    expect guide.send(Server.people.list()).map(it => it.name).sorted()
      == ["ANN", "Ann B", "Dee", "Head guide"]
  })
}

test "a blank, a control character or reversed text doesn't get someone another's name"
    with scenarios {
  play(() => {
    (guide, _, bo) = (head_guide(), joined("Ann"), joined("Bo"))
    for (name, refusal) in [
      ("Ann\u{2800}", name_taken),
      ("Ann\u{1}", name_taken),
      (
        "\u{202e}nnA",
        "That has a hidden character that changes the direction of text. Type it afresh.",
      ),
    ] {
      expect call_self(bo, name) fails e and e.message == refusal
      expect guide.send(Server.people.invite(name, email_of("amy"), :instructor)) fails e
        and e.message == refusal
    }

    call_self(bo, "Zoë O’Neil")
    expect bo.send(Server.account.me()).name == "Zoë O’Neil"
  })
}

test "people keep the names that an earlier release saved, and can't reach another by steps" {
  var db = State {}
  saved: List<UserName> = ["Ann", "Ann\u{2800}", "\u{202e}nnA", "O'Neil", "O’Neil", "Li Na", "Lina"]
  for name in saved { db.names.put(name, name) }
  for name in saved { expect set_name(edit db, name, name) succeeds }
  expect set_name(edit db, "O’Neil", "O’NEIL") succeeds
  expect set_name(edit db, "Li Na", "Li\u{200a}Na") fails e and e.message == name_taken
}

test "an invited or disabled account holds its name, and a withdrawn one doesn't" with scenarios {
  play(() => {
    (guide, bo, (_, ann_id)) = (head_guide(), joined("Bo"), invited("Ann"))
    guide.send(Server.people.set_disabled(ann_id, true))
    guide.send(Server.people.invite("Dee", email_of("Dee"), :instructor))
    for name in ["A\u{200b}nn", "Dee\u{a0}"] {
      expect call_self(bo, name) fails e and e.message == name_taken
    }

    guide.send(Server.people.withdraw(id_of(guide, "Dee")))
    expect call_self(bo, "Dee") succeeds
  })
}

test "an invitation that's refused over its name sends nothing, and ends no link" with scenarios {
  play(() => {
    (guide, at_first) = (head_guide(), checkpoint())
    guide.send(Server.people.invite("Dee", email_of("Dee"), :instructor))
    (code, since) = (mailed_code("Dee", at_first), checkpoint())
    for mailbox in ["dee", "eve"] {
      expect guide.send(Server.people.invite("Head guide", email_of(mailbox), :instructor)) fails e
        and e.message == name_taken
    }

    expect consistently(30s, () => since.outgoing_calls("MAIL").is_empty())
    expect anonymous().send(Server.reset.set_password(code, "a-password")) succeeds
  })
}

test "an instructor can be \"Head guide\" once nobody else is" with scenarios {
  play(() => {
    (guide, bo) = (head_guide(), joined("Bo"))
    call_self(guide, "Marit")
    call_self(bo, "Head guide")
    expect not bo.send(Server.account.me()).is_head_guide
    expect call_self(guide, "Head guide") fails e and e.message == name_taken
  })
}

test "start-up can add a second \"Head guide\", and both can keep that name" with scenarios {
  play(() => {
    kill()
    start(["ADMIN_EMAIL={email_of("spare")}"])
    (first, spare) = (head_guide(), signed_in("spare"))
    expect spare.send(Server.people.list()).map(it => it.name) == ["Head guide", "Head guide"]
    expect call_self(first, "Head guide") succeeds
    expect call_self(spare, "Head Guide") succeeds
    call_self(spare, "Marit")
    expect call_self(spare, "Head guide") fails e and e.message == name_taken
  })
}

test "when two renames and an invitation race for a name, exactly one gets it" with scenarios {
  play(() => {
    (guide, ann, bo) = (head_guide(), joined("Ann"), joined("Bo"))
    racers = [
      ann.new_call(Server.account.rename(Edit.of("Ann", "Dee"))),
      bo.new_call(Server.account.rename(Edit.of("Bo", "Dee"))),
      guide.new_call(Server.people.invite("Dee", email_of("Dee"), :instructor)),
    ]
    simulate(only: [], () => {
      replies = tasks.map_index(racers.size, i => racers[i].send())
      expect replies.count(reply => reply.contains(name_taken)) == 2
    })

    expect guide.send(Server.people.list()).count(it => it.name == "Dee") == 1
  })
}

test "both forms say that a name is taken" with scenarios, test_tabs {
  play(() => {
    (_, tab) = (joined("Ann"), head_guide().open_tab("/account"))
    tab.type("Your name", "Ann")
    tab.click("Save name")
    expect tab.is_visible(name_taken) and not tab.is_visible("Your name has been saved.")

    tab.visit("/people")
    tab.type("Their name", "Ann")
    tab.type("Their email", email_of("amy"))
    tab.click("Invite")
    expect tab.is_visible(name_taken) and tab.value("Their email") == email_of("amy")
  })
}
