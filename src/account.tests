// Scenes get their users from `head_guide` and `joined`.
import test_tabs { BrowserTab, open_tab }
import server/scenarios { Checkpoint, TestClient, anonymous, as_user, becomes_true, last_as_reply }
import ./main { play }
import ./people { email_of, invited }

// The settings in `play` add this account.
pub fn head_guide() -> TestClient { signed_in("guide") }

// Returns an instructor who has accepted an invitation.
pub fn joined(name: Str) -> TestClient { invited(name).0 }

// Returns the code in the newest mail to them, which starts with that or with a link that ends in
// it.
pub fn mailed_code(name: Str, since: Checkpoint) -> Text {
  to_them: Text = "MAIL {name.lower_ascii()}@example.com"
  expect becomes_true(20s, () => not since.outgoing_calls(to_them).is_empty())
  line = copy last_as_reply(since.outgoing_calls(to_them)).body.lines()[0]
  Text(line.cut('#').1 else line)
}

pub fn signed_in(name: Str) -> TestClient {
  signing_in = Server.account.sign_in("{name}@example.com", "a-password")
  as_user(name).with_login(anonymous().post_call(signing_in))
}

pub fn sign_in_by_form(tab: BrowserTab, name: Str, password: Str) {
  tab.type("Email", "{name}@example.com")
  tab.type("Password", password)
  tab.click("Sign in")
}

test "signing in takes the right password, which its owner can change" with scenarios, test_tabs {
  play(() => {
    (_, tab) = (joined("ann"), open_tab("/"))
    sign_in_by_form(tab, "ann", "a-wrong-one")
    expect tab.is_visible("Those details don't match an account.")
    sign_in_by_form(tab, "ann", "a-password")
    tab.visit("/account")
    tab.type("Current password", "a-password")
    tab.type("New password", "another-password")
    tab.click("Change password")
    expect tab.is_visible("Your password has been changed.")
  })
}

test "the first head guide gives their own name" with scenarios, test_tabs {
  play(() => {
    guide = head_guide()
    tab = guide.open_tab("/account")
    tab.type("Your name", "Marit")
    tab.click("Save name")
    expect guide.send(Server.account.me()).name == "Marit"
  })
}

// ## Names

const name_taken = "Someone else already has that name."

fn call_self(user: TestClient, name: UserName) {
  _ = user.send(Server.account.rename(Edit.of(user.send(Server.account.me()).name, name)))
}

test "nobody can take someone else's name, or be invited under it" with scenarios {
  play(() => {
    (guide, ann, bo) = (head_guide(), joined("Ann"), joined("Bo"))
    for name in ["Ann", " ANN ", "head  guide"] {
      expect call_self(bo, name) fails e and e.message == name_taken
    }

    expect guide.send(Server.people.invite("ann", "amy@example.com", :instructor)) fails e
      and e.message == name_taken
    call_self(ann, "ANN")
    call_self(bo, "Ann B")
    for _ in 0..2 {
      guide.send(Server.people.invite("Dee", email_of("Dee"), :instructor))
    }

    expect guide.send(Server.people.list()).map(it => it.name).sorted()
      == ["ANN", "Ann B", "Dee", "Head guide"]
  })
}
