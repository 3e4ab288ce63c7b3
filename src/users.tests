// The people in scenes, and their mail. Each goes by a name, from which their address is made.
import test_tabs { BrowserTab }
import server/scenarios {
  Checkpoint, TestClient, anonymous, as_user, becomes_true, checkpoint, last_as_reply,
}
import ./account
import ./people
import ./reset
import ./roles { Role }

pub fn email_of(name: Str) -> Text { "{name.lower_ascii()}@example.com" }

// The settings in `play` add this account.
pub fn head_guide() -> TestClient { signed_in("guide") }

// Returns an instructor who has accepted an invitation.
pub fn joined(name: Str) -> TestClient { invited(name).0 }

// Returns someone whom the head guide has invited, and their account's id.
pub fn invited(name: Str, role: Role = :instructor) -> (TestClient, Text) {
  (guide, since) = (head_guide(), checkpoint())
  guide.send(Server.people.invite(name, email_of(name), role))
  anonymous().send(Server.reset.set_password(mailed_code(name, since), "a-password"))
  (signed_in(name), id_of(guide, name))
}

pub fn id_of(guide: TestClient, name: Str) -> Text {
  everyone = guide.send(Server.people.list())
  copy (everyone.first_where(it => it.email == email_of(name)) else panic("not listed")).id
}

pub fn signed_in(name: Str) -> TestClient {
  signing_in = Server.account.sign_in(email_of(name), "a-password")
  as_user(name).with_login(anonymous().post_call(signing_in))
}

pub fn sign_in_by_form(tab: BrowserTab, name: Str, password: Str) {
  tab.type("Email", email_of(name))
  tab.type("Password", password)
  tab.click("Sign in")
}

pub fn mails_to(name: Str, since: Checkpoint) -> List<scenarios.OutgoingCall> {
  since.outgoing_calls("MAIL {email_of(name)}")
}

// Returns the code in the newest mail to them, which starts with that or with a link that ends in
// it.
pub fn mailed_code(name: Str, since: Checkpoint) -> Text {
  expect becomes_true(20s, () => not mails_to(name, since).is_empty())
  line = copy last_as_reply(mails_to(name, since)).body.lines()[0]
  Text(line.cut('#').1 else line)
}
