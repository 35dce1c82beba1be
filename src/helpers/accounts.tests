// The people in a scene. Each one's address is their name at example.com.
//
// Here and in the other helpers, one whose name ends in -ing only prepares a call, from what a
// screen would show now. The test then chooses who sends it, and when.
import calls { Edit, ExportCall, Seen }
import test_tabs { BrowserTab }
import server/scenarios {
  anonymous, as_user, becomes_true, Checkpoint, checkpoint, last_as_reply, TestClient,
}
import ../../share/terms { Position }
import ../account
import ../people { Account, Appointment }
import ../reset

// The settings in `play` add this account.
pub fn secretary() -> TestClient { signed_in("secretary") }

pub fn signed_in(name: Str) -> TestClient {
  signing_in = Server.account.sign_in("{name}@example.com", "a-password")
  as_user(name).with_login(anonymous().post_call(signing_in))
}

pub fn sign_in_by_form(tab: BrowserTab, name: Str, password: Str) {
  tab.type("Email", "{name}@example.com")
  tab.type("Password", password)
  tab.click("Sign in")
}

// Returns the code in the newest mail to them, which starts with a link that ends in it.
pub fn mailed_code(name: Str, since: Checkpoint) -> Text {
  to_them: Text = "MAIL {name.lower_ascii()}@example.com"
  expect becomes_true(20s, () => not since.outgoing_calls(to_them).is_empty())
  line = copy last_as_reply(since.outgoing_calls(to_them)).body.lines()[0]
  Text(line.cut('#').1 else line)
}

pub fn inviting(name: Str, email: Str, position: Position = :member) -> ExportCall<()> {
  Server.people.invite(email, Appointment { name, position })
}

// Returns someone who has accepted the secretary's invitation.
pub fn invited(name: Str, position: Position = :member) -> TestClient {
  since = checkpoint()
  secretary().send(inviting(name, "{name.lower_ascii()}@example.com", position: position))
  anonymous().send(Server.reset.set_password(mailed_code(name, since), "a-password"))
  signed_in(name)
}

// Invites Ed, and returns the code that he's mailed.
pub fn invite_ed(position: Position) -> Text {
  since = checkpoint()
  secretary().send(inviting("Ed", "ed@example.com", position: position))
  mailed_code("Ed", since)
}

pub fn withdrawing(name: Str) -> ExportCall<()> { Server.people.withdraw(account_of(name).id) }

pub fn account_of(name: Str) -> Account {
  accounts = secretary().send(Server.people.list())
  accounts.first_where(it => it.appointment.name == name) else panic("not listed")
}

pub fn leaving(name: Str) -> ExportCall<()> {
  Server.people.set_left(Seen.of(account_of(name)), true)
}

pub fn bring_back(name: Str) {
  secretary().send(Server.people.set_left(Seen.of(account_of(name)), false))
}

pub fn reappoint(name: Str, wanted: Appointment) {
  Account { id, appointment, .. } = account_of(name)
  _ = secretary().send(Server.people.update(id, Edit.of(appointment, wanted)))
}
