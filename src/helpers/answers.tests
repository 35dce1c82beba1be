// What members declare, and what they're still asked.
import calls { Seen }
import time
import server/scenarios { checkpoint, last_as_reply, TestClient, wait }
import ../declarations
import ../interests { Reason, ShownStep, Subject }
import ../questions { Question, ShownTie }
import ../reminders
import ./accounts { account_of, secretary, signed_in }
import ./agendas { agenda_of, item_called }

pub fn question_about(member: TestClient, name: Str) -> Question {
  asked = member.send(Server.declarations.mine()).questions
  asked.first_where(it => it.profile.name == name) else panic("not on the form")
}

pub fn has_no_tie(member: TestClient, names: [Str]) {
  asked = names.map(name => question_about(member, name))
  member.send(Server.declarations.declare_no_tie(Seen.of(asked)))
}

pub fn has_tie(member: TestClient, name: Str, details: Str = "") {
  tie = ShownTie { kind: :relative, details }
  member.send(Server.declarations.declare_tie(Seen.of(question_about(member, name)), tie))
}

// The organizations that a member's form still asks about.
pub fn asked_of(name: Str) -> List<Text> {
  form = signed_in(name).send(Server.declarations.mine()).questions
  form.filter(it => it.status is not :answered).map(it => Text(it.profile.name))
}

// Reminds a member, and returns the mail that they get.
pub fn reminder_to(name: Str) -> Text {
  since = checkpoint()
  expect secretary().send(Server.reminders.send([account_of(name).id])) == [name]
  wait(1m)
  last_as_reply(since.outgoing_calls("MAIL {name.lower_ascii()}@example.com")).body
}

// ## Personal interests

// An item as a member's screen shows it now.
pub fn seen_by(member: TestClient, id: Str, title: Str) -> Seen<Subject> {
  item = item_called(id, title)
  Seen.of(Subject {
    meeting_id: id,
    occasion: agenda_of(id).occasion,
    item_id: item.id,
    item_title: title,
    organization_ids: item.topic.organization_ids,
    organizations: item.organizations,
    last_step_id: member.send(Server.interests.mine(id)).get(item.id)?.id,
  })
}

pub fn declares(member: TestClient, id: Str, title: Str, reason: Reason = "It's personal") {
  member.send(Server.interests.declare(seen_by(member, id, title), reason))
}

pub fn withdraws(member: TestClient, id: Str, title: Str) {
  member.send(Server.interests.withdraw(seen_by(member, id, title)))
}

pub fn steps_of(member: TestClient) -> List<Text> {
  member.send(Server.declarations.mine()).interest_history.map(step => {
    ShownStep { occasion, item_title, reason, taken_at, .. } = step
    "{time.date(taken_at)}: {occasion.title}, {occasion.day}, {item_title}, {reason else "withdrawn"}"
  })
}

pub fn interest_rows() -> List<Text> {
  rows = secretary().get("/personal-interests.csv").body.lines()
  expect rows[0].ends_with("Member,Meeting,Day,Item,Reason,Declared on,Status")
  rows[1..].map(row => Text(row))
}
