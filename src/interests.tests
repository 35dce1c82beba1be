// agenda.tests says what's in `spring_meeting`.
import calls { Edit }
import tasks
import server/scenarios { TestClient }
import ./account { secretary, signed_in }
import ./agenda { agenda_of, edit_item, item_called, name_on, reschedule, Sample, spring_meeting }
import ./declarations
import ./main { play, skip_to }
import ./meetings
import ./minutes { record_now }
import ./organizations { rename }
import ./people { Appointment, invited, reappoint }

with scenarios

// An item as a member's screen shows it now.
pub fn seen_by(member: TestClient, id: Str, title: Str) -> Seen<Subject> {
  item = item_called(id, title)
  Seen.of(Subject {
    meeting_id: id,
    occasion: agenda_of(id).occasion,
    item_id: item.id,
    item_title: title,
    organization_ids: item.topic.organization_ids,
    organizations: item.organizations,
    last_step_id: member.send(Server.interests.mine(id)).get(item.id)?.id,
  })
}

pub fn declares(member: TestClient, id: Str, title: Str, reason: Reason = "It's personal") {
  member.send(Server.interests.declare(seen_by(member, id, title), reason))
}

pub fn withdraws(member: TestClient, id: Str, title: Str) {
  member.send(Server.interests.withdraw(seen_by(member, id, title)))
}

pub fn steps_of(member: TestClient) -> List<Text> {
  member.send(Server.declarations.mine()).interest_history.map(step => {
    ShownStep { occasion, item_title, reason, taken_at, .. } = step
    "{time.date(taken_at)}: {occasion.title}, {occasion.day}, {item_title}, {reason else "withdrawn"}"
  })
}

test "a reason isn't blank, and has up to 500 characters" {
  expect Reason.of(each("", " \n\u{a0}", "a".repeat(501))) is none
  expect Reason.of("é".repeat(500)) is not none
}

test "each step stays in its member's history, as it was shown" {
  play(() => {
    Sample { id, ann, bo, .. } = spring_meeting()
    declares(bo, id, "Lunch", "My niece is the cook")
    declares(bo, id, "Loan", "I'd guarantee it")
    edit_item(id, "Lunch", topic => { topic.title = "Catering" })
    reschedule(id, "2027-03-10")
    skip_to("2027-03-02T09:00:00Z")
    declares(bo, id, "Catering", "My niece owns it")
    withdraws(bo, id, "Catering")
    expect withdraws(bo, id, "Catering") fails e and e.message.contains("no interest")
    expect steps_of(ann).is_empty()
    expect steps_of(bo) == [
      "2027-03-02: Spring meeting, 2027-03-10, Catering, withdrawn",
      "2027-03-02: Spring meeting, 2027-03-10, Catering, My niece owns it",
      "2027-03-01: Spring meeting, 2027-03-01, Loan, I'd guarantee it",
      "2027-03-01: Spring meeting, 2027-03-01, Lunch, My niece is the cook",
    ]
  })
}

test "a step needs a seat now and on the day, and a meeting that isn't recorded" {
  play(() => {
    Sample { id, ann, bo, .. } = spring_meeting()
    for member in [ann, bo] { declares(member, id, "Lunch") }
    skip_to("2027-03-02T09:00:00Z")
    reappoint("Ann", Appointment { name: "Ann", position: :secretary })
    (ed, bos_screen) = (invited("Ed"), seen_by(bo, id, "Lunch"))
    for outsider in [secretary(), signed_in("Ann"), ed] {
      expect declares(outsider, id, "Lunch") fails e and e.kind is :forbidden
      expect withdraws(outsider, id, "Lunch") fails e and e.kind is :forbidden
      expect outsider.send(Server.interests.withdraw(bos_screen)) fails e and e.kind is :forbidden
    }

    record_now(id)
    expect withdraws(bo, id, "Lunch") fails e and e.message.contains("has been recorded")
    expect declares(bo, id, "Loan") fails e and e.message.contains("has been recorded")
    expect steps_of(bo).size == 1
  })
}

type Meanwhile = meeting_title | day | item_title | organizations | their_names | own_step

test "a step is refused from a screen that's out of date" {
  meanwhile = each(Meanwhile.all)
  play(() => {
    Sample { id, bo, .. } = spring_meeting()
    declares(bo, id, "Lunch")
    (seen, occasion) = (seen_by(bo, id, "Lunch"), agenda_of(id).occasion)
    match meanwhile {
      :meeting_title => _ = secretary()
        .send(Server.meetings.update(id, Edit.of(occasion, Occasion { ..occasion, title: "AGM" })))
      :day => reschedule(id, "2027-03-10")
      :item_title => edit_item(id, "Lunch", topic => { topic.title = "Catering" })
      :organizations => edit_item(id, "Lunch", topic => topic.organization_ids.clear())
      :their_names => rename("Cafe", "Casino")
      :own_step => declares(bo, id, "Lunch", "On second thoughts")
    }

    for call in [Server.interests.declare(seen, "Another"), Server.interests.withdraw(seen)] {
      expect bo.send(call) fails e and e.code == "changed_elsewhere"
    }
  })
}

test "other changes to an item, and other members' steps, don't stop one" {
  play(() => {
    Sample { id, ann, bo, .. } = spring_meeting()
    seen = seen_by(bo, id, "Lunch")
    edit_item(id, "Lunch", topic => { topic.needs = 4 })
    name_on(id, "Lunch", ["Bo"])
    declares(ann, id, "Lunch")
    bo.send(Server.interests.declare(seen, "My niece is the cook"))
  })
}

test "of steps that are sent at once, one is taken from each member" {
  play(() => {
    Sample { id, ann, bo, .. } = spring_meeting()
    (senders, seen) = ([ann, ann, bo], seen_by(ann, id, "Lunch"))
    call = Server.interests.declare(seen, "It's personal")
    replies = tasks.map_index(3, i => senders[i].post_call(call))
    expect replies.count(reply => reply.status() == 200) == 2
    expect steps_of(ann).size == 1 and steps_of(bo).size == 1
  })
}

test "steps on one item stop at ten a day, but a new interest is never turned away" {
  play(() => {
    Sample { id, ann, .. } = spring_meeting()
    for _ in 0..5 {
      declares(ann, id, "Lunch")
      withdraws(ann, id, "Lunch")
    }

    declares(ann, id, "Lunch")
    refusal = "You've changed your interest in this item too often today. Try again tomorrow."
    expect declares(ann, id, "Lunch", "Another") fails e and e.message == refusal
    expect withdraws(ann, id, "Lunch") fails e and e.message == refusal
    declares(ann, id, "Expenses")

    skip_to("2027-03-02T00:01:00Z")
    withdraws(ann, id, "Lunch")
    expect steps_of(ann).count(step => step.contains("Lunch")) == 12
  })
}
