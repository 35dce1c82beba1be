import server/scenarios { TestClient, wait }
import ../share/rulings { Standing, Verdict }
import ./account { secretary }
import ./bylaws { Bylaws, set_bylaws }
import ./declarations { has_no_tie, has_tie }
import ./main { play, skip_to }
import ./meetings
import ./organizations { archive, listed, listing_of, rename }
import ./people { Appointment, invited, leaving, reappoint }

with scenarios

pub type Sample {
  pub id: Text,
  pub ann: TestClient,
  pub bo: TestClient,
  pub cy: TestClient,
  pub di: TestClient,
}

// A board of four with a quorum of three, and today's meeting, which has an item for each verdict.
//
//          Bank (Loan)   Cafe (Lunch)   Dairy (Milk)
//     Ann  no tie        no tie         no tie
//     Bo   no tie        no tie         tie
//     Cy   no tie                       tie
//     Di   tie
pub fn sample_meeting() -> Sample {
  for name in ["Bank", "Cafe", "Dairy"] { _ = listed(name) }
  (di, cy, bo, ann) = (invited("Di"), invited("Cy"), invited("Bo"), invited("Ann"))
  has_no_tie(ann, ["Bank", "Cafe", "Dairy"])
  has_no_tie(bo, ["Bank", "Cafe"])
  has_tie(bo, "Dairy", "My aunt")
  has_no_tie(cy, ["Bank"])
  has_tie(cy, "Dairy", "My uncle")
  has_tie(di, "Bank", "My son")

  id = scheduled("Spring meeting", "2027-03-01")
  put_on_agenda(id, "Loan", ["Bank"])
  put_on_agenda(id, "Lunch", ["Cafe"])
  put_on_agenda(id, "Milk", ["Dairy"])
  Sample { id, ann, bo, cy, di }
}

pub fn scheduled(title: Str, day: Str) -> Text {
  occasion = Occasion { title, day: time.Date.parse(day) else panic("that's a date") }
  secretary().send(Server.meetings.schedule(occasion))
}

pub fn reschedule(id: Str, day: Str) {
  occasion = agenda_of(id).occasion
  moved = Occasion { ..occasion, day: time.Date.parse(day) else panic("that's a date") }
  _ = secretary().send(Server.meetings.update(id, Edit.of(occasion, moved)))
}

pub fn put_on_agenda(id: Str, title: Str, names: [Str]) {
  topic = Topic { title, organization_ids: names.map(name => listing_of(name).id) }
  secretary().send(Server.agenda.add_item(id, topic))
}

pub fn agenda_of(id: Str) -> Agenda { secretary().send(Server.agenda.get(id)) }

pub fn verdicts(id: Str) -> List<Verdict> { agenda_of(id).items.map(it => it.ruling.verdict) }

pub fn names(item: RuledItem, standing: Standing) -> List<Text> {
  item.ruling.who(standing).map(it => it.name)
}

test "a verdict follows each new answer" {
  play(() => {
    Sample { id, ann, cy, .. } = sample_meeting()
    expect verdicts(id) == [:cleared, :waiting, :too_few]
    has_no_tie(cy, ["Cafe", "Dairy"])
    has_tie(ann, "Bank")
    expect verdicts(id) == [:too_few, :cleared, :waiting]
  })
}

test "an item stops being cleared when it gains an organization that nobody was asked about" {
  play(() => {
    id = sample_meeting().id
    loan = copy agenda_of(id).items[0]
    wider = Topic { ..loan.topic, organization_ids: [listing_of("Bank").id, listed("Broker")] }
    _ = secretary().send(Server.agenda.update_item(id, loan.id, Edit.of(loan.topic, wider)))
    expect verdicts(id)[0] is :waiting
    expect names(agenda_of(id).items[0], :to_ask) == ["Ann", "Bo", "Cy"]
    expect names(agenda_of(id).items[0], :must_leave) == ["Di"]
  })
}

test "an item stops being cleared after a renaming, a resignation or a higher quorum" {
  play(() => {
    id = sample_meeting().id
    rename("Bank", "Casino")
    expect verdicts(id)[0] is :waiting
    rename("Casino", "Bank")
    expect verdicts(id)[0] is :cleared
    if each(true, false) {
      secretary().send(leaving("Cy"))
    } else {
      set_bylaws(Bylaws { quorum: 4, first_month: 1 })
    }

    expect verdicts(id)[0] is :too_few
  })
}

test "a change that's saved by a fast clock reaches any meeting whose day it hadn't passed" {
  play(() => {
    id = sample_meeting().id
    reschedule(id, "2027-03-10")
    skip_to("2027-03-11T11:59:00Z")
    secretary().send(leaving("Cy"))
    skip_to("2027-03-02T09:00:00Z")
    set_bylaws(Bylaws { quorum: 4, first_month: 1 })
    loan = copy agenda_of(id).items[0]
    expect names(loan, :may_stay) == ["Ann", "Bo"] and loan.ruling.needed == 4
  })
}

test "once a fast clock is put right, a change isn't held up behind one that it dated" {
  play(() => {
    id = sample_meeting().id
    reschedule(id, "2027-03-10")
    skip_to("2028-03-01T09:00:00Z")
    reappoint("Cy", Appointment { name: "Cyril", position: :member })
    set_bylaws(Bylaws { quorum: 2, first_month: 1 })
    rename("Cafe", "Caterer")

    skip_to("2027-03-02T09:00:00Z")
    secretary().send(leaving("Cyril"))
    set_bylaws(Bylaws { quorum: 4, first_month: 1 })
    rename("Caterer", "Casino")
    for clock in ["2027-03-03T09:00:00Z", "2027-03-12T09:00:00Z"] {
      skip_to(clock)
      items = agenda_of(id).items
      expect names(items[0], :may_stay) == ["Ann", "Bo"]
      expect items[0].ruling.needed == 4 and items[1].organizations == ["Casino"]
    }
  })
}

test "this year's answers don't clear an item that's put off until next year" {
  play(() => {
    id = sample_meeting().id
    occasion = agenda_of(id).occasion
    later = Occasion { ..occasion, day: time.Date { year: 2028, month: 1, day: 1 } }
    _ = secretary().send(Server.meetings.update(id, Edit.of(occasion, later)))
    expect verdicts(id)[0] is :waiting and agenda_of(id).unopened_year == "2028"
    expect names(agenda_of(id).items[0], :must_leave) == ["Di"]
  })
}

test "once a meeting's day is over, an answer can reveal a tie but can't clear anyone" {
  play(() => {
    Sample { id, ann, cy, .. } = sample_meeting()
    wait(48h)
    has_no_tie(cy, ["Bank", "Cafe", "Dairy"])
    expect verdicts(id) == [:cleared, :waiting, :too_few]
    expect names(agenda_of(id).items[2], :must_leave) == ["Bo", "Cy"]

    has_tie(ann, "Bank")
    expect verdicts(id)[0] is :too_few
  })
}

test "an agenda involves only organizations that members are asked about" {
  play(() => {
    (id, _) = (sample_meeting().id, listed("Printer"))
    expect archive("Bank") fails e and e.message.contains("on the agenda of “Spring meeting”")
    archive("Printer")
    expect put_on_agenda(id, "Posters", ["Printer"]) fails e and e.message.contains("is archived")
    expect put_on_agenda(id, "Loans", ["Bank", "Bank"]) fails e and e.message.contains("once")
    made_up = Topic { title: "Posters", organization_ids: ["nothing"] }
    expect secretary().send(Server.agenda.add_item(id, made_up)) fails e
      and e.message.contains("to the list")
  })
}

test "a meeting isn't deleted from a screen that hasn't shown its newest item" {
  play(() => {
    id = scheduled("AGM", "2027-05-01")
    shown = meetings.Outline { id, occasion: agenda_of(id).occasion, item_ids: [] }
    put_on_agenda(id, "Minutes", [])
    expect secretary().send(Server.meetings.delete(Seen.of(shown))) fails e
      and e.code == "changed_elsewhere"
  })
}
