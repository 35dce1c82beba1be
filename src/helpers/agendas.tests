// What the secretary does to meetings and their items, and what an agenda then says. Each `id` is a
// meeting's, and items, organizations and members go by name.
import calls { Edit, ExportCall, Seen }
import time
import ../../share/agenda_types { Agenda, Item, Occasion, RuledItem, Topic }
import ../../share/rulings { Standing, Verdict }
import ../agenda
import ../attendance
import ../meetings { Outline }
import ../minutes
import ../moves { Destination }
import ./accounts { account_of, secretary }
import ./lists { listing_of }

pub fn scheduled(title: Str, day: Str) -> Text {
  secretary().send(Server.meetings.schedule(Occasion { title, day: date(day) }))
}

fn date(day: Str) -> time.Date { time.Date.parse(day) else panic("that's a date") }

// Adds a meeting whose one item, Loan, involves this organization.
pub fn meeting_about(name: Str, day: Str) -> Text {
  id = scheduled("Board meeting", day)
  put_on_agenda(id, "Loan", [name])
  id
}

pub fn reschedule(id: Str, day: Str) {
  edit_occasion(id, occasion => { occasion.day = date(day) })
}

pub fn edit_occasion(id: Str, change: fn(edit Occasion)) {
  shown = agenda_of(id).occasion
  var occasion = copy shown
  change(edit occasion)
  _ = secretary().send(Server.meetings.update(id, Edit.of(shown, occasion)))
}

pub fn excusing(name: Str, id: Str) -> ExportCall<()> { ticking(name, id, false) }

// Sets a member's box on the list of who attends.
pub fn ticking(name: Str, id: Str, is_coming: Bool) -> ExportCall<()> {
  Server.attendance.set_coming(account_of(name).id, id, is_coming)
}

pub fn excuse(name: Str, id: Str) { secretary().send(excusing(name, id)) }

pub fn recording(id: Str) -> ExportCall<()> { Server.minutes.record(Seen.of(agenda_of(id))) }

pub fn record_now(id: Str) { secretary().send(recording(id)) }

pub fn deleting(id: Str) -> ExportCall<()> {
  meeting = agenda_of(id)
  outline = Outline { id, occasion: meeting.occasion, item_ids: meeting.items.map(it => it.id) }
  Server.meetings.delete(Seen.of(outline))
}

pub fn delete_meeting(id: Str) { secretary().send(deleting(id)) }

// ## Items

pub fn put_on_agenda(id: Str, title: Str, names: [Str]) {
  topic = Topic { title, organization_ids: names.map(name => listing_of(name).id) }
  secretary().send(Server.agenda.add_item(id, topic))
}

pub fn edit_item(id: Str, title: Str, change: fn(edit Topic)) {
  item = item_called(id, title)
  var topic = copy item.topic
  change(edit topic)
  _ = secretary().send(Server.agenda.update_item(id, item.id, Edit.of(item.topic, topic)))
}

pub fn name_on(id: Str, title: Str, members: [Str]) {
  edit_item(id, title, topic => { topic.named_ids = members.map(name => account_of(name).id) })
}

fn seen_item(id: Str, title: Str) -> Seen<Item> {
  Seen.of(agenda_of(id).as_saved(item_called(id, title)))
}

pub fn taking_off(id: Str, title: Str) -> ExportCall<()> {
  Server.agenda.remove_item(id, seen_item(id, title))
}

pub fn take_off(id: Str, title: Str) { secretary().send(taking_off(id, title)) }

pub fn moving(id: Str, title: Str, to: Str) -> ExportCall<()> {
  destination = Destination { id: to, occasion: agenda_of(to).occasion }
  Server.moves.move(id, seen_item(id, title), Seen.of(destination))
}

pub fn move_to(id: Str, title: Str, to: Str) { secretary().send(moving(id, title, to)) }

// ## Reading an agenda

pub fn agenda_of(id: Str) -> Agenda { secretary().send(Server.agenda.get(id)) }

pub fn item_called(id: Str, title: Str) -> RuledItem {
  agenda_of(id).items.first_where(it => it.topic.title == title) else panic("not on the agenda")
}

pub fn verdicts(id: Str) -> List<Verdict> { agenda_of(id).items.map(it => it.ruling.verdict) }

pub fn names(item: RuledItem, standing: Standing) -> List<Text> {
  item.ruling.who(standing).map(it => it.name)
}

// An item's verdict, then who can decide it, who is still to be asked, and who must leave.
pub fn outcome(id: Str, title: Str) -> Text {
  item = item_called(id, title)
  groups = [names(item, :may_stay), names(item, :to_ask), names(item, :must_leave)]
  "{item.ruling.verdict.name}: {groups.map(it => it.join(" ")).join("/")}"
}
