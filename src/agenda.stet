// One meeting's items, each with its ruling.
import calls { Edit, Seen }
import time
import extra/text_order
import server/backend { Now, Staff, Tx, User }
import ../share/agenda_types { Agenda, Attendee, Item, Occasion, RuledItem, Topic }
import ../share/timing { Day }
import ../share/years
import ./access
import ./attendance
import ./clearance { Case }
import ./days
import ./labels
import ./name_order
import ./state { Meeting, Record, State }

export query get(user: User, db: State, now: Now, id: Text) -> Agenda {
  claim succeeds == (db.records.has(id) or db.meetings.has(id))
  claim if succeeds {
    result.id == id
      and if db.records.row(id) is some(record) {
        result.occasion == record.occasion
          and result.attendees == record.attendees
          and result.items == record.items
      } else {
        describes(db, id, result.occasion, result.attendees, result.items)
      }
  }

  find(db, user, id, now)
}

// Whether these are an open meeting as it stands. An agenda and a new record both have to be.
pub spec fn describes(
  db: State,
  id: Str,
  occasion: Occasion,
  attendees: [Attendee],
  items: [RuledItem],
) -> Bool {
  db.meetings.row(id) is some(meeting)
    and occasion == meeting.occasion
    and attendance.is_roll(db, id, days.of(db, occasion.day), attendees)
    and are_ruled_on(db, id, meeting, items)
}

spec fn are_ruled_on(db: State, meeting_id: Str, meeting: Meeting, items: [RuledItem]) -> Bool {
  items.size == meeting.items.size and every i, item in meeting.items {
    is_ruled_on(db, meeting_id, days.of(db, meeting.occasion.day), item, items[i])
  }
}

spec fn is_ruled_on(db: State, meeting_id: Str, day: Day, item: Item, shown: RuledItem) -> Bool {
  ruling = clearance.rule_on(db, Case { meeting_id, day, item_id: item.id, topic: item.topic })
  shown.id == item.id
    and shown.topic == item.topic
    and shown.organizations == labels.of_organizations(db, item.topic.organization_ids, day)
    and shown.ruling.verdict == ruling.verdict
    and shown.ruling.needed == ruling.needed
    and is_permutation(shown.ruling.seats, ruling.seats)
}

pub fn find(db: State, user: User, id: Str, now: Moment) -> Agenda {
  match access.meeting(db, user, id) {
    :open(meeting) => as_it_stands(db, id, meeting, now)
    :recorded(Record { occasion, attendees, items, stamp }) => Agenda {
      id,
      occasion,
      attendees,
      items,
      timing: :over,
      recorded: stamp,
    }
  }
}

pub fn as_it_stands(db: State, id: Str, meeting: Meeting, now: Moment) -> Agenda {
  Agenda {
    id,
    occasion: meeting.occasion,
    attendees: attendance.at(db, id, days.of(db, meeting.occasion.day)),
    items: ruled_items(db, id, meeting),
    timing: days.timing_of(db, meeting.occasion.day, now),
    unopened_year: unopened_year(db, meeting.occasion.day, now),
    revisions: Map.of(meeting.items, item => (item.id, item.revision)),
  }
}

fn unopened_year(db: State, day: time.Date, now: Moment) -> Text? {
  if years.covers(time.date(now), day, db.first_month) { return none }
  years.label(years.year_of(day, db.first_month), db.first_month)
}

fn ruled_items(db: State, meeting_id: Str, meeting: Meeting) -> List<RuledItem> {
  claim are_ruled_on(db, meeting_id, meeting, result)

  day = days.of(db, meeting.occasion.day)
  meeting.items.map(item => ruled_item(db, meeting_id, day, item))
}

fn ruled_item(db: State, meeting_id: Str, day: Day, item: Item) -> RuledItem {
  claim is_ruled_on(db, meeting_id, day, item, result)

  Item { id, topic, .. } = item
  var ruling = clearance.rule_on(db, Case { meeting_id, day, item_id: id, topic })
  ruling.seats = name_order.sorted(ruling.seats, seat => seat.name)
  organizations = labels.of_organizations(db, topic.organization_ids, day)
  RuledItem { id, topic, organizations, ruling }
}

// An organization to pick for an item. `name` is the one that the meeting goes by, and one that
// `is_new` wasn't on the list on its day.
pub data Choice { id: Text, name: Text, present_name: Text, is_new: Bool, is_archived: Bool }

export query choices(staff: Staff, db: State, day: time.Date) -> List<Choice> {
  meeting_day = days.of(db, day)
  var all = access.organizations(db, staff).map(((id, saved)) => Choice {
    id,
    name: labels.of_organization(db, id, meeting_day),
    present_name: saved.profile.name,
    is_new: db.organization_name_on(id, meeting_day) is none,
    is_archived: saved.is_archived,
  })

  text_order.sort_by(edit all, choice => choice.name)
  all
}

// Someone to name on an item. One who has no seat isn't offered, but may be named on it already.
pub data Nominee { id: Text, name: Text, has_seat: Bool }

export query nominees(_: Staff, db: State, day: time.Date) -> List<Nominee> {
  meeting_day = days.of(db, day)
  all = db.ever_listed()
    .map(id => Nominee { id, name: db.name_of(id), has_seat: db.has_seat_on(id, meeting_day) })

  name_order.sorted(all, nominee => nominee.name)
}

export mutation add_item(_: Staff, edit db: State, edit tx: Tx, id: Text, topic: Topic) {
  var meeting = access.meeting_to_change(db, id)
  check_organizations(db, topic.organization_ids)
  check_named(db, meeting.occasion.day, topic.named_ids, [])
  meeting.items.push(Item { id: tx.new_id(), topic })
  db.meetings.put(id, meeting)
}

export mutation update_item(
  _: Staff,
  edit db: State,
  id: Text,
  item_id: Text,
  change: Edit<Topic>,
) -> Topic {
  var meeting = access.meeting_to_change(db, id)
  at = position_of(meeting, item_id)
  topic = change.over(meeting.items[at].topic)
  check_organizations(db, topic.organization_ids)
  check_named(db, meeting.occasion.day, topic.named_ids, meeting.items[at].topic.named_ids)
  if topic != meeting.items[at].topic { meeting.items[at].revision += 1 }
  meeting.items[at].topic = topic
  db.meetings.put(id, meeting)
  topic
}

export mutation remove_item(_: Staff, edit db: State, id: Text, seen: Seen<Item>) {
  var meeting = access.meeting_to_change(db, id)
  item = meeting.items.remove(position_of(meeting, seen.value.id))

  // The secretary confirmed what the item says, so an edit that has been undone doesn't matter.
  Seen.of(seen.value.topic).check_unchanged(item.topic)
  db.meetings.put(id, meeting)
}

// Puts an item in front of another on its agenda, or else at the end. moves.stet takes one to
// another meeting.
export mutation reorder(_: Staff, edit db: State, id: Text, item_id: Text, before_id: Text?) {
  var meeting = access.meeting_to_change(db, id)
  item = meeting.items.remove(position_of(meeting, item_id))
  at = if before_id is some(next_id) { position_of(meeting, next_id) } else { meeting.items.size }
  meeting.items.insert(at, item)
  db.meetings.put(id, meeting)
}

pub fn position_of(
  meeting: Meeting,
  item_id: Str,
  if_gone: Str = "That item has been taken off the agenda.",
) -> Int {
  meeting.items.find_where(item => item.id == item_id) else fail calls.not_found(if_gone)
}

// The item form sends a typed name that it couldn't match in place of an id, so that it's refused
// and not dropped. That's why this and `check_named` quote an unknown id as a name.
pub fn check_organizations(db: State, ids: [Text]) {
  if Set.of(ids).size != ids.size { fail calls.invalid("Choose each organization once.") }
  for id in ids {
    organization = db.organizations.get(id)
      else fail calls.invalid("Add “{id}” to the list, or take it off this item.")
    if organization.is_archived {
      fail calls.invalid(
        "{organization.profile.name} is archived, so members aren't asked about it. Restore it first."
      )
    }
  }
}

// Someone who has lost their seat since they were named mustn't keep the item from being edited.
fn check_named(db: State, date: time.Date, ids: [Text], named_before: [Text]) {
  if Set.of(ids).size != ids.size { fail calls.invalid("Name each member once.") }
  day = days.of(db, date)
  stranger =
    ids.first_where(id => not named_before.has(id) and not db.has_seat_on(id, day)) else return

  name = db.name_of(stranger)
  fail calls.invalid(
    "“{if name.is_empty() { stranger } else { name }}” has no seat at this meeting, so can't be named."
  )
}
