// Moving an item to another meeting. Its personal interests are kept under its id, so they follow.
import calls { Seen }
import server/backend { Now, Staff, Tx }
import ../share/agenda_types { Item, Occasion }
import ./access
import ./agenda
import ./days
import ./state { Meeting, State }

pub data Destination { key id: Text, occasion: Occasion }

// The meetings that can take an item from another, earliest first.
export query destinations(_: Staff, db: State, now: Now) -> List<Destination> {
  claim succeeds and every it in result { is_on_offer(db, it, now) }
  claim succeeds and every (id, meeting) in db.meetings.entries() {
    if now < days.end_of(db, meeting.occasion.day) { result.any(it => it.id == id) }
  }

  claim succeeds
    and every i in 1..result.size { result[i - 1].occasion.day <= result[i].occasion.day }

  open =
    db.meetings.all().to_list().map(((key, it)) => Destination { id: key, occasion: it.occasion })
  offered = open.filter(it => days.timing_of(db, it.occasion.day, now) is not :over)
  offered.sorted_by(it => it.occasion.day)
}

export mutation move(
  _: Staff,
  edit db: State,
  edit tx: Tx,
  id: Text,
  seen: Seen<Item>,
  to: Seen<Destination>,
) {
  claim if succeeds { is_moved(old db, db, id, seen.value, to.value.id) }
  claim if succeeds { is_on_offer(old db, to.value, tx.now) }
  claim if succeeds { not db.records.has(id) and not db.records.has(to.value.id) }
  claim identical(db, State { ..old db, meetings: db.meetings })
  claim if fails { identical(db, old db) }

  // `State.rules` asks this of whatever joins an agenda.
  claim every organization_id in seen.value.topic.organization_ids {
    if succeeds { db.organizations.row(organization_id)?.is_archived == false }
  }

  // No item is lost, or left on two agendas.
  claim every item_id: Text {
    db.meetings.sum_change(old db.meetings, it => it.items.count(item => item.id == item_id)) == 0
  }

  var source = access.meeting_to_change(db, id)
  at = agenda.position_of(
    source,
    seen.value.id,
    if_gone: "That item has already been moved or removed.",
  )
  item = source.items.remove(at)
  seen.check_unchanged(
    item,
    "That item has been edited or moved since it was shown, so check it first.",
  )

  if to.value.id == id {
    fail calls.invalid("That item is already on this meeting's agenda.")
  }

  var target = meeting_on_offer(db, to, tx.now)
  agenda.check_organizations(db, item.topic.organization_ids)
  target.items.push(Item { ..item, revision: item.revision + 1 })
  db.meetings.put(id, source)
  db.meetings.put(to.value.id, target)
}

fn meeting_on_offer(db: State, to: Seen<Destination>, now: Moment) -> Meeting {
  Destination { id, occasion } = to.value
  if db.records.has(id) {
    fail calls.invalid("“{occasion.title}” has been recorded, so nothing can be moved there.")
  }

  meeting = db.meetings.get(id) else fail calls.not_found("“{occasion.title}” has been deleted.")
  to.check_unchanged(
    Destination { id, occasion: meeting.occasion },
    "“{occasion.title}” has a new title or day, so the item wasn't moved.",
  )

  if days.timing_of(db, meeting.occasion.day, now) is :over {
    fail calls.invalid("The day of “{occasion.title}” is over, so nothing can be moved there.")
  }

  meeting
}

spec fn is_on_offer(db: State, destination: Destination, now: Moment) -> Bool {
  db.meetings.row(destination.id)?.occasion == destination.occasion
    and now < days.end_of(db, destination.occasion.day)
}

// Whether the item, as it was seen, has left one agenda and is last on another, and that's all.
spec fn is_moved(before: State, after: State, from: Text, seen: Item, to: Text) -> Bool {
  moved = Item { ..seen, revision: seen.revision + 1 }
  are_others_kept = every id: Text {
    id == from or id == to or after.meetings.row(id) == before.meetings.row(id)
  }

  from != to
    and are_others_kept
    and before.meetings.row(from) is some(source)
    and before.meetings.row(to) is some(target)
    and after.meetings.row(from) is some(left)
    and after.meetings.row(to) is some(joined)
    and left.occasion == source.occasion
    and joined.occasion == target.occasion
    and joined.items == target.items + [moved]
    and any at, item in source.items {
      item == seen and left.items == source.items[..at] + source.items[at + 1..]
    }
}
