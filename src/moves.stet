// Moving an item to another meeting. Its personal interests are kept under its id, so they follow.
import calls { Seen }
import server/backend { Now, Staff, Tx }
import ./access
import ./agenda
import ./days
import ./state { Item, Meeting, Occasion, State }

pub data Destination { key id: Text, occasion: Occasion }

// The meetings that can take an item from another, earliest first.
export query destinations(_: Staff, db: State, now: Now) -> List<Destination> {
  open =
    db.meetings.all().to_list().map(((key, it)) => Destination { id: key, occasion: it.occasion })
  offered = open.filter(it => days.timing_of(db, it.occasion.day, now) is not :over)
  offered.sorted_by(it => it.occasion.day)
}

export mutation move(
  _: Staff,
  edit db: State,
  edit tx: Tx,
  id: Text,
  seen: Seen<Item>,
  to: Seen<Destination>,
) {
  var source = access.meeting_to_change(db, id)
  at = source.items.find_where(it => it.id == seen.value.id)
    else fail calls.not_found("That item has already been moved or removed.")
  item = source.items.remove(at)
  seen.check_unchanged(
    item,
    "That item has been edited or moved since it was shown, so check it first.",
  )

  if to.value.id == id {
    fail calls.invalid("That item is already on this meeting's agenda.")
  }

  var target = meeting_on_offer(db, to, tx.now)
  agenda.check_organizations(db, item.topic.organization_ids)
  target.items.push(Item { ..item, revision: item.revision + 1 })
  db.meetings.put(id, source)
  db.meetings.put(to.value.id, target)
}

fn meeting_on_offer(db: State, to: Seen<Destination>, now: Moment) -> Meeting {
  Destination { id, occasion } = to.value
  if db.records.has(id) {
    fail calls.invalid("“{occasion.title}” has been recorded, so nothing can be moved there.")
  }

  meeting = db.meetings.get(id) else fail calls.not_found("“{occasion.title}” has been deleted.")
  to.check_unchanged(
    Destination { id, occasion: meeting.occasion },
    "“{occasion.title}” has a new title or day, so the item wasn't moved.",
  )

  if days.timing_of(db, meeting.occasion.day, now) is :over {
    fail calls.invalid("The day of “{occasion.title}” is over, so nothing can be moved there.")
  }

  meeting
}
