// The board's meetings. agenda.stet has what's on each.
import calls { Edit, Seen }
import server/backend { Staff, Tx, User }
import ../share/rulings { Standing, Verdict }
import ./access
import ./agenda
import ./state { Meeting, State }

pub type Occasion = state.Occasion

// `own_standing` is none for someone who has no seat at the meeting.
pub data ItemSummary { key id: Text, title: Text, verdict: Verdict, own_standing: Standing? }
pub data Summary { key id: Text, occasion: Occasion, items: List<ItemSummary> }

// Gives the earliest first.
export query list(user: User, db: State) -> List<Summary> {
  summaries = access.meetings(db, user).map(((id, meeting)) => Summary {
    id,
    occasion: meeting.occasion,
    items: agenda.ruled_items(db, id, meeting).map(item => summarize(item, user.id)),
  })

  summaries.sorted_by(summary => summary.occasion.day)
}

fn summarize(item: agenda.RuledItem, user_id: Str) -> ItemSummary {
  ItemSummary {
    id: item.id,
    title: item.topic.title,
    verdict: item.ruling.verdict,
    own_standing: item.ruling.standing_of(user_id),
  }
}

export mutation schedule(_: Staff, edit db: State, edit tx: Tx, occasion: Occasion) -> Text {
  id = tx.new_id()
  db.meetings.insert(id, Meeting { occasion })
  id
}

export mutation update(_: Staff, edit db: State, id: Text, change: Edit<Occasion>) -> Occasion {
  var meeting = access.meeting_to_change(db, id)
  meeting.occasion = change.over(meeting.occasion)
  db.meetings.put(id, meeting)
  meeting.occasion
}

// What a secretary saw of a meeting when they chose to delete it.
pub data Outline { id: Text, occasion: Occasion, item_ids: List<Text> }

export mutation delete(_: Staff, edit db: State, seen: Seen<Outline>) {
  id = seen.value.id
  Meeting { occasion, items } = access.meeting_to_change(db, id)
  seen.check_unchanged(Outline { id, occasion, item_ids: items.map(item => item.id) })
  for key in db.apologies.all().under(id).keys() { db.apologies.remove(key) }
  db.meetings.remove(id)
}
