// The board's meetings. agenda.stet has what's on each.
import calls { Edit, Seen }
import server/backend { Now, Staff, Tx, User }
import ../share/agenda_types { Occasion, RuledItem }
import ../share/rulings { Standing, Verdict }
import ./access
import ./agenda
import ./state { Meeting, State }

// `own_standing` is none for someone who has no seat at the meeting.
pub data ItemSummary { key id: Text, title: Text, verdict: Verdict, own_standing: Standing? }

pub data Summary {
  key id: Text,
  occasion: Occasion,
  items: List<ItemSummary>,
  is_recorded: Bool,
  is_over: Bool,        // whether it's recorded, or its day has ended
  takes_answers: Bool,  // whether a "no tie" that's given now would count
}

// Gives the earliest first.
export query list(user: User, db: State, now: Now) -> List<Summary> {
  agendas = access.meeting_ids(db, user).map(id => agenda.find(db, user, id, now))
  agendas.sorted_by(meeting => meeting.occasion.day).map(meeting => Summary {
    id: meeting.id,
    occasion: meeting.occasion,
    items: meeting.items.map(item => summarize(item, user.id)),
    is_recorded: meeting.recorded is not none,
    is_over: meeting.timing is :over,
    takes_answers: meeting.timing is not :over and meeting.unopened_year is none,
  })
}

fn summarize(item: RuledItem, user_id: Str) -> ItemSummary {
  ItemSummary {
    id: item.id,
    title: item.topic.title,
    verdict: item.ruling.verdict,
    own_standing: item.ruling.standing_of(user_id),
  }
}

export mutation schedule(_: Staff, edit db: State, edit tx: Tx, occasion: Occasion) -> Text {
  id = tx.new_id()
  db.meetings.insert(id, Meeting { occasion })
  id
}

export mutation update(_: Staff, edit db: State, id: Text, change: Edit<Occasion>) -> Occasion {
  var meeting = access.meeting_to_change(db, id)
  meeting.occasion = change.over(meeting.occasion)
  db.meetings.put(id, meeting)
  meeting.occasion
}

// What a secretary saw of a meeting when they chose to delete it.
pub data Outline { id: Text, occasion: Occasion, item_ids: List<Text> }

export mutation delete(_: Staff, edit db: State, seen: Seen<Outline>) {
  id = seen.value.id
  Meeting { occasion, items } = access.meeting_to_change(db, id)
  seen.check_unchanged(Outline { id, occasion, item_ids: items.map(item => item.id) })
  db.remove_meeting(id)
}
