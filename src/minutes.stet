// Recording a meeting, which keeps its rulings as they stood whatever anyone declares later.
import calls { Seen }
import server/backend { Staff, Tx }
import ../share/agenda_types { Agenda, Stamp }
import ./access
import ./agenda
import ./state { Record, State }

// The secretary vouches for what their screen showed, so this is refused if any of it has changed.
// It showed no revisions, so an edit that has been undone doesn't matter.
export mutation record(staff: Staff, edit db: State, edit tx: Tx, seen: Seen<Agenda>) {
  id = seen.value.id
  current =
    agenda.as_it_stands(db, id, access.meeting_to_change(db, id), tx.now).without_revisions()
  if current.timing is :ahead {
    fail calls.invalid("A meeting can't be recorded before its day.")
  }

  Seen.of(seen.value.without_revisions()).check_unchanged(current)

  Agenda { occasion, attendees, items, .. } = current
  stamp = Stamp { secretary_name: db.name_of(staff.id), at: tx.now }
  db.records.insert(id, Record { occasion, attendees, items, stamp })
  db.remove_meeting(id)
}
