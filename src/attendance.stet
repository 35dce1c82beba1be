// Who will be at a meeting. Every member is expected unless they've sent apologies.
import calls
import server/backend { Tx, User }
import ../share/agenda_types { Attendee }
import ../share/timing { Day }
import ./access
import ./days
import ./name_order
import ./state { State }

pub fn at(db: State, meeting_id: Str, day: Day) -> List<Attendee> {
  claim is_roll(db, meeting_id, day, result)

  attendees = db.board_on(day).map(member_id => Attendee {
    member_id,
    name: db.name_of(member_id),
    is_coming: not db.apologies.has((meeting_id, member_id)),
  })

  name_order.sorted(attendees, attendee => attendee.name)
}

// Whether this lists the day's board by name, with everyone coming who hasn't sent apologies.
pub spec fn is_roll(db: State, meeting_id: Str, day: Day, attendees: [Attendee]) -> Bool {
  is_permutation(attendees.map(it => it.member_id), db.board_on(day)) and every it in attendees {
    it.name == db.name_of(it.member_id)
      and it.is_coming == (db.apologies.row((meeting_id, it.member_id)) is none)
  }
}

export mutation set_coming(
  _: User,
  edit db: State,
  edit tx: Tx,
  member_id: Text,
  meeting_id: Text,
  is_coming: Bool,
) {
  claim if succeeds { db.apologies.has((meeting_id, member_id)) == not is_coming }
  claim db.apologies.differs_only_at(old db.apologies, (meeting_id, member_id))

  access.check_may_excuse(tx, member_id)
  day = days.of(db, access.meeting_to_change(db, meeting_id).occasion.day)
  is_over = timing.is_over(day, tx.now)
  if not db.has_seat_on(member_id, day) {
    if is_over { fail calls.invalid("They weren't on the board that day.") }
    fail calls.invalid("They aren't on the board.")
  }

  if is_over { access.check_may_correct_attendance(tx) }
  if is_coming {
    db.apologies.remove((meeting_id, member_id))
  } else {
    db.apologies.put((meeting_id, member_id), tx.now)
  }
}
