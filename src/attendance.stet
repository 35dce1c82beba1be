// Who will be at a meeting. Every member is expected unless they've sent apologies.
import calls
import time
import extra/text_order
import server/backend { Tx, User }
import ../share/timing
import ./access
import ./state { State }

pub type Attendee = state.Attendee

pub fn at(db: State, meeting_id: Str, day: time.Date) -> List<Attendee> {
  var attendees = db.board_on(day).map(member_id => Attendee {
    member_id,
    name: db.name_of(member_id),
    is_coming: not db.apologies.has((meeting_id, member_id)),
  })

  text_order.sort_by(edit attendees, attendee => attendee.name)
  attendees
}

export mutation set_coming(
  _: User,
  edit db: State,
  edit tx: Tx,
  member_id: Text,
  meeting_id: Text,
  is_coming: Bool,
) {
  access.check_may_excuse(tx, member_id)
  day = access.meeting_to_change(db, meeting_id).occasion.day
  if not db.has_seat_on(member_id, day) {
    if timing.is_over(day, tx.now) { fail calls.invalid("They weren't on the board that day.") }
    fail calls.invalid("They aren't on the board.")
  }

  if is_coming {
    db.apologies.remove((meeting_id, member_id))
  } else {
    db.apologies.put((meeting_id, member_id), tx.now)
  }
}
