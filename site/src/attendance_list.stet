// Who will be at a meeting. A member can change their own box until it's over, and a secretary
// anyone's until it's recorded.
import ../../share/agenda_types { Agenda, Attendee }
import ../../src/account { Me }
import ../../src/attendance

pub view AttendanceList(meeting: Agenda, me: Me) {
  live coming = meeting.attendees.count(attendee => attendee.is_coming)
  live is_past = meeting.timing is :over
  live has_a_say = if me.is_secretary {
    meeting.recorded is none
  } else {
    not @is_past and meeting.attendees.any(attendee => attendee.member_id == me.id)
  }

  <fieldset class="attendance">
    <legend>
      <strong>
        "{@coming} of {meeting.attendees.size} {if @is_past { "attended" } else { "attending" }}"
      </strong>
      " "
      <small class="muted no-print" hidden={not @has_a_say}>
        if me.is_secretary {
          "Untick anyone who sends apologies."
        } else {
          "Untick yourself to send apologies."
        }
      </small>
    </legend>
    for attendee in meeting.attendees {
      <AttendeeBox
        meeting_id={meeting.id}
        attendee={attendee}
        may_change={@has_a_say and (me.is_secretary or attendee.member_id == me.id)}
      />
    }
  </fieldset>
}

view AttendeeBox(meeting_id: Str, attendee: Attendee, may_change: Bool) {
  // The box shows what's being saved until the server replies, and goes back if that's refused.
  live is_coming =
    Server.attendance.set_coming.pending_for(attendee.member_id)?.is_coming else attendee.is_coming

  <label class.away={not @is_coming}>
    <input
      type="checkbox"
      checked={@is_coming}
      disabled={not may_change}
      on.change={Server.attendance.set_coming(attendee.member_id, meeting_id, checked)}
    />
    {attendee.name}
  </label>
}
