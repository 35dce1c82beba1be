// A member's personal interests, each of which is in one agenda item. No mutation here takes a
// member's id, so each can only act for themselves.
import calls { Seen }
import time
import server/backend { Tx, User }
import server/private_rows { Private }
import ../share/agenda_types { Occasion }
import ./access { DeclarationPass }
import ./agenda
import ./days
import ./labels
import ./state { InterestStep, State }

pub type Reason = state.Reason

// `reason` is none if the member withdrew their interest.
pub data ShownStep {
  key id: Text,
  occasion: Occasion,
  item_title: Text,
  reason: Text?,
  taken_at: Moment,
}

pub fn shown(pass: DeclarationPass, step: InterestStep) -> ShownStep {
  InterestStep { id, occasion, item_title, reason, taken_at } = step
  ShownStep {
    id,
    occasion,
    item_title,
    reason: reason.map(stored => Text(access.reason(pass, stored))),
    taken_at,
  }
}

// Every step that the member has taken, newest first.
pub fn history(db: State, pass: DeclarationPass) -> List<ShownStep> {
  steps = access.interests(db, pass).flat_map(it => it.steps.map(step => shown(pass, step)))
  steps.sorted_by(step => step.id).reversed()
}

// The user's last step on each of an open meeting's items, by the item's id. This is kept out of
// the agenda, which everyone reads.
export query mine(user: User, db: State, meeting_id: Text) -> Map<Text, ShownStep> {
  pass = access.declaration_of(db, user, user.id)
  var latest = Map<Text, ShownStep>()
  meeting = db.meetings.get(meeting_id) else return latest
  for interest in access.interests(db, pass) {
    if meeting.item(interest.item_id) is not none and interest.steps.last() is some(step) {
      latest[interest.item_id] = shown(pass, step)
    }
  }

  latest
}

// What a member's screen showed of an item. With `last_step_id`, a withdrawal that arrives late
// can't undo a newer declaration.
pub data Subject {
  meeting_id: Text,
  occasion: Occasion,
  item_id: Text,
  item_title: Text,
  organization_ids: List<Text>,
  organizations: List<Text>,
  last_step_id: Text?,
}

// Declares an interest, or changes its reason.
export mutation declare(_: User, edit db: State, edit tx: Tx, seen: Seen<Subject>, reason: Reason) {
  claim if succeeds { is_saved(old db, db, tx.user_id, seen.value, reason) }

  save_step(edit db, edit tx, seen, reason)
}

export mutation withdraw(_: User, edit db: State, edit tx: Tx, seen: Seen<Subject>) {
  claim if succeeds { is_saved(old db, db, tx.user_id, seen.value, none) }

  save_step(edit db, edit tx, seen, none)
}

fn save_step(edit db: State, edit tx: Tx, seen: Seen<Subject>, reason: Reason?) {
  Subject { meeting_id, item_id, .. } = seen.value
  meeting = access.meeting_to_change(db, meeting_id)
  day = days.of(db, meeting.occasion.day)
  access.check_may_declare_at(db, tx.user_id, day)

  topic = meeting.items[agenda.position_of(meeting, item_id)].topic
  earlier = db.steps_on(tx.user_id, item_id)
  seen.check_unchanged(Subject {
    meeting_id,
    occasion: meeting.occasion,
    item_id,
    item_title: topic.title,
    organization_ids: topic.organization_ids,
    organizations: labels.of_organizations(db, topic.organization_ids, day),
    last_step_id: earlier.last()?.id,
  })

  if earlier.last()?.reason is none {
    if reason is none {
      fail calls.invalid("You have no interest in this item to withdraw.")
    }
  } else if state.count_taken_on(earlier, time.date(tx.now)) >= state.max_daily_steps {
    fail calls.invalid(
      "You've changed your interest in this item too often today. Try again tomorrow."
    )
  }

  step = InterestStep {
    id: tx.new_id(),
    occasion: meeting.occasion,
    item_title: topic.title,
    reason: reason.map(it => Private(tx.user_id, it)),
    taken_at: tx.now,
  }

  db.interests.put((tx.user_id, item_id), earlier + [step])
}

// Whether this is now the member's last step on the item as they saw it, and nothing else that
// anyone has declared is different.
spec fn is_saved(
  before: State,
  after: State,
  member_id: Text,
  seen: Subject,
  reason: Reason?,
) -> Bool {
  key = (member_id, seen.item_id)
  after.interests.differs_only_at(before.interests, key)
    and identical(after.answers, before.answers)
    and after.interests.row(key)?.last() is some(step)
    and step.reason == reason.map(it => Private(member_id, it))
    and step.occasion == seen.occasion
    and step.item_title == seen.item_title
    and before.meetings.row(seen.meeting_id)?.item(seen.item_id)?.topic.organization_ids
      == seen.organization_ids
}
