// What the server saves, and the rules that it follows. Rows are held in memory, and each change is
// synced to a log on disk before the reply is sent.
import time
import server/members
import server/private_rows { Private }
import server/saved_state
import server/store
import ../share/rulings { Ruling }
import ../share/terms { Dealing, TieKind }
import ../share/timing { Day }
import ./agenda
import ./days
import ./name_match { name_key }
import ./returns
import ./roles

// A form shows the message that follows each `where`.
pub type Name = Text
  where not it.is_blank() and it.char_count() <= 100, "Enter a name of up to 100 characters."

pub type Title = Text
  where not it.is_blank() and it.char_count() <= 200, "Enter a title of up to 200 characters."

pub type Note = Text where it.char_count() <= 500, "Keep this to 500 characters."

pub type Reason = Text
  where not it.is_blank() and it.char_count() <= 500, "Enter a reason of up to 500 characters."

pub type Headcount = Int where it >= 1, "Enter a whole number, 1 or more."

// `time_zone` is a name such as Europe/London, if the board has chosen one.
pub data Bylaws { quorum: Headcount, first_month: time.Month, time_zone: Text? = none }

// Everyone with an account has a seat on the board, except for a secretary who only keeps its
// books.
pub data Person { name: Name, has_seat: Bool, has_left: Bool = false }

// What members are told about an organization when they're asked about it.
pub data Profile { name: Name, dealing: Dealing = :supplier, note: Note = "" }

pub data Organization { profile: Profile, is_archived: Bool = false }

pub data Tie { kind: TieKind, details: Note }

// What a member said about an organization. If `tie` is none, they declared that they have no tie,
// and a member who has said nothing has no Answer at all. It keeps the name that they were shown,
// so that renaming an organization can't put words in their mouth.
pub data Answer {
  id: Text,
  organization_name: Text,
  tie: Private<Tie>?,
  given_at: Moment,

  // The returns that were saved before it but aren't dated before it. Without these, nobody could
  // answer after a return by a fast clock.
  follows_returns: List<Moment> = [],

  // That of the year that it was given for. An earlier version didn't save it, so read it with
  // `State.first_month_for`.
  first_month: time.Month? = none,
}

// Each answer saves its member's whole history about that organization again, so without a limit,
// one member could fill the disk in minutes.
pub const max_daily_answers = 10

pub data Topic {
  title: Title,
  organization_ids: List<Text> = [],
  needs: Headcount? = none,    // for a decision that takes more members than the quorum
  named_ids: List<Text> = [],  // the members whom it concerns
}

// `revision` counts its edits and its moves to another meeting, so that a move from an old screen
// is refused even if those have been undone.
pub data Item { id: Text, topic: Topic, revision: Int = 0 }

pub data Occasion { title: Title, day: time.Date }
pub data Meeting { occasion: Occasion, items: List<Item> = [] }

fn Meeting.involves(self, organization_id: Text) -> Bool {
  @items.any(item => item.topic.organization_ids.has(organization_id))
}

pub fn Meeting.item(self, id: Str) -> Item? { @items.first_where(item => item.id == id) }

// A member declared a personal interest in an item or changed its reason, or if `reason` is none,
// withdrew it. This keeps what they were shown, since the item may be edited or removed.
pub data InterestStep {
  id: Text,
  occasion: Occasion,
  item_title: Title,
  reason: Private<Reason>?,
  taken_at: Moment,
}

// As with answers, each step saves all the earlier ones again.
pub const max_daily_steps = 10

// `organizations` has the names that go with the topic's ids.
pub data RuledItem { key id: Text, topic: Topic, organizations: List<Text>, ruling: Ruling }

pub data Attendee { key member_id: Text, name: Text, is_coming: Bool }
pub data Stamp { secretary_name: Text, at: Moment }

// A meeting as it stood when it was recorded. It has its own copy of every name.
pub data Record {
  occasion: Occasion,
  attendees: List<Attendee>,
  items: List<RuledItem>,
  stamp: Stamp,
}

// What something was until a change replaced it.
pub data Former<T> { value: T, until: Moment }

pub type State {
  pub quorum: Headcount = 3,
  pub first_month: time.Month = 1,  // of the board's year
  pub time_zone: Text? = none,
  pub people: store.Table<Text, Person> = store.Table(),  // by account id

  // By id.
  pub organizations: store.Table<Text, Organization, store.InMemory, PresentNames> = store.Table(),

  // What those were before each change, oldest first. A row is none until it's added.
  pub former_bylaws: List<Former<Bylaws>> = [],
  pub former_people: store.Table<Text, List<Former<Person?>>> = store.Table(),
  pub former_organizations: store.Table<Text, List<Former<Organization?>>, store.InMemory, FormerNames> =
    store.Table(),

  // All that a member has said about an organization, oldest first, by member and organization.
  pub answers: store.Table<(Text, Text), List<Answer>> = store.Table(),

  // Each member's steps on an item, oldest first, by member and item. The key leaves out the
  // meeting, so that an interest goes wherever its item does.
  pub interests: store.Table<(Text, Text), List<InterestStep>> = store.Table(),

  pub meetings: store.Table<Text, Meeting> = store.Table(),  // by id, until they're recorded
  pub records: store.Table<Text, Record> = store.Table(),    // by meeting id

  // When each was sent, by meeting and member.
  pub apologies: store.Table<(Text, Text), Moment> = store.Table(),

  // When each member was last reminded.
  pub reminders: store.Table<Text, Moment> = store.Table(),
}

pub State is store.Tables { interests as store.key_version(2, by: without_meeting) }

// These find the organizations that have or had a name, by its `name_key`.
pub data PresentNames { name: store.Index<Text> }
pub data FormerNames { name: store.Index<Text> }

pub PresentNames is store.Indexes<Text, Organization> {
  fn add_keys(edit self, _id: Text, organization: Organization) {
    @name.add(name_key(organization.profile.name))
  }
}

pub FormerNames is store.Indexes<Text, List<Former<Organization?>>> {
  fn add_keys(edit self, _id: Text, history: List<Former<Organization?>>) {
    claim every former in history {
      if former.value is some(was) { @name.has(name_key(was.profile.name)) }
    }

    for former in history {
      if former.value is some(was) { @name.add(name_key(was.profile.name)) }
    }
  }
}

// An interest's key used to be its member, meeting and item. No two meetings shared an item's id.
fn without_meeting(key: (Text, Text, Text)) -> (Text, Text)? { (key.0, key.2) }

pub const database = saved_state.Database<State>.new()

// Users sign in with an email address that they've shown is theirs. Their session is in a cookie.
pub const store_options: saved_state.Options = saved_state.Options {
  members: members.Options {
    token_transport: :cookie,
    names: :confirmed_emails,
    top_role: roles.secretary_rank,  // so that a secretary who leaves can be removed by another
  },
}

pub State is saved_state.Stored {
  keeps_members = true
  keeps_jobs = true
  staff_role = roles.secretary_rank  // The lowest rank for an export that takes `Staff`.

  // This runs after every change, whatever made it. If a rule is broken, nothing is saved. Each
  // `proved require` also has `stet prove` show that no mutation can break its rule.
  fn rules(before: State, after: State, edit tx: saved_state.Tx) {
    // A new table won't compile until it's listed here.
    State {
      quorum,
      first_month,
      time_zone,
      people,
      organizations,
      former_bylaws,
      former_people,
      former_organizations,
      answers,
      interests,
      meetings,
      records,
      apologies,
      reminders,
    } = after

    are_lists_unchanged = (quorum, first_month) == (before.quorum, before.first_month)
      and time_zone == before.time_zone
      and people.all_changes(before.people, (_, _, _) => false)
      and organizations.all_changes(before.organizations, (_, _, _) => false)
      and former_bylaws == before.former_bylaws
      and former_people.all_changes(before.former_people, (_, _, _) => false)
      and former_organizations.all_changes(before.former_organizations, (_, _, _) => false)
      and meetings.all_changes(before.meetings, (_, _, _) => false)
      and records.all_changes(before.records, (_, _, _) => false)
      and reminders.all_changes(before.reminders, (_, _, _) => false)
    kept_lists = tx.keeps_rule(
      "only a secretary changes the board's lists and rules",
      are_lists_unchanged or roles.is_secretary(tx.role),
    )
    proved require kept_lists

    is_zone_known = time_zone == before.time_zone or timing.is_known(time_zone)
    kept_zone = tx.keeps_rule("the board's time zone is a known one", is_zone_known)
    proved require kept_zone

    are_all_kept = organizations.all_changes(before.organizations, (_, _, row) => row is not none)
    kept_organizations = tx.keeps_rule("an organization is never deleted", are_all_kept)
    proved require kept_organizations

    // An earlier version let some alike names through. If this were one of the store's invariants,
    // those would keep the server from starting.
    are_names_free = organizations.all_changes(before.organizations, (id, earlier, row) => {
      name = row?.profile.name else return true
      earlier?.profile.name == name or after.namesake_of(id, name) is none
    })

    kept_names = tx.keeps_rule("no organization is given another's name", are_names_free)
    proved require kept_names

    // The only person who adds themselves is a secretary whom the server adds as it starts.
    are_people_distinct = people.all_changes(before.people, (id, earlier, row) => {
      name = row?.name else return true
      is_exempt = if earlier is some(person) {
        name_match.are_alike(person.name, name)
      } else {
        id == tx.user_id
      }

      is_exempt or after.someone_else_called(id, name) is none
    })

    kept_distinct = tx.keeps_rule("nobody is given another person's name", are_people_distinct)
    proved require kept_distinct

    // Someone who's added again is a new person, and would be counted on an item about them.
    are_removed_unnamed = people.all_changes(before.people, (id, _, row) => {
      row is not none or before.meetings.all()
        .values()
        .all(meeting => { meeting.items.all(item => not item.topic.named_ids.has(id)) })
    })

    kept_named =
      tx.keeps_rule("nobody is removed while an open meeting names them", are_removed_unnamed)
    proved require kept_named

    // Otherwise a member could be waited on for an answer that their form doesn't ask for.
    are_archived_unused = organizations.all_changes(before.organizations, (id, _, _) => {
      not before.is_on_form(id) or after.is_on_form(id) or after.meeting_about(id) is none
    })

    are_added_from_form = meetings.all_changes(before.meetings, (_, earlier, row) => {
      meeting = row else return true
      meeting.items.all(item => item.topic.organization_ids.all(id => {
        after.is_on_form(id) or earlier?.involves(id) == true
      }))
    })

    kept_on_form = tx.keeps_rule(
      "what an open meeting involves is on the form",
      are_archived_unused and are_added_from_form,
    )
    proved require kept_on_form

    are_own = answers.all_changes(before.answers, (key, _, given) => {
      key.0 == tx.user_id
        and before.is_on_board(key.0)
        and (given?.last()?.tie?.owner else key.0) == key.0
    })

    kept_own = tx.keeps_rule("only a member makes or changes their declaration", are_own)
    proved require kept_own

    are_only_added = answers.all_changes(before.answers, (_, earlier, given) => {
      given is some(all) and not all.is_empty() and all[..all.size - 1] == (earlier else [])
    })

    kept_history = tx.keeps_rule("every answer stays in its member's history", are_only_added)
    proved require kept_history

    are_stamped = answers.all_changes(before.answers, (key, _, given) => {
      given?.last() is some(answer)
        and answer.given_at == tx.now
        and answer.first_month == before.first_month
        and answer.follows_returns == returns.not_before(before, key.0, key.1, tx.now)
        and organizations.get(key.1)?.profile.name == answer.organization_name
    })

    kept_stamps =
      tx.keeps_rule("an answer has its true date, year and organization's name", are_stamped)
    proved require kept_stamps

    are_few = answers.all_changes(before.answers, (key, earlier, given) => {
      is_new_tie = earlier?.last()?.tie is none and given?.last()?.tie is not none
      is_new_tie or before.answers_given_on(key.0, key.1, time.date(tx.now)) < max_daily_answers
    })

    kept_few = tx.keeps_rule("past a day's limit, only a new tie is saved", are_few)
    proved require kept_few

    are_own_interests = interests.all_changes(before.interests, (key, _, steps) => {
      key.0 == tx.user_id
        and before.is_on_board(key.0)
        and before.meetings.all().values().any(meeting => {
          meeting.item(key.1) is not none
            and before.has_seat_on(key.0, days.of(before, meeting.occasion.day))
        })
        and (steps?.last()?.reason?.owner else key.0) == key.0
    })

    kept_own_interests = tx.keeps_rule(
      "only a member with a seat at an open meeting changes their interests in it",
      are_own_interests,
    )
    proved require kept_own_interests

    are_steps_only_added = interests.all_changes(before.interests, (_, earlier, steps) => {
      steps is some(all) and not all.is_empty() and all[..all.size - 1] == (earlier else [])
    })

    kept_steps = tx.keeps_rule("every step stays in its member's history", are_steps_only_added)
    proved require kept_steps

    are_steps_stamped = interests.all_changes(before.interests, (key, _, steps) => {
      steps?.last() is some(step)
        and step.taken_at == tx.now
        and before.meetings.all().values().any(meeting => {
          meeting.occasion == step.occasion and meeting.item(key.1)?.topic.title == step.item_title
        })
    })

    kept_step_stamps =
      tx.keeps_rule("a step has its true date, meeting and item", are_steps_stamped)
    proved require kept_step_stamps

    are_steps_few = interests.all_changes(before.interests, (_, earlier, steps) => {
      is_new = earlier?.last()?.reason is none and steps?.last()?.reason is not none
      is_new or count_taken_on(earlier else [], time.date(tx.now)) < max_daily_steps
    })

    kept_steps_few =
      tx.keeps_rule("past a day's limit, only a new interest is saved", are_steps_few)
    proved require kept_steps_few

    are_own_apologies = apologies.all_changes(before.apologies, (key, _, _) => {
      key.1 == tx.user_id or roles.is_secretary(tx.role)
    })

    kept_apologies =
      tx.keeps_rule("only a secretary gives someone else's apologies", are_own_apologies)
    proved require kept_apologies

    are_apologies_in_time = apologies.all_changes(before.apologies, (key, _, _) => {
      before.meetings.get(key.0) is some(meeting)
        and not timing.is_over(days.of(before, meeting.occasion.day), tx.now)
    })

    kept_attendance = tx.keeps_rule(
      "only a secretary corrects who attended",
      are_apologies_in_time or roles.is_secretary(tx.role),
    )
    proved require kept_attendance

    are_final = records.all_old_rows(before.records, _ => false)
    kept_records = tx.keeps_rule("a meeting's record never changes", are_final)
    proved require kept_records

    are_timely = records.all_changes(before.records, (id, _, saved) => {
      saved is some(record)
        and before.meetings.get(id)?.occasion == record.occasion
        and not meetings.has(id)
        and days.timing_of(before, record.occasion.day, tx.now) is not :ahead
        and record.stamp.at == tx.now
    })

    kept_timing = tx.keeps_rule("a record replaces a meeting whose day has come", are_timely)
    proved require kept_timing

    // These are proved and never run. The tests that break the rules on purpose skip them.
    if not tx.skips_proof {
      // A new record holds its meeting's attendance and rulings, as they stood.
      proved require every id: Text {
        if records.row(id) is some(record) and before.records.row(id) is none {
          agenda.describes(before, id, record.occasion, record.attendees, record.items)
        }
      }

      // From this, `days.only_a_day_to_come_follows_a_new_zone` shows that no past end moves.
      proved require keeps_former_bylaws(before, after, tx.now)

      // A day that's over stays as it was.
      proved require every day: Day {
        if timing.is_over(day, tx.now) { agree_about(day, before, after) }
      }

      // Every other day gets the change, however the earlier ones were dated.
      proved require every day: Day {
        if not timing.is_over(day, tx.now) { gets_change(day, before, after) }
      }

      // From this, returns.stet shows that a return reaches just the days that aren't over.
      proved require every id: Text {
        keeps_former_person(before, after, id, tx.now)
          and keeps_former_organization(before, after, id, tx.now)
      }

      // No change is dated ahead of the clock. A new server has none that's dated after any moment,
      // so that stays true of each moment until the clock has passed it.
      proved require every moment: Moment {
        if tx.now <= moment and before.has_no_change_after(moment) {
          after.has_no_change_after(moment)
        }
      }
    }
  }
}

// Whether a meeting on this day goes by the same board, rules and names in both.
spec fn agree_about(day: Day, before: State, after: State) -> Bool {
  before.bylaws_on(day) == after.bylaws_on(day) and every id: Text {
    before.has_seat_on(id, day) == after.has_seat_on(id, day)
      and before.organization_name_on(id, day) == after.organization_name_on(id, day)
  }
}

// Whether a meeting on this day goes by the present state of whatever was just saved.
spec fn gets_change(day: Day, before: State, after: State) -> Bool {
  gets_rules = if are_rules_saved(before, after) { after.bylaws_on(day) == after.bylaws() }
  gets_board = every id: Text {
    if before.is_on_board(id) != after.is_on_board(id)
        or before.former_people.row(id) != after.former_people.row(id) {
      after.has_seat_on(id, day) == after.is_on_board(id)
    }
  }

  gets_names = every id: Text {
    if before.organizations.row(id) != after.organizations.row(id)
        or before.former_organizations.row(id) != after.former_organizations.row(id) {
      after.organization_name_on(id, day) == after.organizations.row(id)?.profile.name
    }
  }

  gets_rules and gets_board and gets_names
}

pub spec fn are_rules_saved(before: State, after: State) -> Bool {
  before.bylaws() != after.bylaws() or before.former_bylaws != after.former_bylaws
}

// Whether any rules that were replaced have been added to the history, with the time.
pub spec fn keeps_former_bylaws(before: State, after: State, now: Moment) -> Bool {
  if are_rules_saved(before, after) {
    after.former_bylaws == before.former_bylaws + [Former { value: before.bylaws(), until: now }]
  }
}

pub spec fn keeps_former_person(before: State, after: State, id: Str, now: Moment) -> Bool {
  earlier = before.former_people.row(id) else []
  later = after.former_people.row(id) else []
  later == earlier + [Former { value: before.people.row(id), until: now }]
    or (later == earlier and after.is_on_board(id) == before.is_on_board(id))
}

pub spec fn keeps_former_organization(before: State, after: State, id: Str, now: Moment) -> Bool {
  earlier = before.former_organizations.row(id) else []
  later = after.former_organizations.row(id) else []
  later == earlier + [Former { value: before.organizations.row(id), until: now }]
    or (later == earlier and after.organizations.row(id) == before.organizations.row(id))
}

pub fn State.bylaws(self) -> Bylaws {
  Bylaws { quorum: @quorum, first_month: @first_month, time_zone: @time_zone }
}

pub fn State.is_on_board(self, id: Str) -> Bool {
  // The rules and the code both call this, so only this claim would notice a mistake in it.
  claim result == (@people.row(id)?.has_seat == true and @people.row(id)?.has_left == false)

  @people.get(id) is some(person) and person.has_seat and not person.has_left
}

// Someone whose invitation was withdrawn keeps the name that they had by then.
pub fn State.name_of(self, id: Str) -> Text {
  claim if @people.row(id) is some(person) { result == person.name }

  @people.get(id)?.name else @former_people.get(id)?.last()?.value?.name else ""
}

// The ids of the board's members.
pub fn State.board(self) -> List<Text> {
  claim every id: Text { result.has(id) == @is_on_board(id) }

  @people.all().keys().filter(id => @is_on_board(id))
}

fn State.is_on_form(self, id: Str) -> Bool { @organizations.get(id)?.is_archived == false }

// Finds any open meeting that involves an organization.
pub fn State.meeting_about(self, organization_id: Text) -> Meeting? {
  // The rules and the code both call this.
  claim (result is not none) == any meeting in @meetings.all().values() {
    any item in meeting.items { item.topic.organization_ids.has(organization_id) }
  }

  @meetings.all().values().first_where(meeting => meeting.involves(organization_id))
}

// Finds any other organization that has this name, even in the archive.
pub fn State.namesake_of(self, id: Str, name: Str) -> Organization? {
  // The rules and the code both call this.
  claim (result is none) == every (other_id, other) in @organizations.entries() {
    other_id == id or name_key(other.profile.name) != name_key(name)
  }

  wanted = name_key(name)
  for (other_id, other) in @organizations.all().to_list() {
    if other_id != id and name_key(other.profile.name) == wanted { return other }
  }

  none
}

// Finds anyone else on the list who has this name, even if they've left or have yet to accept.
pub fn State.someone_else_called(self, id: Str, name: Str) -> Person? {
  // The rules and the code both call this.
  claim (result is none) == every (other_id, other) in @people.entries() {
    other_id == id or name_key(other.name) != name_key(name)
  }

  wanted = name_key(name)
  for (other_id, other) in @people.all().to_list() {
    if other_id != id and name_key(other.name) == wanted { return other }
  }

  none
}

pub fn State.answers_about(self, member_id: Str, organization_id: Str) -> List<Answer> {
  @answers.get((member_id, organization_id)) else []
}

pub fn State.answers_given_on(self, member_id: Str, organization_id: Str, day: time.Date) -> Int {
  @answers_about(member_id, organization_id).count(answer => time.date(answer.given_at) == day)
}

pub fn State.steps_on(self, member_id: Str, item_id: Str) -> List<InterestStep> {
  @interests.get((member_id, item_id)) else []
}

pub fn count_taken_on(steps: [InterestStep], day: time.Date) -> Int {
  steps.count(step => time.date(step.taken_at) == day)
}

pub fn State.remove_meeting(edit self, id: Str) {
  for key in @apologies.all().under(id).keys() { @apologies.remove(key) }
  @meetings.remove(id)
}

// ## What a meeting on a given day goes by
// The verdicts and their claims both call these, so each has a claim of its own.

// How many changes had been saved when a day ended. The times are out of order if the clock has
// been set back, so this doesn't stop at the first that's later.
pub fn changes_by<T>(day: Day, history: [Former<T>]) -> Int {
  claim 0 <= result <= history.size
  claim result == 0 or history[result - 1].until < day.ends
  claim every i in result..history.size { day.ends <= history[i].until }

  (history.find_last_where(it => not timing.is_over(day, it.until)) else -1) + 1
}

// How something stood when a day ended, which is how the last change before then left it.
fn as_of<T: Copy>(day: Day, history: [Former<T>], present: T) -> T {
  former = history.get(changes_by(day, history)) else return present
  former.value
}

spec fn is_unchanged_since<T>(day: Day, history: [Former<T>]) -> Bool {
  every former in history { not timing.is_over(day, former.until) }
}

pub fn State.bylaws_on(self, day: Day) -> Bylaws {
  claim if is_unchanged_since(day, @former_bylaws) {
    result.quorum == @quorum and result.first_month == @first_month
  }

  as_of(day, @former_bylaws, @bylaws())
}

pub fn State.has_seat_on(self, id: Str, day: Day) -> Bool {
  claim if is_unchanged_since(day, @former_people.row(id) else []) { result == @is_on_board(id) }

  listed = as_of(day, @former_people.get(id) else [], @people.get(id))
  listed is some(person) and person.has_seat and not person.has_left
}

pub fn State.board_on(self, day: Day) -> List<Text> {
  claim every id: Text { result.has(id) == @has_seat_on(id, day) }
  claim result.all_distinct(id => id)

  @ever_listed().filter(id => @has_seat_on(id, day))
}

pub fn State.ever_listed(self) -> List<Text> {
  claim every id: Text {
    result.has(id) == (@people.has(id) or @former_people.has(id))
  }

  claim result.all_distinct(id => id)

  @people.all().keys() + @former_people.all().keys().filter(id => not @people.has(id))
}

// This is none if the organization isn't on that day's list.
pub fn State.organization_name_on(self, id: Str, day: Day) -> Name? {
  claim if is_unchanged_since(day, @former_organizations.row(id) else []) {
    result == @organizations.row(id)?.profile.name
  }

  as_of(day, @former_organizations.get(id) else [], @organizations.get(id))?.profile.name
}

// ## The year that an answer was given for

// The board's first month when an answer was given.
pub fn State.first_month_for(self, answer: Answer) -> time.Month {
  // The verdicts, the form and their claims all call this.
  claim if answer.first_month is some(month) { result == month }

  answer.first_month
    else @bylaws_on(Day { date: time.date(answer.given_at), ends: answer.given_at }).first_month
}

pub proof fn an_answer_keeps_its_year(before: State, after: State, now: Moment, answer: Answer) {
  require keeps_former_bylaws(before, after, now)  // `State.rules` says so of every change.
  require answer.first_month is not none or answer.given_at <= now

  claim after.first_month_for(answer) == before.first_month_for(answer)
}

// ## A meeting whose day isn't over goes by the present

pub spec fn State.has_no_change_after(self, moment: Moment) -> Bool {
  ends_by(moment, @former_bylaws) and every id: Text {
    ends_by(moment, @former_people.row(id) else [])
      and ends_by(moment, @former_organizations.row(id) else [])
  }
}

spec fn ends_by<T>(moment: Moment, history: [Former<T>]) -> Bool {
  every former in history { former.until <= moment }
}

pub proof fn a_new_server_has_no_changes(moment: Moment) {
  claim State {}.has_no_change_after(moment)
}

// `State.rules` keeps the first condition true, unless the clock is set back behind a change.
pub proof fn a_day_to_come_goes_by_the_present(db: State, day: Day, now: Moment) {
  require db.has_no_change_after(now)
  require not timing.is_over(day, now)

  claim db.bylaws_on(day).quorum == db.quorum and db.bylaws_on(day).first_month == db.first_month
  claim every id: Text { db.has_seat_on(id, day) == db.is_on_board(id) }
  claim every id: Text {
    db.organization_name_on(id, day) == db.organizations.row(id)?.profile.name
  }
}

// ## Changes that leave the days that are over as they were

pub fn State.set_bylaws(edit self, bylaws: Bylaws, at: Moment) {
  @former_bylaws.push(Former { value: @bylaws(), until: at })
  @quorum = bylaws.quorum
  @first_month = bylaws.first_month
  @time_zone = bylaws.time_zone
}

// Passing none removes them.
pub fn State.set_person(edit self, id: Str, person: Person?, at: Moment) {
  former = Former { value: @people.get(id), until: at }
  @former_people.put(id, (@former_people.get(id) else []) + [former])
  if person is some(row) { @people.put(id, row) } else { @people.remove(id) }
}

pub fn State.set_organization(edit self, id: Str, organization: Organization, at: Moment) {
  former = Former { value: @organizations.get(id), until: at }
  @former_organizations.put(id, (@former_organizations.get(id) else []) + [former])
  @organizations.put(id, organization)
}
