// What the server saves. Rows are held in memory, and each change is synced to a log on disk before
// the reply is sent. The parts in state/ have the rules that each change passes, and the lookups by
// day.
import time
import server/members
import server/private_rows { Private }
import server/saved_state
import server/store
import ../share/agenda_types { Attendee, Headcount, Item, Occasion, RuledItem, Stamp, Title }
import ../share/terms { Dealing, TieKind }
import ../share/timing { Day }
import ./agenda
import ./days
import ./name_match { name_key }
import ./returns
import ./roles

part state/rules, state/history, state/history_proofs

// A form shows the message that follows each `where`.
pub type Name = Text
  where not it.is_blank() and it.char_count() <= 100, "Enter a name of up to 100 characters."

pub type Note = Text where it.char_count() <= 500, "Keep this to 500 characters."

// Why a member has a personal interest, which is private. It's unrelated to `Seat.reasons`.
pub type Reason = Text
  where not it.is_blank() and it.char_count() <= 500, "Enter a reason of up to 500 characters."

// `time_zone` is a name such as Europe/London, if the board has chosen one.
pub data Bylaws { quorum: Headcount, first_month: time.Month, time_zone: Text? = none }

// Everyone with an account has a seat on the board, except for a secretary who only keeps its
// books.
pub data Person { name: Name, has_seat: Bool, has_left: Bool = false }

// What members are told about an organization when they're asked about it.
pub data Profile { name: Name, dealing: Dealing = :supplier, note: Note = "" }

pub data Organization { profile: Profile, is_archived: Bool = false }

pub data Tie { kind: TieKind, details: Note }

// What a member said about an organization. If `tie` is none, they declared that they have no tie,
// and a member who has said nothing has no Answer at all. It keeps the name that they were shown,
// so that renaming an organization can't put words in their mouth.
pub data Answer {
  id: Text,
  organization_name: Text,
  tie: Private<Tie>?,
  given_at: Moment,

  // The returns that were saved before it but aren't dated before it. Without these, nobody could
  // answer after a return by a fast clock.
  follows_returns: List<Moment> = [],

  // That of the year that it was given for. An earlier version didn't save it, so read it with
  // `lapses.first_month_for`.
  first_month: time.Month? = none,
}

// Each answer saves its member's whole history about that organization again, so without a limit,
// one member could fill the disk in minutes.
pub const max_daily_answers = 10

pub data Meeting { occasion: Occasion, items: List<Item> = [] }

fn Meeting.involves(self, organization_id: Text) -> Bool {
  @items.any(item => item.topic.organization_ids.has(organization_id))
}

pub fn Meeting.item(self, id: Str) -> Item? { @items.first_where(item => item.id == id) }

// A member declared a personal interest in an item or changed its reason, or if `reason` is none,
// withdrew it. This keeps what they were shown, since the item may be edited or removed.
pub data InterestStep {
  id: Text,
  occasion: Occasion,
  item_title: Title,
  reason: Private<Reason>?,
  taken_at: Moment,
}

// As with answers, each step saves all the earlier ones again.
pub const max_daily_steps = 10

// A meeting as it stood when it was recorded. It has its own copy of every name.
pub data Record {
  occasion: Occasion,
  attendees: List<Attendee>,
  items: List<RuledItem>,
  stamp: Stamp,
}

// What something was until a change replaced it.
pub data Former<T> { value: T, until: Moment }

pub type State {
  pub quorum: Headcount = 3,
  pub first_month: time.Month = 1,  // of the board's year
  pub time_zone: Text? = none,
  pub people: store.Table<Text, Person> = store.Table(),  // by account id

  // By id.
  pub organizations: store.Table<Text, Organization, store.InMemory, PresentNames> = store.Table(),

  // What those were before each change, oldest first. A row is none until it's added.
  pub former_bylaws: List<Former<Bylaws>> = [],
  pub former_people: store.Table<Text, List<Former<Person?>>> = store.Table(),
  pub former_organizations: store.Table<Text, List<Former<Organization?>>, store.InMemory, FormerNames> =
    store.Table(),

  // All that a member has said about an organization, oldest first, by member and organization.
  pub answers: store.Table<(Text, Text), List<Answer>> = store.Table(),

  // Each member's steps on an item, oldest first, by member and item. The key leaves out the
  // meeting, so that an interest goes wherever its item does.
  pub interests: store.Table<(Text, Text), List<InterestStep>> = store.Table(),

  pub meetings: store.Table<Text, Meeting> = store.Table(),  // by id, until they're recorded
  pub records: store.Table<Text, Record> = store.Table(),    // by meeting id

  // When each was sent, by meeting and member.
  pub apologies: store.Table<(Text, Text), Moment> = store.Table(),

  // When each member was last reminded.
  pub reminders: store.Table<Text, Moment> = store.Table(),
}

pub State is store.Tables { interests as store.key_version(2, by: without_meeting) }

// These find the organizations that have or had a name, by its `name_key`.
pub data PresentNames { name: store.Index<Text> }
pub data FormerNames { name: store.Index<Text> }

pub PresentNames is store.Indexes<Text, Organization> {
  fn add_keys(edit self, _id: Text, organization: Organization) {
    @name.add(name_key(organization.profile.name))
  }
}

pub FormerNames is store.Indexes<Text, List<Former<Organization?>>> {
  fn add_keys(edit self, _id: Text, history: List<Former<Organization?>>) {
    claim every former in history {
      if former.value is some(was) { @name.has(name_key(was.profile.name)) }
    }

    for former in history {
      if former.value is some(was) { @name.add(name_key(was.profile.name)) }
    }
  }
}

// An interest's key used to be its member, meeting and item. No two meetings shared an item's id.
fn without_meeting(key: (Text, Text, Text)) -> (Text, Text)? { (key.0, key.2) }

pub const database = saved_state.Database<State>.new()

// Users sign in with an email address that they've shown is theirs. Their session is in a cookie.
pub const store_options: saved_state.Options = saved_state.Options {
  members: members.Options {
    token_transport: :cookie,
    names: :confirmed_emails,
    top_role: roles.secretary_rank,  // so that a secretary who leaves can be removed by another
  },
}

// ## The data as it is now

pub fn State.bylaws(self) -> Bylaws {
  Bylaws { quorum: @quorum, first_month: @first_month, time_zone: @time_zone }
}

pub fn State.is_on_board(self, id: Str) -> Bool {
  // The rules and the code both call this, so only this claim would notice a mistake in it.
  claim result == (@people.row(id)?.has_seat == true and @people.row(id)?.has_left == false)

  @people.get(id) is some(person) and person.has_seat and not person.has_left
}

// Someone whose invitation was withdrawn keeps the name that they had by then.
pub fn State.name_of(self, id: Str) -> Text {
  claim if @people.row(id) is some(person) { result == person.name }

  @people.get(id)?.name else @former_people.get(id)?.last()?.value?.name else ""
}

// The ids of the board's members.
pub fn State.board(self) -> List<Text> {
  claim every id: Text { result.has(id) == @is_on_board(id) }

  @people.all().keys().filter(id => @is_on_board(id))
}

fn State.is_on_form(self, id: Str) -> Bool { @organizations.get(id)?.is_archived == false }

// Finds any open meeting that involves an organization.
pub fn State.meeting_about(self, organization_id: Text) -> Meeting? {
  // The rules and the code both call this.
  claim (result is not none) == any meeting in @meetings.all().values() {
    any item in meeting.items { item.topic.organization_ids.has(organization_id) }
  }

  @meetings.all().values().first_where(meeting => meeting.involves(organization_id))
}

// Finds any other organization that has this name, even in the archive.
pub fn State.namesake_of(self, id: Str, name: Str) -> Organization? {
  // The rules and the code both call this.
  claim (result is none) == every (other_id, other) in @organizations.entries() {
    other_id == id or name_key(other.profile.name) != name_key(name)
  }

  wanted = name_key(name)
  for (other_id, other) in @organizations.all().to_list() {
    if other_id != id and name_key(other.profile.name) == wanted { return other }
  }

  none
}

// Finds anyone else on the list who has this name, even if they've left or have yet to accept.
pub fn State.someone_else_called(self, id: Str, name: Str) -> Person? {
  // The rules and the code both call this.
  claim (result is none) == every (other_id, other) in @people.entries() {
    other_id == id or name_key(other.name) != name_key(name)
  }

  wanted = name_key(name)
  for (other_id, other) in @people.all().to_list() {
    if other_id != id and name_key(other.name) == wanted { return other }
  }

  none
}

pub fn State.answers_about(self, member_id: Str, organization_id: Str) -> List<Answer> {
  @answers.get((member_id, organization_id)) else []
}

pub fn State.answers_given_on(self, member_id: Str, organization_id: Str, day: time.Date) -> Int {
  @answers_about(member_id, organization_id).count(answer => time.date(answer.given_at) == day)
}

pub fn State.steps_on(self, member_id: Str, item_id: Str) -> List<InterestStep> {
  @interests.get((member_id, item_id)) else []
}

pub fn count_taken_on(steps: [InterestStep], day: time.Date) -> Int {
  steps.count(step => time.date(step.taken_at) == day)
}

pub fn State.remove_meeting(edit self, id: Str) {
  for key in @apologies.all().under(id).keys() { @apologies.remove(key) }
  @meetings.remove(id)
}
