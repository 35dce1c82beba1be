// The secretary's list of who is on the board, and who else can sign in. Secretaries can demote or
// remove each other, but not themselves, so one is always left.
//
// Nothing here sets a password or an address, since whoever could do that could sign in as a member
// and declare for them. People choose their own passwords, by a link that's mailed to them.
import calls { Edit, Seen }
import fields
import extra/text_order
import server/backend { After, Staff, Tx }
import server/members
import server/password_reset
import ../share/agenda_types { Occasion }
import ../share/terms { Position }
import ./account_mail
import ./name_match
import ./roles
import ./state { database, Name, Person, State }

// If the role went to whoever came first, a stranger could take over a new server. If no secretary
// can sign in, a new ADMIN_EMAIL adds another.
pub fn add_first_secretary() {
  members.add_admin_from_env_with(
    "ADMIN_EMAIL",
    "ADMIN_PASSWORD",
    database,
    roles.secretary_rank,
    (draft, added) => {
      draft.state.people.insert(added.id, Person { name: "Secretary", has_seat: false })
    },
  )
}

pub data Appointment { name: Name, position: Position }

pub data Account {
  key id: Text,
  appointment: Appointment,
  email: Text,
  is_invited: Bool,
  has_left: Bool,
}

pub Account is fields.Fields

fn Account.new(db: State, login: members.Member) -> Account {
  person = person_of(db, login.id)
  position = position_of(roles.is_secretary(login.role), person.has_seat)
  Account {
    id: login.id,
    appointment: Appointment { name: person.name, position },
    email: login.name,
    is_invited: login.invited,
    has_left: person.has_left,
  }
}

fn person_of(db: State, account_id: Str) -> Person {
  db.people.get(account_id) else panic("every account is saved with a person")
}

table position_of(is_secretary: Bool, has_seat: Bool) -> Position {
  true  | true  => :secretary_and_member
  true  | false => :secretary
  false | _     => :member
}

fn rank_of(position: Position) -> Int {
  if position.is_secretary { roles.secretary_rank } else { roles.member_rank }
}

fn find_account(db: State, tx: Tx, id: Str) -> Account {
  Account(db, tx.members.get(id) else fail calls.not_found("That invitation has been withdrawn."))
}

export query list(_: Staff) -> List<Account> {
  (logins, db) = (database.members().list().items, database.state())

  // An invitation may have been withdrawn between those two reads.
  var accounts = logins.filter(login => db.people.has(login.id)).map(login => Account(db, login))
  text_order.sort_by(edit accounts, account => account.appointment.name)
  accounts
}

// Adds someone, and mails them a link. Checking the mail settings needs a port, which a transaction
// can't use. So this returns `After`, and Invitation's `save` is the transaction.
export mutation invite(_: Staff, email: Text, appointment: Appointment) -> After<Invitation, ()> {
  account_mail.check_can_send()
  After(Invitation { email, appointment })
}

data Invitation { email: Text, appointment: Appointment }

Invitation is backend.Change {
  fn save(self, staff: Staff, edit db: State, edit tx: Tx) {
    // An invitation doesn't say what its sender saw, so it mustn't alter anyone who's on the list.
    claim every id: Text {
      if succeeds and old db.people.has(id) { db.people.row(id) == old db.people.row(id) }
    }

    Appointment { name, position } = @appointment
    login = password_reset.invite(edit tx, @email, members.as_staff(staff), database)
    if db.people.get(login.id) is some(earlier) {
      fail calls.invalid("{earlier.name} has already been invited at that address.", field: "email")
    }

    check_name_is_free(db, login.id, name)
    members.set_role(edit tx, login.id, rank_of(position), members.as_staff(staff), database)
    db.set_person(login.id, Person { name, has_seat: position.has_seat }, tx.now)
  }
}

// Mails a new link to someone who hasn't accepted, which ends their old one.
export mutation send_new_link(_: Staff, id: Text) -> After<NewLink, ()> {
  account_mail.check_can_send()
  After(NewLink { id })
}

data NewLink { id: Text }

NewLink is backend.Change {
  fn save(self, staff: Staff, edit db: State, edit tx: Tx) {
    claim identical(db, old db)

    account = find_account(db, tx, @id)
    if not account.is_invited { fail calls.invalid("They've already accepted.") }
    _ = password_reset.invite(edit tx, account.email, members.as_staff(staff), database)
  }
}

// Removes someone who hasn't accepted, which ends their link and frees their address.
export mutation withdraw(staff: Staff, edit db: State, edit tx: Tx, id: Text) {
  if not find_account(db, tx, id).is_invited {
    fail calls.invalid("They've already accepted. Mark them as having left instead.")
  }

  check_is_on_no_item(db, id)
  members.withdraw_invitation(edit tx, id, members.as_staff(staff), database)
  db.set_person(id, none, tx.now)
}

export mutation update(
  staff: Staff,
  edit db: State,
  edit tx: Tx,
  id: Text,
  change: Edit<Appointment>,
) -> Appointment {
  account = find_account(db, tx, id)
  appointment = change.over(account.appointment)
  if not name_match.are_alike(account.appointment.name, appointment.name) {
    check_name_is_free(db, id, appointment.name)
  }

  rank = rank_of(appointment.position)
  if rank != rank_of(account.appointment.position) {
    check_is_someone_else(staff, id)
    members.set_role(edit tx, id, rank, members.as_staff(staff), database)
  }

  person = Person {
    name: appointment.name,
    has_seat: appointment.position.has_seat,
    has_left: account.has_left,
  }

  db.set_person(id, person, tx.now)
  appointment
}

// Someone who has left can't sign in and isn't counted. What they declared stays on record.
export mutation set_left(
  staff: Staff,
  edit db: State,
  edit tx: Tx,
  seen: Seen<Account>,
  has_left: Bool,
) {
  id = seen.value.id
  seen.check_unchanged(find_account(db, tx, id))
  check_is_someone_else(staff, id)
  if has_left {
    members.disable(edit tx, id, members.as_staff(staff), database)
  } else {
    members.enable(edit tx, id, members.as_staff(staff), database)
  }

  db.set_person(id, Person { ..person_of(db, id), has_left }, tx.now)
}

// Someone who's invited again is a new person, whom those items wouldn't name.
fn check_is_on_no_item(db: State, id: Text) {
  meetings =
    db.meetings.all().values().filter(it => it.items.any(item => item.topic.named_ids.has(id)))
  if meetings.is_empty() { return }

  places = meetings.sorted_by(it => it.occasion.day).flat_map(meeting => {
    Occasion { title, day } = meeting.occasion
    items = meeting.items.filter(item => item.topic.named_ids.has(id))
    items.map(item => Text("“{item.topic.title}” at “{title}” ({day})"))
  })

  fail calls.invalid(
    "{db.name_of(id)} is named on {places.join(" and on ")}. Take the name off before you withdraw this invitation, and put it back after any new one."
  )
}

// An agenda and the minutes tell members apart only by name.
fn check_name_is_free(db: State, id: Str, name: Str) {
  other = db.someone_else_called(id, name) else return
  fail calls.invalid("{other.name} is already on the list.", field: "name")
}

fn check_is_someone_else(staff: Staff, id: Str) {
  if id == staff.id {
    fail calls.forbidden("To step down, make someone else a secretary and ask them to do this.")
  }
}
