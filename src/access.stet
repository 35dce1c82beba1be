// Who may see and do what. Queries get their rows from these functions, and don't test the user
// themselves. A function that takes `Staff` is only for a secretary.
import calls
import server/backend { Staff, Tx, User }
import server/private_rows { Private }
import ../share/timing { Day }
import ./roles
import ./state { Answer, InterestStep, Meeting, Organization, Reason, Record, State, Tie }

pub fn organizations(db: State, _staff: Staff) -> List<(Text, Organization)> {
  db.organizations.all().to_list()
}

// ## Declarations

// Leave to read one member's declaration and personal interests. Only `declaration_of` gives it.
pub check DeclarationPass { pub readonly member_id: Text, reader: private_rows.Reader }

pub fn declaration_of(db: State, user: User, member_id: Str) -> DeclarationPass {
  claim succeeds
    == (db.people.has(member_id) and (user.id == member_id or user.role >= roles.secretary_rank))
  claim if succeeds {
    result.member_id == member_id and result.reader.owner == member_id
  }

  if user.id != member_id and not roles.is_secretary(user.role) {
    fail calls.forbidden("Only a secretary can read someone else's declaration.")
  }

  if not db.people.has(member_id) { fail calls.not_found("There's no such member.") }
  DeclarationPass { member_id, reader: private_rows.read_as(member_id) }
}

// Just those who sit on the board now.
pub fn declarations_of_board(db: State, staff: Staff) -> List<DeclarationPass> {
  passes_for(db, staff, db.board())
}

// This includes those who have left the board or have no seat.
pub fn declarations_of_all_listed(db: State, staff: Staff) -> List<DeclarationPass> {
  passes_for(db, staff, db.people.all().keys())
}

fn passes_for(db: State, staff: Staff, member_ids: [Text]) -> List<DeclarationPass> {
  member_ids.map(member_id => declaration_of(db, User.of_staff(staff), member_id)) catch _ {
    panic("a secretary may read every member's declaration")
  }
}

// The member's latest answer about an organization.
pub fn answer(db: State, pass: DeclarationPass, organization_id: Str) -> Answer? {
  db.answers_about(pass.member_id, organization_id).last()
}

// Every answer that the member has given, newest first.
pub fn history(db: State, pass: DeclarationPass) -> List<Answer> {
  given = db.answers.all().under(pass.member_id).values().flat_map(answers => answers)
  given.sorted_by(answer => answer.id).reversed()
}

pub fn tie(pass: DeclarationPass, stored: Private<Tie>) -> Tie {
  stored.read(pass.reader) else panic("a tie belongs to the member whose answer it's in")
}

// A member's steps on one item, oldest first.
pub data Interest { item_id: Text, steps: List<InterestStep> }

pub fn interests(db: State, pass: DeclarationPass) -> List<Interest> {
  rows = db.interests.all().under(pass.member_id).to_list()
  rows.map(((key, steps)) => Interest { item_id: key.1, steps })
}

pub fn reason(pass: DeclarationPass, stored: Private<Reason>) -> Reason {
  stored.read(pass.reader) else panic("a reason belongs to the member whose step it's in")
}

pub fn check_may_declare(db: State, user_id: Str) {
  if not db.is_on_board(user_id) {
    fail calls.forbidden("Only members of the board make a declaration.")
  }
}

// ## Meetings
// Everyone with an account was invited by a secretary, and may read every agenda.

pub type SavedMeeting = open(Meeting) | recorded(Record)

pub fn meeting_ids(db: State, _user: User) -> List<Text> {
  db.meetings.all().keys() + db.records.all().keys()
}

pub fn meeting(db: State, _user: User, id: Str) -> SavedMeeting {
  if db.records.get(id) is some(record) { return :recorded(record) }
  :open(db.meetings.get(id) else fail calls.not_found(no_such_meeting))
}

pub fn meeting_to_change(db: State, id: Str) -> Meeting {
  if db.records.has(id) {
    fail calls.invalid("This meeting has been recorded, and can't be changed.")
  }

  db.meetings.get(id) else fail calls.not_found(no_such_meeting)
}

pub fn check_may_declare_at(db: State, user_id: Str, day: Day) {
  check_may_declare(db, user_id)
  if not db.has_seat_on(user_id, day) { fail calls.forbidden("You weren't on the board that day.") }
}

pub fn check_may_excuse(tx: Tx, member_id: Str) {
  if member_id != tx.user_id and not roles.is_secretary(tx.role) {
    fail calls.forbidden("Only a secretary can give someone else's apologies.")
  }
}

pub fn check_may_correct_attendance(tx: Tx) {
  if not roles.is_secretary(tx.role) {
    fail calls.forbidden("This meeting is over, so only a secretary can correct who attended.")
  }
}

const no_such_meeting = "There's no such meeting. It may have been deleted."
