// The register of interests, in which a secretary reads the whole board's declarations.
import csv
import fields
import time
import extra/text_order
import server/backend { Now, Staff, User }
import server/http
import server/sheets
import server/verbs { Verbs }
import ./access { Interest }
import ./declarations { Declaration }
import ./questions { Question }
import ./state { database, State }

pub data MemberLine {
  id: Text,
  name: Text,
  answered: Int,
  unanswered: Int,
  ties: Int,
  last_answer_at: Moment?,
}

pub data TieLine {
  id: Text,
  member: Text,
  organization: Text,
  kind: Text,
  details: Text,
  given_at: Moment,
  is_due: Bool,
}

// Each member is in just one of the last three.
pub data OrganizationLine {
  name: Text,
  tied: List<Text> = [],
  to_ask: List<Text> = [],
  free: Int = 0,
}

// One member's personal interest in one item, as they last declared it.
pub data InterestLine {
  id: Text,
  member: Text,
  meeting: Text,
  day: time.Date,
  item: Text,
  reason: Text,
  declared_at: Moment,
  status: Text,
}

pub MemberLine is fields.Fields
pub TieLine is fields.Fields
pub OrganizationLine is fields.Fields
pub InterestLine is fields.Fields

pub data Register {
  year: Text,
  members: List<MemberLine>,
  ties: List<TieLine>,
  organizations: List<OrganizationLine>,
  interests: List<InterestLine>,
}

export query overview(staff: Staff, db: State, now: Now) -> Register {
  forms = board_declarations(db, staff, now)
  Register {
    year: questions.year_label(db, now),
    members: forms.map(member_line),
    ties: forms.flat_map(form => form.questions.filter_map(question => tie_line(form, question))),
    organizations: organization_lines(forms),
    interests: interest_lines(db, staff),
  }
}

export query declaration(staff: Staff, db: State, now: Now, id: Text) -> Declaration {
  Declaration(db, access.declaration_of(db, User.of_staff(staff), id), now)
}

fn board_declarations(db: State, staff: Staff, now: Moment) -> List<Declaration> {
  var forms = access.declarations_of_board(db, staff).map(pass => Declaration(db, pass, now))
  text_order.sort_by(edit forms, form => form.member_name)
  forms
}

fn member_line(form: Declaration) -> MemberLine {
  answered = form.questions.count(question => question.status is :answered)
  MemberLine {
    id: form.member_id,
    name: form.member_name,
    answered,
    unanswered: form.questions.size - answered,
    ties: form.questions.count(question => question.latest?.tie is not none),
    last_answer_at: form.history.first()?.given_at,
  }
}

fn tie_line(form: Declaration, question: Question) -> TieLine? {
  answer = try question.latest
  tie = try answer.tie
  TieLine {
    id: answer.id,
    member: form.member_name,
    organization: question.profile.name,
    kind: tie.kind.label,
    details: tie.details,
    given_at: answer.given_at,
    is_due: question.status is not :answered,
  }
}

fn organization_lines(forms: [Declaration]) -> List<OrganizationLine> {
  var lines = Map<Text, OrganizationLine>()
  for form in forms {
    for question in form.questions {
      name = question.profile.name
      edit line = lines.get_or_insert(name, OrganizationLine { name })
      if question.latest?.tie is not none {
        line.tied.push(form.member_name)
      } else if question.status is :answered {
        line.free += 1
      } else {
        line.to_ask.push(form.member_name)
      }
    }
  }

  lines.values()
}

// Gives the newest first.
fn interest_lines(db: State, staff: Staff) -> List<InterestLine> {
  var lines = List<InterestLine>()
  on_agendas = item_ids(db)
  for pass in access.declarations_of_all_listed(db, staff) {
    for Interest { item_id, steps } in access.interests(db, pass) {
      step = steps.last_where(it => it.reason is not none) else continue
      lines.push(InterestLine {
        id: step.id,
        member: db.name_of(pass.member_id),
        meeting: step.occasion.title,
        day: step.occasion.day,
        item: step.item_title,
        reason: access.reason(pass, step.reason else panic("that's why it was picked")),
        declared_at: step.taken_at,
        status: status_of(steps.last()?.reason is none, on_agendas.has(item_id)),
      })
    }
  }

  lines.sorted_by(line => line.id).reversed()
}

table status_of(is_withdrawn: Bool, is_on_agenda: Bool) -> Str {
  true  | _     => "Withdrawn"
  false | false => "Item removed"
  false | true  => "Declared"
}

// The items of every meeting, recorded or not.
fn item_ids(db: State) -> Set<Text> {
  var ids = Set<Text>()
  for row in db.meetings.all() {
    for item in row.value().items { ids.add(item.id) }
  }

  // `value` would copy every ruling in the record.
  for row in db.records.all() {
    for id in row.read(record => record.items.map(item => item.id)) { ids.add(id) }
  }

  ids
}

// ## The register as spreadsheets

pub fn add_downloads(edit router: backend.Router) {
  router.read("GET /register.csv", (staff: Staff, request: http.Request, now: Now) => {
    database.read(
      request,
      db => sheets.download("register.csv", sheet_of(board_declarations(db, staff, now))),
    )
  })

  router.read("GET /personal-interests.csv", (staff: Staff, request: http.Request) => {
    database.read(
      request,
      db => sheets.download("personal-interests.csv", interest_sheet(interest_lines(db, staff))),
    )
  })
}

// This has a row for each member and organization.
fn sheet_of(forms: [Declaration]) -> csv.Writer {
  var sheet = csv.Writer.for_people(',', [:words, :words, :words, :words, :words])
  sheet.write_row(["Member", "Organization", "Status", "Latest answer", "Details", "Declared on"])
  for form in forms {
    for question in form.questions { sheet.write_row(cells(form.member_name, question)) }
  }

  sheet
}

fn cells(member: Str, question: Question) -> List<Text> {
  answer = question.latest else return [member, question.profile.name, "Unanswered", "", "", ""]
  [
    member,
    question.profile.name,
    if question.status is :answered { "Current" } else { "To renew" },
    answer.tie?.kind.label else "No tie",
    answer.tie?.details else "",
    "{time.date(answer.given_at)}",
  ]
}

fn interest_sheet(lines: [InterestLine]) -> csv.Writer {
  var sheet = csv.Writer.for_people(',', [:words, :words, :general, :words, :words])
  sheet.write_row(["Member", "Meeting", "Day", "Item", "Reason", "Declared on", "Status"])
  for InterestLine { member, meeting, day, item, reason, declared_at, status, .. } in lines {
    sheet.write_row([member, meeting, "{day}", item, reason, "{time.date(declared_at)}", status])
  }

  sheet
}
