// A member's form has a question for each organization that isn't archived.
import time
import extra/text_order
import ../share/terms { TieKind }
import ../share/years
import ./access { DeclarationPass }
import ./days
import ./lapses
import ./returns
import ./state { Answer, Note, Organization, Profile, State }

pub data ShownTie { kind: TieKind, details: Note = "" }

// `tie` is none if the member declared that they have no tie.
pub data ShownAnswer { key id: Text, organization_name: Text, tie: ShownTie?, given_at: Moment }

// All but the first are reasons for asking.
pub type Status =
  | answered
  | never_answered
  | renamed
  | from_earlier_year
  | dated_ahead
  | restored
  | rejoined

pub data Question {
  key organization_id: Text,
  profile: Profile,
  status: Status,
  latest: ShownAnswer?,
}

pub fn all_for(db: State, pass: DeclarationPass, now: Moment) -> List<Question> {
  claim is_permutation(result, on_form(db).map(((id, listed)) => about(db, pass, id, listed, now)))

  var questions = on_form(db).map(((id, organization)) => about(db, pass, id, organization, now))
  text_order.sort_by(edit questions, question => question.profile.name)
  questions
}

// The organizations that a member has yet to answer about. There are none if they aren't on the
// board.
pub fn unanswered_names(db: State, member_id: Str, now: Moment) -> List<Text> {
  claim if not db.is_on_board(member_id) { result.is_empty() }
  claim every (id, organization) in db.organizations.entries() {
    if db.is_on_board(member_id) and is_due(db, member_id, id, organization, now) {
      result.has(organization.profile.name)
    }
  }

  claim every name in result {
    any (id, organization) in db.organizations.entries() {
      organization.profile.name == name and is_due(db, member_id, id, organization, now)
    }
  }

  if not db.is_on_board(member_id) { return [] }

  on_form(db).filter_map(((id, organization)) => {
    name = Text(organization.profile.name)
    if status_of(db, member_id, id, name, now) is :answered { none } else { name }
  })
}

fn on_form(db: State) -> List<(Text, Organization)> {
  claim result == db.organizations.entries().filter(((_, listed)) => not listed.is_archived)

  db.organizations.all().to_list().filter(((_, organization)) => not organization.is_archived)
}

pub fn about(
  db: State,
  pass: DeclarationPass,
  organization_id: Str,
  organization: Organization,
  now: Moment,
) -> Question {
  claim result.organization_id == organization_id and result.profile == organization.profile
  claim (result.status is :answered)
    == has_answered(db, pass.member_id, organization_id, organization.profile.name, now)

  latest = access.answer(db, pass, organization_id)
  Question {
    organization_id,
    profile: organization.profile,
    status: status_of(db, pass.member_id, organization_id, organization.profile.name, now),
    latest: latest.map(answer => shown(pass, answer)),
  }
}

fn status_of(db: State, member_id: Str, id: Str, name: Str, now: Moment) -> Status {
  claim (result is :answered) == has_answered(db, member_id, id, name, now)

  answer = db.answers_about(member_id, id).last() else return :never_answered
  if answer.organization_name != name { return :renamed }
  if days.is_dated_ahead(db, answer.given_at, now) { return :dated_ahead }
  if returns.outdate(returns.of_organization(db, id), answer) { return :restored }
  if returns.outdate(returns.of_member(db, member_id), answer) { return :rejoined }
  if lapses.before_year_ends(db, answer, now) { :from_earlier_year } else { :answered }
}

// Their last answer is about this name, follows any return, was given between the present form's
// opening and today, and lasts to the end of that form's year.
pub spec fn has_answered(db: State, member_id: Str, id: Str, name: Str, now: Moment) -> Bool {
  (db.answers.row((member_id, id)) else []).last() is some(answer)
    and answer.organization_name == name
    and returns.follows_all(db, member_id, id, answer, none)
    and not days.one_ends_between(db, now, answer.given_at)
    and years.form_year(time.date(answer.given_at), db.first_month)
      >= years.form_year(time.date(now), db.first_month)
    and years.lasts_the_year(
      time.date(answer.given_at),
      lapses.first_month_for(db, answer),
      time.date(now),
      db.first_month,
    )
}

spec fn is_due(db: State, member_id: Str, id: Str, listed: Organization, now: Moment) -> Bool {
  not listed.is_archived and not has_answered(db, member_id, id, listed.profile.name, now)
}

// The name of the year that members are declaring for.
pub fn year_label(db: State, now: Moment) -> Text {
  years.label(years.form_year(time.date(now), db.first_month), db.first_month)
}

pub fn shown(pass: DeclarationPass, answer: Answer) -> ShownAnswer {
  tie = answer.tie.map(stored => access.tie(pass, stored))
  ShownAnswer {
    id: answer.id,
    organization_name: answer.organization_name,
    tie: tie.map(it => ShownTie { kind: it.kind, details: it.details }),
    given_at: answer.given_at,
  }
}
