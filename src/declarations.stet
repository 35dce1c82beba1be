// A member's yearly declaration. No mutation here takes a member's id, so each can only answer for
// themselves.
import calls { Seen }
import time
import server/backend { Now, Tx, User }
import server/private_rows { Private }
import ./access
import ./interests { ShownStep }
import ./questions { Question, ShownAnswer, ShownTie }
import ./returns
import ./state { Answer, State, Tie }

pub data Declaration {
  member_id: Text,
  member_name: Text,
  year: Text,
  questions: List<Question>,
  history: List<ShownAnswer>,
  interest_history: List<ShownStep>,
}

export query mine(user: User, db: State, now: Now) -> Declaration {
  access.check_may_declare(db, user.id)
  Declaration(db, access.declaration_of(db, user, user.id), now)
}

pub fn Declaration.new(db: State, pass: access.DeclarationPass, now: Moment) -> Declaration {
  Declaration {
    member_id: pass.member_id,
    member_name: db.name_of(pass.member_id),
    year: questions.year_label(db, now),
    questions: questions.all_for(db, pass, now),
    history: access.history(db, pass).map(answer => questions.shown(pass, answer)),
    interest_history: interests.history(db, pass),
  }
}

export mutation declare_tie(
  user: User,
  edit db: State,
  edit tx: Tx,
  seen: Seen<Question>,
  tie: ShownTie,
) {
  claim if succeeds {
    db.answers.differs_only_at(old db.answers, (tx.user_id, seen.value.organization_id))
      and last_said(db, tx.user_id, tx.now, seen.value, Tie {
        kind: tie.kind,
        details: tie.details,
      })
  }

  id = seen.value.organization_id
  seen.check_unchanged(own_question(db, user, id, tx.now))
  if tie.kind is :other and tie.details.is_blank() {
    fail calls.invalid("Say what the tie is.", field: "details")
  }

  save_answer(edit db, edit tx, id, Tie { kind: tie.kind, details: tie.details })
}

// This answers just the questions that were shown, so "no tie to any of these" never covers an
// organization that was added meanwhile, or undoes a tie that was declared on another device.
export mutation declare_no_tie(
  user: User,
  edit db: State,
  edit tx: Tx,
  seen: Seen<List<Question>>,
) {
  claim if succeeds {
    every question in seen.value { last_said(db, tx.user_id, tx.now, question, none) }
  }

  // Silence is never taken for "no tie".
  claim every member_id: Text, id: Text {
    if member_id != tx.user_id or not seen.value.any(question => question.organization_id == id) {
      db.answers.row((member_id, id)) == old db.answers.row((member_id, id))
    }
  }

  ids = seen.value.map(question => question.organization_id)
  seen.check_unchanged(own_questions(db, user, ids, tx.now))
  distinct_ids = Set.of(ids)
  for id in distinct_ids {
    invariant every question in seen.value {
      db.organizations.row(question.organization_id)?.profile.name == question.profile.name
    }

    invariant every question in seen.value {
      _rest.has(question.organization_id) or last_said(db, tx.user_id, tx.now, question, none)
    }

    invariant every other: Text {
      if _rest.has(other) {
        db.answers.row((tx.user_id, other)) == old db.answers.row((tx.user_id, other))
      }
    }

    save_answer(edit db, edit tx, id, none)
  }
}

fn own_questions(db: State, user: User, ids: [Text], now: Moment) -> List<Question> {
  claim if succeeds { have_listed_names(db, ids, result) }

  var asked = List<Question>()
  for at, id in ids {
    invariant have_listed_names(db, ids[..at], asked)

    asked.push(own_question(db, user, id, now))
  }

  asked
}

fn own_question(db: State, user: User, organization_id: Str, now: Moment) -> Question {
  access.check_may_declare(db, user.id)
  pass = access.declaration_of(db, user, user.id)
  questions.about(db, pass, organization_id, asked_about(db, organization_id), now)
}

fn asked_about(db: State, organization_id: Str) -> state.Organization {
  organization = db.organizations.get(organization_id) else fail calls.not_found()
  if organization.is_archived {
    fail calls.invalid("{organization.profile.name} has been taken off the form.")
  }

  organization
}

fn save_answer(edit db: State, edit tx: Tx, organization_id: Str, tie: Tie?) {
  access.check_may_declare(db, tx.user_id)
  name = asked_about(db, organization_id).profile.name
  earlier = db.answers_about(tx.user_id, organization_id)
  is_new_tie = tie is not none and earlier.last()?.tie is none
  given_today = db.answers_given_on(tx.user_id, organization_id, time.date(tx.now))
  if given_today >= state.max_daily_answers and not is_new_tie {
    fail calls.invalid("You've answered about {name} too often today. Try again tomorrow.")
  }

  answer = Answer {
    id: tx.new_id(),
    organization_name: name,
    tie: tie.map(it => Private(tx.user_id, it)),
    given_at: tx.now,
    follows_returns: returns.not_before(db, tx.user_id, organization_id, tx.now),
    first_month: db.first_month,
  }

  db.answers.put((tx.user_id, organization_id), earlier + [answer])
}

// Whether this is the member's latest answer to a question, under the name that it showed.
spec fn last_said(db: State, member_id: Str, at: Moment, question: Question, tie: Tie?) -> Bool {
  db.answers.row((member_id, question.organization_id))?.last() is some(answer)
    and answer.given_at == at
    and answer.organization_name == question.profile.name
    and answer.tie == tie.map(it => Private(member_id, it))
}

spec fn have_listed_names(db: State, ids: [Text], asked: [Question]) -> Bool {
  asked.size == ids.size and every i, id in ids {
    db.organizations.row(id)?.profile.name == asked[i].profile.name
  }
}
