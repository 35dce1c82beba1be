// How answers and personal interests are shown, both to their member and to a secretary.
import locale
import ../../src/interests { ShownStep }
import ../../src/questions { Question, ShownAnswer }

pub fn describe(answer: ShownAnswer) -> Text {
  tie = answer.tie else return "No tie"
  if tie.details.is_blank() { tie.kind.label } else { "{tie.kind.label}: {tie.details}" }
}

fn status_text(question: Question) -> Text {
  answer = question.latest else return "Not answered yet"
  date = locale.moment_date(answer.given_at)
  status = match question.status {
    :renamed => "Answered when it was “{answer.organization_name}”"
    :from_earlier_year => "To renew from {date}"
    :dated_ahead => "To confirm, since it's dated {date}"
    :restored =>
      "To confirm, since it was declared on {date}, before {question.profile.name} was restored"
    :rejoined => "To confirm, since it was declared on {date}, before rejoining the board"
    else => "Declared {date}"
  }

  "{status} · {describe(answer)}"
}

pub view QuestionText(question: Question) {
  live profile = question.profile

  <div>
    <h3>{@profile.name}</h3>
    <p class="muted">
      {@profile.dealing.label}
      if not @profile.note.is_blank() { " · {@profile.note}" }
    </p>
    <p class="answer" class.has-tie={question.latest?.tie is not none}>{status_text(question)}</p>
  </div>
}

pub view History(answers: List<ShownAnswer>) {
  if not answers.is_empty() {
    <details class="history">
      <summary>"History of answers"</summary>
      <ul class="list">
        for answer in answers {
          <li>
            <div>{answer.organization_name}<small>{describe(answer)}</small></div>
            <small class="muted">{locale.date_time(answer.given_at)}</small>
          </li>
        }
      </ul>
    </details>
  }
}

pub view InterestHistory(steps: List<ShownStep>) {
  if not steps.is_empty() {
    <details class="history interests">
      <summary>"History of personal interests"</summary>
      <ul class="list">
        for step in steps {
          <li>
            <div>
              "{step.item_title} · {step.occasion.title}, {locale.date(step.occasion.day)}"
              <small>
                if step.reason is some(reason) { "Declared: {reason}" } else { "Withdrawn" }
              </small>
            </div>
            <small class="muted">{locale.date_time(step.taken_at)}</small>
          </li>
        }
      </ul>
    </details>
  }
}
