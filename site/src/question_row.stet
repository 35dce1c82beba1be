// One organization on a member's form, and the two ways to answer about it.
import calls
import icons { Icon }
import widgets/dialog
import ../../share/terms { TieKind }
import ../../src/declarations
import ../../src/questions { Question, ShownTie }
import ./answer_parts { QuestionText }
import ./parts { FormButtons, FormDialog }

pub view QuestionRow(question: Question) {
  live name = question.profile.name
  live is_answered = question.status is :answered
  live has_tie = question.latest?.tie is not none
  live on_tie = calls.deciding_on(question)
  live on_no_tie = calls.deciding_on(List.filled(1, question))
  var is_describing = false

  action declare_no_tie() {
    skip if running

    if @is_answered and not @has_tie { return }
    detail =
      "You'll no longer be asked to step out for it. Your earlier answer stays in your history."
    if not @has_tie
        or await dialog.confirm("No longer tied to {@name}?", detail, accept: "I have no tie") {
      await Server.declarations.declare_no_tie(@on_no_tie.seen)
    }
  }

  <li class.due={not @is_answered}>
    <QuestionText question={question}/>
    <div class="choices">
      <button
        class="no-tie"
        aria-label="No tie to {@name}"
        aria-pressed={@is_answered and not @has_tie}
        on.click={declare_no_tie()}
      >
        <Icon name={if @is_answered and not @has_tie { icons.circle_check } else { icons.circle }}/>
        "No tie"
      </button>
      <button
        class="tie"
        aria-label="I have a tie to {@name}"
        aria-pressed={@is_answered and @has_tie}
        on.click={@is_describing = true}
      >
        <Icon name={if @is_answered and @has_tie { icons.circle_check } else { icons.circle }}/>
        "I have a tie"
      </button>
    </div>
    if @is_describing {
      <FormDialog title="Your tie to {@name}" on.close={@is_describing = false}>
        <form
          on.submit={
            await Server.declarations.declare_tie(@on_tie.seen, form)
            @is_describing = false
          }
        >
          <TieFields earlier={question.latest?.tie}/>
          <FormButtons label="Declare this tie" on.cancel={@is_describing = false}/>
        </form>
      </FormDialog>
    }
  </li>
}

view TieFields(earlier: ShownTie?) {
  <fieldset name="kind" class="kinds">
    <legend>"What kind of tie is it?"</legend>
    for kind in TieKind.all {
      <label>
        <input
          type="radio"
          name="kind"
          value={kind.name}
          aria-label={kind.label}
          checked={earlier?.kind == kind}
          required
        />
        <span>{kind.label} <small class="muted">{kind.example}</small></span>
      </label>
    }
  </fieldset>
  <div>
    <label>"Details" <textarea name="details" value={earlier?.details else ""}></textarea></label>
    <small class="muted">
      "Only you and a secretary can read this. List every tie, if there are several."
    </small>
  </div>
}
