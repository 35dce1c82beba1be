// A member's own personal interest in an agenda item. Its reason is never printed.
import calls
import locale
import widgets/dialog
import ../../share/agenda_types { Agenda, RuledItem }
import ../../src/interests { ShownStep, Subject }
import ./parts { FormButtons, FormDialog }

pub view OwnInterest(meeting: Agenda, item: RuledItem, last_step: ShownStep?) {
  live title = item.topic.title
  live decision = calls.deciding_on(Subject {
    meeting_id: meeting.id,
    occasion: meeting.occasion,
    item_id: item.id,
    item_title: item.topic.title,
    organization_ids: item.topic.organization_ids,
    organizations: item.organizations,
    last_step_id: last_step?.id,
  })

  var is_describing = false

  action withdraw() {
    skip if running

    if await dialog.confirm(
      "Withdraw your interest in {@title}?",
      "What you declared stays in your history.",
      accept: "Withdraw it",
    ) {
      await Server.interests.withdraw(@decision.seen)
    }
  }

  <div class="row own-interest no-print">
    if last_step?.reason is some(reason) {
      <p><strong>"Your personal interest: "</strong>{reason}</p>
      <button
        class="small"
        aria-label="Change reason for {@title}"
        on.click={@is_describing = true}
      >
        "Change reason"
      </button>
      <button class="small" aria-label="Withdraw your interest in {@title}" on.click={withdraw()}>
        "Withdraw"
      </button>
    } else {
      <button
        class="small"
        aria-label="Declare a personal interest in {@title}"
        on.click={@is_describing = true}
      >
        "Declare a personal interest"
      </button>
    }
  </div>
  if @is_describing {
    <FormDialog title="Your interest in {@title}" on.close={@is_describing = false}>
      // Typing that's stored on the device could come back as a notice on the agenda.
      <form
        data-never-store=""
        on.submit={
          await Server.interests.declare(@decision.seen, form)
          @is_describing = false
        }
      >
        <p class="muted">"{meeting.occasion.title}, {locale.date(meeting.occasion.day, :long)}"</p>
        <div class="no-print">
          <label>
            "Reason"
            <textarea name="reason" value={last_step?.reason else ""} required autofocus></textarea>
          </label>
          <small class="muted">
            "The board sees that you have an interest. Only you and a secretary can read why."
          </small>
        </div>
        <FormButtons label="Declare this interest" on.cancel={@is_describing = false}/>
      </form>
    </FormDialog>
  }
}
