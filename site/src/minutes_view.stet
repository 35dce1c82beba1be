// Recording a meeting, and the wording that a recorded one suggests for the minutes.
import calls
import icons { Icon }
import locale
import widgets/dialog
import widgets/toasts
import ../../share/agenda_types { Agenda, RuledItem }
import ../../share/wording
import ../../src/minutes

pub view RecordPrompt(meeting: Agenda) {
  live decision = calls.deciding_on(meeting)

  action record() {
    skip if running

    detail = "Check who attended first. The meeting is then kept just as it's shown now, and this can't be undone."
    if await dialog.confirm("Record this meeting?", detail, accept: "Record it") {
      await Server.minutes.record(@decision.seen)
    }
  }

  <div class="alert prompt no-print">
    <span>
      "Once the meeting is over, record it, so that nothing that changes later can alter it."
    </span>
    <button on.click={record()}><Icon name={icons.stamp}/>"Record for the minutes"</button>
  </div>
}

pub view Wording(items: List<RuledItem>) {
  live paragraphs =
    items.map(item => wording.paragraph(item.topic.title, item.ruling, names => locale.list(names)))

  action copy_wording() {
    skip if running

    if await Clipboard.write(@paragraphs.join("\n\n")) {
      toasts.show("Copied.", kind: :success)
    } else {
      toasts.show("The browser wouldn't copy that. Select the text instead.", kind: :error)
    }
  }

  <section class="wording">
    <header>
      <h2>"Wording for the minutes"</h2>
      <button class="no-print" on.click={copy_wording()}>
        <Icon name={icons.clipboard}/>"Copy"
      </button>
    </header>
    for i, paragraph in @paragraphs key i { <p>{paragraph}</p> }
  </section>
}
