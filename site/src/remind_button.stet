// Emails the members who still have to answer.
import icons { Icon }
import locale
import widgets/toasts
import ../../src/reminders

pub view RemindButton(member_ids: List<Text>) {
  action remind() {
    skip if running

    names = await Server.reminders.send(member_ids)
    if names.is_empty() {
      toasts.show("Nothing was sent. They've answered, or were reminded within the last hour.")
    } else {
      toasts.show("A reminder is on its way to {locale.list(names)}.", kind: :success)
    }
  }

  if not member_ids.is_empty() {
    <button on.click={remind()}>
      <Icon name={icons.mail}/>"Remind {member_ids.size.with_noun("member", "members")}"
    </button>
  }
}
