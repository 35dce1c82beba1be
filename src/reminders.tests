import tasks
import test_tabs
import server/scenarios { anonymous, Checkpoint, checkpoint, last_as_reply, wait }
import ./main { play }
import ./people { Appointment }
import ./reset
import ./helpers/accounts { account_of, bring_back, invite_ed, leaving, reappoint, secretary }
import ./helpers/agendas { name_on, put_on_agenda }
import ./helpers/answers { reminder_to }
import ./helpers/boards { meeting_with_all_cleared, meeting_with_each_verdict }
import ./helpers/lists { listed }

with scenarios

// How many mails Ann, Bo, Cy and Di have each had.
fn mail_counts(since: Checkpoint) -> List<Int> {
  wait(1m)
  ["ann", "bo", "cy", "di"].map(name => Int(since.outgoing_calls("MAIL {name}@example.com").size))
}

test "a reminder goes to whoever is still to be asked, at most once an hour" with test_tabs {
  play(() => {
    id = meeting_with_each_verdict().id
    address: Text = if each(true, false) { "/meetings/{id}" } else { "/register" }
    (tab, since) = (secretary().open_tab(address), checkpoint())
    tab.click("Remind 2 members")
    expect tab.is_visible("A reminder is on its way to Cy and Di.")
    tab.click("Remind 2 members")
    expect tab.screen().contains("Nothing was sent.")
    expect mail_counts(since) == [0, 0, 1, 1]

    lines =
      last_as_reply(since.outgoing_calls("MAIL di@example.com")).body.lines().map(it => Text(it))
    expect lines.filter(line => line.starts_with("- ")) == ["- Cafe", "- Dairy"]
    expect lines.has("https://app.example/declaration")

    wait(1h)
    tab.click("Remind 2 members")
    expect mail_counts(since) == [0, 0, 2, 2]
  })
}

test "an agenda's button passes over someone who must leave, and the register's reaches them"
    with test_tabs {
  play(() => {
    (id, _) = (meeting_with_all_cleared().id, listed("Dairy"))
    put_on_agenda(id, "Milk", ["Dairy"])
    name_on(id, "Milk", ["Ann"])
    tab = secretary().open_tab("/meetings/{id}")
    tab.click("Remind 3 members")
    expect tab.is_visible("A reminder is on its way to Bo, Cy, and Di.")
    tab.click("Register")
    tab.click("Remind 4 members")
    expect tab.is_visible("A reminder is on its way to Ann.")
  })
}

test "reminding everyone twice at once mails only those on the board who owe answers, once" {
  play(() => {
    (_, office) = (meeting_with_each_verdict(), secretary())
    office.send(leaving("Cy"))
    (ids, since) = (["Ann", "Bo", "Cy", "Di"].map(name => account_of(name).id), checkpoint())
    _ = tasks.map_index(2, _ => office.post_call(Server.reminders.send(ids)))
    expect mail_counts(since) == [0, 0, 0, 1]
  })
}

test "a reminder names no organization until its member has accepted their invitation" {
  play(() => {
    (_, _, code) = (listed("Bank"), listed("Cafe"), invite_ed(:member))
    first = reminder_to("Ed")
    expect not first.contains("Bank") and not first.contains("Cafe")
    expect first.contains("accept your invitation")
    expect first.contains("ask a secretary for a new link")

    anonymous().send(Server.reset.set_password(code, "a-password"))
    wait(2h)
    second = reminder_to("Ed")
    expect second.lines().filter(line => line.starts_with("- ")) == ["- Bank", "- Cafe"]
  })
}

type Step =
  | remind
  | send_new_link
  | forget_password
  | promote
  | leave_and_return
  | list_another
  | let_link_expire

type Steps = List<Step> where it.size <= 5

test "whatever is done before someone accepts, no mail to them names an organization" (
  steps: Steps,
) {
  set_time_limit(5m)
  play(() => {
    (since, _, _) = (checkpoint(), listed("Bank"), invite_ed(:member))
    id = account_of("Ed").id
    for i, step in steps {
      match step {
        :remind => _ = secretary().send(Server.reminders.send([id]))
        :send_new_link => secretary().send(Server.people.send_new_link(id))
        :forget_password => _ = anonymous().post_call(Server.reset.send_link("ed@example.com"))
        :promote => reappoint("Ed", Appointment { name: "Ed", position: :secretary_and_member })
        :leave_and_return => {
          secretary().send(leaving("Ed"))
          bring_back("Ed")
        }
        :list_another => _ = listed("Bank {i}")
        :let_link_expire => wait(24h * 8)
      }

      wait(1m)
    }

    for sent in since.outgoing_calls("MAIL ed@example.com") { expect not sent.contains("Bank") }
  })
}
