// Scenes run the real main on a simulated network, disk and clock.
import calls { Seen }
import tasks
import test_tabs { css, role }
import server/scenarios { anonymous, becomes_true }
import ./agenda
import ./declarations
import ./meetings
import ./questions { ShownTie }
import ./helpers/accounts { invited, secretary }
import ./helpers/agendas { agenda_of, verdicts }
import ./helpers/answers { has_tie, question_about }
import ./helpers/boards { meeting_with_each_verdict, Sample }
import ./helpers/lists { listed }

// Starts the server and runs a scene. Put any settings that the server needs here, as in "LIMIT=5".
pub fn play(scene: fn()) {
  settings: [Str] = [
    "ADMIN_EMAIL=secretary@example.com",
    "ADMIN_PASSWORD=a-password",
    "SMTP={scenarios.mail_relay_address("smtp")}",
    "MAIL_FROM=app@example.com",
    "SITE_URL=https://app.example",
  ]

  scenarios.run(main, settings: settings, scene)
}

// ## What happens between people

test "a stranger is shown nothing" with scenarios {
  play(() => {
    id = meeting_with_each_verdict().id
    expect anonymous().send(Server.agenda.get(id)) fails e and e.kind is :signed_out
    expect anonymous().send(Server.meetings.list()) fails e and e.kind is :signed_out
  })
}

test "of two answers to one question that are sent at once, just one is taken" with scenarios {
  play(() => {
    (ann, _) = (invited("Ann"), listed("Bank"))
    question = question_about(ann, "Bank")
    sent = [
      Server.declarations.declare_tie(Seen.of(question), ShownTie { kind: :job }),
      Server.declarations.declare_no_tie(Seen.of(List.filled(1, question))),
    ]

    replies = simulate(only: [], () => tasks.map_index(2, i => ann.post_call(sent[i])))
    expect replies.count(reply => reply.status() == 200) == 1
    expect (question_about(ann, "Bank").latest?.tie is not none) == (replies[0].status() == 200)
  })
}

test "members who answer at the same time are all counted" with scenarios {
  play(() => {
    Sample { id, cy, di, .. } = meeting_with_each_verdict()
    (members, seen) = ([cy, di], Seen.of(List.filled(1, question_about(cy, "Cafe"))))
    _ = tasks.map_index(2, i => members[i].post_call(Server.declarations.declare_no_tie(seen)))
    expect agenda_of(id).items[1].ruling.who(:may_stay).size == 4
  })
}

test "a tie is saved once, even if the server crashes or its disk fails" with scenarios {
  set_time_limit(5m)
  play(() => {
    (ann, _) = (invited("Ann"), listed("Bank"))
    call =
      Server.declarations.declare_tie(Seen.of(question_about(ann, "Bank")), ShownTie { kind: :job })
    same_call = ann.with_header("idempotency-key", "first-tie")
    _ = simulate(() => same_call.post_call(call))
    same_call.send(call)
    expect ann.send(Server.declarations.mine()).history.map(it => it.tie?.kind) == [some(:job)]
  })
}

test "a tie that's declared while the secretary is confirming stops the record"
    with scenarios, test_tabs {
  play(() => {
    Sample { id, ann, .. } = meeting_with_each_verdict()
    tab = secretary().open_tab("/meetings/{id}")
    tab.click("Record for the minutes")
    has_tie(ann, "Bank")
    expect becomes_true(15s, () => tab.screen().contains("0 of 3 items cleared"))
    tab.click("Record it")
    expect tab.screen().contains("has changed since") and agenda_of(id).recorded is none
  })
}

test "retitling an item doesn't drop an organization that another secretary has just added"
    with scenarios, test_tabs {
  play(() => {
    id = meeting_with_each_verdict().id
    (first, second) = (
      secretary().open_tab("/meetings/{id}"),
      invited("Sam", :secretary).open_tab("/meetings/{id}"),
    )
    for tab in [first, second] {
      tab.click("Actions for Loan")
      tab.click("Edit")
    }

    second.type("What's to be decided", "Mortgage")
    first.type("Organizations involved", "Dairy")
    first.click(role(:option, "Dairy"))
    first.click("Save")
    second.click("Save")
    expect agenda_of(id).items[0].topic.title == "Loan"

    second.click("Save")
    expect second.texts(css(".item h2"))[0] == "1. Mortgage"
    expect agenda_of(id).items[0].organizations == ["Bank", "Dairy"] and verdicts(id)[0] is :too_few
  })
}
