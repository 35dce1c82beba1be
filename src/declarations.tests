import tasks
import server/scenarios { TestClient, wait }
import ./bylaws { Bylaws }
import ./main { play }
import ./questions { Status }
import ./helpers/accounts { invited, secretary, signed_in }
import ./helpers/agendas { agenda_of }
import ./helpers/answers { has_no_tie, has_tie, question_about }
import ./helpers/boards { meeting_with_each_verdict, Sample }
import ./helpers/lists { archive, listed, rename, set_bylaws }

with scenarios

fn statuses(member: TestClient) -> List<Status> {
  member.send(Server.declarations.mine()).questions.map(it => it.status)
}

test "an organization that's added or renamed after someone answered is unanswered for them" {
  play(() => {
    (ann, _, _) = (invited("Ann"), listed("Bank"), listed("Cafe"))
    has_no_tie(ann, ["Bank", "Cafe"])
    _ = listed("Dairy")
    rename("Cafe", "Caterer")
    expect statuses(ann) == [:answered, :renamed, :never_answered]
  })
}

test "a form that was open while an organization was added doesn't answer for it" {
  play(() => {
    (ann, _) = (invited("Ann"), listed("Bank"))
    shown = ann.send(Server.declarations.mine()).questions
    _ = listed("Cafe")
    ann.send(Server.declarations.declare_no_tie(Seen.of(shown)))
    expect statuses(ann) == [:answered, :never_answered]
  })
}

test "a form that's out of date can't undo a newer tie, or answer about a new name" {
  play(() => {
    (ann, _, _) = (invited("Ann"), listed("Bank"), listed("Cafe"))
    shown = ann.send(Server.declarations.mine()).questions
    if each(true, false) { has_tie(ann, "Cafe") } else { rename("Cafe", "Casino") }
    expect ann.send(Server.declarations.declare_no_tie(Seen.of(shown))) fails e
      and e.code == "changed_elsewhere"
    expect question_about(ann, "Bank").status is :never_answered
  })
}

test "an archived organization leaves the form, and can't be answered about" {
  play(() => {
    (ann, _) = (invited("Ann"), listed("Bank"))
    shown = ann.send(Server.declarations.mine()).questions
    archive("Bank")
    expect statuses(ann).is_empty()
    expect ann.send(Server.declarations.declare_no_tie(Seen.of(shown))) fails e
      and e.message == "Bank has been taken off the form."
  })
}

test "sending someone else's form never answers for them" {
  play(() => {
    (ann, bo, _) = (invited("Ann"), invited("Bo", :secretary_and_member), listed("Bank"))
    anns_form =
      Server.declarations.declare_no_tie(Seen.of(ann.send(Server.declarations.mine()).questions))
    expect secretary().send(anns_form) fails e
      and e.message == "Only members of the board make a declaration."
    bo.send(anns_form)
    expect statuses(ann) == [:never_answered] and statuses(bo) == [:answered]
  })
}

test "everyone is asked again when the next year's form opens" {
  play(() => {
    set_bylaws(Bylaws { quorum: 3, first_month: 5 })
    (ann, _) = (invited("Ann"), listed("Bank"))
    has_no_tie(ann, ["Bank"])

    wait(24h * 30)  // A scene starts on March 1, so this is March 31.
    expect statuses(signed_in("Ann")) == [:answered]
    wait(24h)
    expect statuses(signed_in("Ann")) == [:from_earlier_year]
    expect signed_in("Ann").send(Server.declarations.mine()).year == "2027–28"
  })
}

test "answers about one organization stop at ten a day, but a new tie is never turned away" {
  play(() => {
    (ann, bo, _, _) = (invited("Ann"), invited("Bo"), listed("Bank"), listed("Cafe"))
    refusal = "You've answered about Bank too often today. Try again tomorrow."
    for _ in 0..10 { has_no_tie(ann, ["Bank"]) }
    expect has_no_tie(ann, ["Bank"]) fails e and e.message == refusal
    has_no_tie(ann, ["Cafe"])
    has_no_tie(bo, ["Bank"])

    has_tie(ann, "Bank")
    expect has_tie(ann, "Bank", "My son") fails e and e.message == refusal
    expect has_no_tie(ann, ["Bank"]) fails e and e.message == refusal
    wait(15h)  // A scene starts at 09:00.
    has_no_tie(ann, ["Bank"])
  })
}

// ## Races and crashes

test "of two answers to one question that are sent at once, just one is taken" {
  play(() => {
    (ann, _) = (invited("Ann"), listed("Bank"))
    question = question_about(ann, "Bank")
    sent = [
      Server.declarations.declare_tie(Seen.of(question), ShownTie { kind: :job }),
      Server.declarations.declare_no_tie(Seen.of(List.filled(1, question))),
    ]

    replies = simulate(only: [], () => tasks.map_index(2, i => ann.post_call(sent[i])))
    expect replies.count(reply => reply.status() == 200) == 1
    expect (question_about(ann, "Bank").latest?.tie is not none) == (replies[0].status() == 200)
  })
}

test "members who answer at the same time are all counted" {
  play(() => {
    Sample { id, cy, di, .. } = meeting_with_each_verdict()
    (members, seen) = ([cy, di], Seen.of(List.filled(1, question_about(cy, "Cafe"))))
    _ = tasks.map_index(2, i => members[i].post_call(Server.declarations.declare_no_tie(seen)))
    expect agenda_of(id).items[1].ruling.who(:may_stay).size == 4
  })
}

test "a tie is saved once, even if the server crashes or its disk fails" {
  set_time_limit(5m)
  play(() => {
    (ann, _) = (invited("Ann"), listed("Bank"))
    call =
      Server.declarations.declare_tie(Seen.of(question_about(ann, "Bank")), ShownTie { kind: :job })
    same_call = ann.with_header("idempotency-key", "first-tie")
    _ = simulate(() => same_call.post_call(call))
    same_call.send(call)
    expect ann.send(Server.declarations.mine()).history.map(it => it.tie?.kind) == [some(:job)]
  })
}
