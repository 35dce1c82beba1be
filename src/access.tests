import calls { Seen }
import server/access_test { Customer }
import server/scenarios { anonymous }
import server/two_worlds
import ./agenda
import ./declarations
import ./interests
import ./main { play }
import ./meetings
import ./questions { ShownTie }
import ./helpers/accounts { invited, inviting, leaving, secretary }
import ./helpers/agendas { agenda_of, put_on_agenda, scheduled }
import ./helpers/answers { declares, has_no_tie, has_tie, question_about, seen_by, withdraws }
import ./helpers/boards { meeting_with_each_verdict }
import ./helpers/lists { listed }

test "a stranger is shown nothing" with scenarios {
  play(() => {
    id = meeting_with_each_verdict().id
    expect anonymous().send(Server.agenda.get(id)) fails e and e.kind is :signed_out
    expect anonymous().send(Server.meetings.list()) fails e and e.kind is :signed_out
  })
}

// This fails if a user can see or change what's another's, or use what's only for a secretary. It
// finds each export by itself.
test "each route keeps users apart" with scenarios {
  set_time_limit(5m)
  access_test.run(play_with_lists, set_up_users, [
    :shared("/_calls/reset/*"),
    :shared("/_calls/meetings/list /_calls/agenda/get"),
    :shared_input("/_calls/attendance/set_coming", "meeting_id"),
  ])
}

// The test above lets a `:shared` route send anything. These play a scene twice, changing only a
// secret, and fail if any route then sends an outsider something different.
test "only a secretary can tell what a member's email address is" with scenarios {
  set_time_limit(5m)
  two_worlds.run(play, worlds => {
    (office, bo) = (secretary(), invited("Bo"))
    _ = worlds.secretly_either(
      owner: office,
      outsiders: [bo, anonymous()],
      () => office.post_call(inviting("Ann", "ann@example.com")),
      () => office.post_call(inviting("Ann", "amy@example.com")),
    )
  })
}

test "no other member can tell what a tie is" with scenarios {
  set_time_limit(5m)
  two_worlds.run(play, worlds => {
    (ann, bo, _) = (invited("Ann"), invited("Bo"), listed("Bank"))
    put_on_agenda(scheduled("AGM", "2027-03-01"), "Loan", ["Bank"])
    seen = Seen.of(question_about(ann, "Bank"))
    _ = worlds.secretly_either(
      owner: ann,
      outsiders: [bo, anonymous()],
      () => ann.post_call(Server.declarations.declare_tie(seen, ShownTie {
        kind: :job,
        details: "Teller",
      })),
      () => ann.post_call(Server.declarations.declare_tie(seen, ShownTie {
        kind: :money,
        details: "A mortgage",
      })),
    )
  })
}

test "no other member can tell the reason for a personal interest" with scenarios {
  set_time_limit(5m)
  two_worlds.run(play, worlds => {
    (ann, bo, id) = (invited("Ann"), invited("Bo"), scheduled("AGM", "2027-03-01"))
    put_on_agenda(id, "Lunch", [])
    seen = seen_by(ann, id, "Lunch")
    _ = worlds.secretly_either(
      owner: ann,
      outsiders: [bo, anonymous()],
      () => ann.post_call(Server.interests.declare(seen, "My niece is the cook")),
      () => ann.post_call(Server.interests.declare(seen, "I own the van")),
    )
  })
}

test "no other member can tell that there's a tie to an organization that's on no agenda"
    with scenarios {
  set_time_limit(5m)
  two_worlds.run(play_with_lists, worlds => {
    (ann, bo) = (invited("Ann"), invited("Bo"))
    put_on_agenda(scheduled("AGM", "2027-03-01"), "Lunch", ["Cafe"])
    question = question_about(ann, "Bank")
    _ = worlds.secretly_either(
      owner: ann,
      outsiders: [bo, anonymous()],
      () => ann.post_call(Server.declarations.declare_tie(Seen.of(question), ShownTie {
        kind: :job,
      })),
      () => ann.post_call(Server.declarations.declare_no_tie(Seen.of(List.filled(1, question)))),
    )
  })
}

fn play_with_lists(scene: fn()) {
  play(() => {
    _ = (listed("Bank"), listed("Cafe"))
    scene()
  })
}

// What members may use is listed after `except`, so a route that's added later has to refuse them.
const only_for_secretaries = """
  /_calls/* except /_calls/account/* /_calls/reset/* /_calls/session /_calls/sign_out
  /_calls/declarations/* /_calls/interests/* /_calls/attendance/set_coming /_calls/meetings/list
  /_calls/agenda/get
  """

// This is called for each of two members, on one server.
fn set_up_users(name: Str) -> Customer {
  (member, signed_out, office) = (invited(name), invited("old-{name}"), secretary())
  expect signed_out.post("/_calls/sign_out", "").status() == 204
  leaver = invited("left-{name}", :secretary_and_member)
  has_tie(member, "Bank", "The sister of {name} works there.")
  has_no_tie(member, ["Cafe"])
  friend = ShownTie { kind: :other, details: "A friend of {name} runs it." }
  member.send(Server.declarations.declare_tie(Seen.of(question_about(member, "Cafe")), friend))
  meeting_id = scheduled("Meeting for {name}", "2027-03-01")
  put_on_agenda(meeting_id, "Loan", ["Bank"])
  put_on_agenda(meeting_id, "Lunch", ["Cafe"])
  declares(member, meeting_id, "Loan", "The son of {name} would guarantee it.")
  withdraws(member, meeting_id, "Loan")
  declares(member, meeting_id, "Lunch", "The niece of {name} is the cook.")
  items = agenda_of(meeting_id).items
  office.send(Server.agenda.reorder(meeting_id, items[1].id, items[0].id))
  Customer {
    people: [member],
    staff: [copy office],
    staff_only: [only_for_secretaries, "/register.csv", "/personal-interests.csv"],
    refused: [(signed_out, "/_calls/account/me")],
    leavers: [(leaver, office.new_call(leaving("left-{name}")))],
  }
}
