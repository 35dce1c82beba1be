import server/access_test { Customer }
import server/scenarios { anonymous }
import server/two_worlds
import ./account { secretary }
import ./main { play }
import ./people { Appointment, invited, leaving }

// This fails if a user can see or change what's another's, or use what's only for a secretary. It
// finds each export by itself.
test "each route keeps users apart" with scenarios {
  set_time_limit(5m)
  access_test.run(play, set_up_users, [:shared("/_calls/reset/*")])
}

// The test above lets a `:shared` route send anything. These play a scene twice, changing only a
// secret, and fail if any route then sends an outsider something different.
test "only a secretary can tell what a member's email address is" with scenarios {
  set_time_limit(5m)
  two_worlds.run(play, worlds => {
    (office, bo, ann) = (secretary(), invited("Bo"), Appointment { name: "Ann", position: :member })
    _ = worlds.secretly_either(
      owner: office,
      outsiders: [bo, anonymous()],
      () => office.post_call(Server.people.invite("ann@example.com", ann)),
      () => office.post_call(Server.people.invite("amy@example.com", ann)),
    )
  })
}

// This is called for each of two members, on one server.
fn set_up_users(name: Str) -> Customer {
  (member, signed_out, office) = (invited(name), invited("old-{name}"), secretary())
  expect signed_out.post("/_calls/sign_out", "").status() == 204
  leaver = invited("left-{name}", :secretary_and_member)
  Customer {
    people: [member],
    staff: [copy office],
    staff_only: ["/_calls/bylaws/*", "/_calls/people/*", "/_calls/organizations/*"],
    refused: [(signed_out, "/_calls/account/me")],
    leavers: [(leaver, office.new_call(leaving("left-{name}")))],
  }
}
