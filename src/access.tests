import calls { Seen }
import server/access_test { Customer }
import server/scenarios { TestClient, anonymous }
import server/two_worlds
import ./account { joined, signed_in }
import ./main { play }
import ./partnerships { boa_vista }
import ./people { invited }
import ./team { brought_in, email_of, own_id }

// This fails if a user can see or change what's another's, or use what's only for staff. It finds
// each export by itself.
test "each route keeps users apart" with scenarios {
  set_time_limit(5m)
  access_test.run(play, set_up_users, [
    :shared("/_calls/account/join"),
    :shared("/_calls/reset/*"),
  ])
}

// The test above lets a `:shared` route send anything. This one plays a scene twice, changing only
// a secret, and fails if any route then sends an outsider something different.
test "only staff can tell what a member's email address is" with scenarios {
  set_time_limit(5m)
  two_worlds.run(play, worlds => {
    (admin, (bo, _)) = (signed_in("admin"), invited("bo"))
    _ = worlds.secretly_either(
      owner: admin,
      outsiders: [bo, anonymous()],
      () => admin.post_call(Server.people.invite("Ann", "ann@example.com", :member)),
      () => admin.post_call(Server.people.invite("Ann", "amy@example.com", :member)),
    )
  })
}

// List what a lower role may use after `except`, so that a route that's added later is refused too.
const only_for_admins = """
  /_calls/people/* except /_calls/people/list /_calls/people/invite /_calls/people/withdraw
  /_calls/people/set_disabled
  """

// This is called for each of two users, on one server. If the test can't make an export work, it
// prints a line to add here, and a release waits for that.
fn set_up_users(name: Str) -> Customer {
  (user, signed_out, admin) = (joined(name), joined("old-{name}"), signed_in("admin"))
  expect signed_out.post("/_calls/sign_out", "").status() == 204
  ((clerk, _), (leaver, leaver_id)) =
    (invited("clerk-{name}", :staff), invited("left-{name}", :staff))
  (id, mill) = set_up_partnership(user, name)

  // The test changes the user's password, which would end the session of a call that they'd
  // prepared.
  spouse = brought_in(user, id, :grower, "spouse-{name}")
  foreman = brought_in(user, id, :grower, "foreman-{name}")
  dismissal = spouse.new_call(Server.team.remove(id, own_id(foreman, id)))
  Customer {
    people: [user, mill],
    staff: [copy admin, copy clerk],
    staff_only: ["/_calls/people/*"],
    refused: [(signed_out, "/_calls/account/my_name"), (clerk, only_for_admins)],
    leavers: [
      (foreman, dismissal),
      (leaver, admin.new_call(Server.people.set_disabled(leaver_id, true))),
    ],
  }
}

// Returns its id, and the mill's person.
fn set_up_partnership(grower: TestClient, name: Str) -> (Text, TestClient) {
  starting = Server.partnerships.start(:grower, Profile { ..boa_vista(), name: "Sítio {name}" })
  id = grower.send(starting)
  mill = brought_in(grower, id, :mill, "mill-{name}")
  helper = brought_in(grower, id, :grower, "helper-{name}")
  grower.send(Server.team.remove(id, own_id(helper, id)))

  // In a second one, an invitation is declined, another is canceled, and a third stays open.
  second_id = grower.send(starting)
  inviting = Server.team.invite(second_id, :mill, email_of("mill-{name}"))
  grower.send(inviting)
  mill.send(Server.team.decline(second_id))
  grower.send(inviting)
  grower.send(Server.team.cancel_invitation(second_id, "mill-{name}@example.com"))
  grower.send(inviting)
  (id, mill)
}
