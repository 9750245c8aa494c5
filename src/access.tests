import calls { Seen }
import server/access_test { Customer }
import server/scenarios { Reply, TestClient, anonymous, move_clock }
import server/two_worlds
import ./answers
import ./cuttings
import ./helpers/farms { Farm, brought_in, own_id, settling, signed_farm }
import ./helpers/requests { as_seen, claiming, confirming_day, correcting, measuring, proposing }
import ./helpers/samples { boa_vista, day, four_job_terms, weeding }
import ./helpers/users { email_of, invited, joined, joined_as, signed_in }
import ./main { play }
import ./partnerships
import ./people
import ./settlements
import ./team
import ./terms { Job, Terms }

// This fails if a user can see or change what's another's, or use what's only for staff. It finds
// each export by itself.
test "each route keeps users apart" with scenarios {
  set_time_limit(5m)
  access_test.run(play, set_up_users, [
    :shared("/_calls/account/join"),
    :shared("/_calls/reset/*"),
  ])
}

// The test above lets a `:shared` route send anything. This one plays a scene twice, changing only
// a secret, and fails if any route then sends an outsider something different.
test "only staff can tell what a member's email address is" with scenarios {
  set_time_limit(5m)
  two_worlds.run(play, worlds => {
    (admin, (bo, _)) = (signed_in("admin"), invited("bo"))
    _ = worlds.secretly_either(
      owner: admin,
      outsiders: [bo, anonymous()],
      () => admin.post_call(Server.people.invite("Ann", "ann@example.com", :member)),
      () => admin.post_call(Server.people.invite("Ann", "amy@example.com", :member)),
    )

    // Bo invites both addresses, and then uses a logbook of his own.
    id = bo.send(Server.partnerships.start(:grower, boa_vista()))
    for name in ["ann", "amy"] { bo.send(Server.team.invite(id, :grower, email_of(name))) }
    mill = brought_in(bo, id, :mill, "Cy")
    _ = bo.send(proposing(id, none, four_job_terms()))
    mill.send(Server.answers.confirm(id, 1))
    bo.send(claiming(id, weeding))
    mill.send(claiming(id, weeding))
    bo.send(Server.answers.dispute(id, 3, "We did that."))
    bo.send(measuring(id, "2027-03-01", 54))
    mill.send(Server.answers.confirm(id, 4))
    bo.send(correcting(id, 4, 45))
    mill.send(measuring(id, "2027-03-01", 60))
    bo.send(confirming_day(id, "2027-03-01", [6]))
    move_clock(24h)
    bo.send(settling(Farm { id, ana: mill, bruno: bo }, "2027-03-01", none))
    for outsider in [bo, anonymous()] { pry(outsider, id) }
  })
}

test "a stranger, an admin, an invitee and someone who was removed learn nothing of a logbook"
    with scenarios {
  set_time_limit(10m)
  two_worlds.run(
    play,
    worlds => {
      Farm { id, bruno, .. } = signed_farm()
      (carla, zeca) = (joined("Carla"), joined("Zeca"))
      bruno.send(Server.team.invite(id, :mill, email_of("carla")))
      davi = brought_in(bruno, id, :mill, "Davi")
      bruno.send(Server.team.remove(id, own_id(davi, id)))
      outsiders = [carla, zeca, davi, signed_in("admin"), anonymous()]
      measurement = measuring(id, "2027-03-01", 812.5, "Upper field")
      _ = worlds.secretly(owner: bruno, outsiders: outsiders, () => bruno.post_call(measurement))

      // A partner would be told that it's already recorded, and how it's divided.
      for outsider in outsiders {
        _ = outsider.post_call(measurement)
        pry(outsider, id)
      }

      _ = invited("eva")  // This shows the test how to set a password.
    },
    except: ["POST /_calls/team/accept"],
  )
}

test "nobody outside a partnership can tell which of two namesakes' addresses is in it"
    with scenarios {
  set_time_limit(10m)
  two_worlds.run(
    play,
    worlds => {
      Farm { id, ana, bruno } = signed_farm()
      (invitee, stranger) = (joined("Eva"), joined("Zeca"))
      removed = brought_in(bruno, id, :mill, "Davi")
      bruno.send(Server.team.remove(id, own_id(removed, id)))
      outsiders = [invitee, stranger, removed, signed_in("admin"), anonymous()]
      (carla, carol) = (joined_as("carla", "Carla"), joined_as("carol", "Carla"))
      _ = worlds.secretly_either(
        owner: ana,
        outsiders: outsiders,
        () => join_sign_and_invite(bruno, id, carla, "carla"),
        () => join_sign_and_invite(bruno, id, carol, "carol"),
      )

      for outsider in outsiders { pry(outsider, id) }

      _ = invited("flor")  // This shows the test how to set a password.
    },
    except: ["POST /_calls/team/accept"],
  )
}

// The search doesn't find arguments for these by itself.
fn pry(outsider: TestClient, id: Str) {
  first_day = day("2027-03-01")
  _ = outsider.post_call(confirming_day(id, "2027-03-01", [2]))
  _ = outsider.post_call(Server.cuttings.standing_on(id, first_day))
  _ = outsider.post_call(Server.settlements.lines_due(id, first_day))
  _ = outsider.post_call(Server.settlements.record(id, as_seen([]), first_day, none, ""))
}

fn join_sign_and_invite(host: TestClient, id: Str, guest: TestClient, mailbox: Str) -> Reply {
  host.send(Server.team.invite(id, :mill, email_of(mailbox)))
  guest.send(Server.team.accept(id, Seen.of(Side.mill)))
  guest.send(measuring(id, "2027-03-01", 54))
  guest.post_call(Server.team.invite(id, :mill, email_of("eva")))
}

// List what a lower role may use after `except`, so that a route that's added later is refused too.
const only_for_admins = """
  /_calls/people/* except /_calls/people/list /_calls/people/invite /_calls/people/withdraw
  /_calls/people/set_disabled
  """

// This is called for each of two users, on one server. If the test can't make an export work, it
// prints a line to add here, and a release waits for that.
fn set_up_users(name: Str) -> Customer {
  (user, signed_out, admin) = (joined(name), joined("old-{name}"), signed_in("admin"))
  expect signed_out.post("/_calls/sign_out", "").status() == 204
  ((clerk, _), (leaver, leaver_id)) =
    (invited("clerk-{name}", :staff), invited("left-{name}", :staff))
  id = user.send(Server.partnerships.start(:grower, Profile {
    ..boa_vista(),
    name: "Sítio {name}",
  }))

  // The test changes the user's password, which would end the session of a call that they'd
  // prepared.
  spouse = brought_in(user, id, :grower, "spouse-{name}")
  foreman = brought_in(user, id, :grower, "foreman-{name}")
  dismissal = spouse.new_call(Server.team.remove(id, own_id(foreman, id)))

  // An invitation works once, so the foreman is only made to try those that come after this.
  mill = brought_in(user, id, :mill, "mill-{name}")
  helper = brought_in(user, id, :grower, "helper-{name}")
  user.send(Server.team.remove(id, own_id(helper, id)))
  set_up_logbook(user, mill, id, name)
  set_up_invitations(user, mill, name)
  Customer {
    people: [user, mill],
    staff: [copy admin, copy clerk],
    staff_only: ["/_calls/people/*"],
    refused: [(signed_out, "/_calls/account/my_name"), (clerk, only_for_admins)],
    leavers: [
      (foreman, dismissal),
      (leaver, admin.new_call(Server.people.set_disabled(leaver_id, true))),
    ],
  }
}

fn set_up_logbook(grower: TestClient, mill: TestClient, id: Str, name: Str) {
  job = Job { ..weeding, title: "Weeding {name}" }
  land_points = 1_000 + name.size  // So that the two customers' standings differ.
  _ = grower.send(proposing(id, none, Terms { ..four_job_terms(), land_points, jobs: [job] }))
  mill.send(Server.answers.confirm(id, 1))
  grower.send(claiming(id, job))
  mill.send(Server.answers.confirm(id, 2))
  for load in 1..=3 {
    mill.send(measuring(id, "2027-03-01", 50, "Load {load} of {name}"))
  }

  grower.send(Server.answers.dispute(id, 3, "Not by {name}"))
  mill.send(Server.answers.withdraw(id, 4))
  mill.send(measuring(id, "2027-03-01", 60, "Load 4 of {name}"))
  grower.send(Server.answers.confirm(id, 6))
  mill.send(correcting(id, 6, 66, "Mistyped by {name}"))
  grower.send(Server.answers.confirm(id, 7))
  move_clock(24h)
  mill.send(settling(Farm { id, ana: grower, bruno: mill }, "2027-03-01", 120.5, "Paid to {name}"))
  _ = grower.send(Server.settlements.statement(id, 8))
  move_clock(-24h)  // So that both customers have the same dates.
  mill.send(measuring(id, "2027-03-01", 70, "Load 5 of {name}"))
  grower.send(confirming_day(id, "2027-03-01", [9]))
}

// The mill invites the grower to more partnerships. One invitation stays open.
fn set_up_invitations(grower: TestClient, mill: TestClient, name: Str) {
  starting = Server.partnerships.start(:mill, Profile { ..boa_vista(), name: "Fazenda {name}" })
  mill.send(Server.team.invite(mill.send(starting), :grower, email_of(name)))

  id = mill.send(starting)
  inviting = Server.team.invite(id, :grower, email_of(name))
  mill.send(inviting)
  grower.send(Server.team.decline(id))
  mill.send(inviting)
  mill.send(Server.team.cancel_invitation(id, "{name}@example.com"))
  mill.send(inviting)
  grower.send(Server.team.accept(id, Seen.of(Side.grower)))
}
