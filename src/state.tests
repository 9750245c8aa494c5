// These tests break each rule on purpose. The mutations never do, so nothing else would notice if
// a rule were weakened or removed.
import ./partnership { Name, Profile }
import ./partnerships { boa_vista }

// Ana is the grower in the partnership "p", and Bruno and Carla are from the mill.
fn sample_state() -> State {
  var sample = State {}
  sample.partnerships.insert("p", partnership_named("Boa Vista"))
  sample.seats.insert(("p", "ana"), seat_on(:grower))
  for id in ["bruno", "carla"] { sample.seats.insert(("p", id), seat_on(:mill)) }
  sample
}

fn seat_on(side: Side) -> Seat { Seat { side, joined_at: Moment.epoch() } }

fn partnership_named(name: Name) -> Private<Partnership> {
  Private("p", Partnership { profile: Profile { ..boa_vista(), name }, started_at: Moment.epoch() })
}

// Returns the name of the rule that this edit breaks, or "" if it's allowed.
fn broken_by(user_id: Str, role: Int = 0, make_edit: fn(edit State)) -> Text {
  before = sample_state()
  var after = copy before, tx = saved_state.fake_tx(user_id, Moment.epoch(), role)
  make_edit(edit after)
  saved_state.run_rules(before, after, edit tx)
  if tx.broken_rule is some(rule) { "{rule.text()}" } else { "" }
}

test "only staff can set someone else's name" {
  expect broken_by("ana", db => db.names.put("ana", "Ana")) == ""
  expect broken_by("bruno", Role.staff.rank(), db => db.names.put("ana", "Ana")) == ""
  expect broken_by("bruno", db => db.names.put("ana", "Ana"))
    == "only staff can set someone else's name"
}

test "nobody changes sides, or loses the seat that remembers theirs" {
  rule = "nobody changes sides"
  expect broken_by("bruno", db => db.seats.put(("p", "bruno"), seat_on(:grower))) == rule
  expect broken_by("bruno", db => db.seats.remove(("p", "carla"))) == rule
}

test "only its own people change a partnership" {
  renamed = partnership_named("Mine now")
  expect broken_by("ana", db => db.partnerships.put("p", renamed)) == ""
  expect broken_by("zeca", db => db.partnerships.put("p", renamed))
    == "only its own people change a partnership"
}

test "each side invites its own people" {
  rule = "each side invites its own people"
  key = ("p", "zeca@example.com")
  expect broken_by("ana", db => db.invitations.put(key, Invitation {
    side: :grower,
    invited_by: "ana",
  })) == ""

  to_the_mill = Invitation { side: :mill, invited_by: each("ana", "bruno") }
  expect broken_by("ana", db => db.invitations.put(key, to_the_mill)) == rule
}

test "people join by invitation, and only their side removes them" {
  rule = "people join by invitation, and only their side removes them"
  expect broken_by(each("zeca", "bruno"), db => db.seats.put(("p", "zeca"), seat_on(:mill))) == rule

  removed = Seat { ..seat_on(:mill), is_active: false }
  expect broken_by("bruno", db => db.seats.put(("p", "carla"), removed)) == ""
  expect broken_by("ana", db => db.seats.put(("p", "carla"), removed)) == rule
}
