import calls { Edit, Seen }
import server/scenarios { Reply, TestClient, move_clock }
import ../share/standing { CubicMeters }
import ./account
import ./answers
import ./entry { Volume }
import ./helpers/farms { Farm, agree, entry_count, settling, signed_farm }
import ./helpers/requests { claiming, correcting, measuring, proposing }
import ./helpers/samples { boa_vista, day, four_job_terms, weeding }
import ./helpers/users { joined, joined_as }
import ./jobs
import ./main { play }
import ./partnership { Profile }
import ./partnerships
import ./terms { Job, Terms }

with scenarios

// Each character takes four bytes.
fn long_text(characters: Size) -> Text { "🌲".repeat(characters) }

// The titles take 64,000 bytes.
fn largest_terms() -> Terms {
  jobs = List.filled_by(200, id => Job { id, title: long_text(80), year: 2000 + id, points: 1 })
  Terms { ..four_job_terms(), jobs }
}

// Returns how many of them were saved before one was refused.
fn propose_largest_terms(person: TestClient, times: Size) -> Int {
  id = person.send(Server.partnerships.start(:mill, boa_vista()))
  for saved in 0..times {
    began_from = if saved > 0 { some(largest_terms()) } else { none }
    if person.post_call(proposing(id, began_from, largest_terms())).status() != 200 { return saved }
  }

  times
}

test "someone who has just joined can't save proposals without end" {
  set_time_limit(120s)
  play(() => {
    zeca = joined("Zeca")
    expect propose_largest_terms(zeca, 40) == 40
    expect propose_largest_terms(zeca, 40) < 40
    id = zeca.send(Server.partnerships.start(:mill, boa_vista()))
    expect zeca.send(proposing(id, none, largest_terms())) fails e
      and e.message == "You've saved a lot today. Try again tomorrow."
  })
}

// Each way of saving text, with how many bytes of it one call can save.
table Way     | bytes: Int {
  partnership | 1_280
  details     | 948
  job         | 2_000
  cutting     | 2_000
  dispute     | 2_000
  correction  | 2_000
  settlement  | 2_000
}

// Bruno saves as much as one call can. `round` makes it differ from the calls before.
fn save_most(farm: Farm, way: Way, round: Int) -> Reply {
  Farm { id, ana, bruno } = farm
  (name, note, next) = (long_text(80), long_text(500), entry_count(farm) + 1)
  volume = Volume.of(CubicMeters.units(round + 1)) else panic("that's a volume")
  match way {
    :partnership => {
      profile = Profile { name, place: name, hectares: 1, grower: name, mill: name }
      bruno.post_call(Server.partnerships.start(:mill, profile))
    }
    :details => {
      saved = bruno.send(Server.partnerships.one(id)).profile
      profile = Profile {
        ..saved,
        name: "{long_text(76)}{round.zero_pad(4)}",
        place: name,
        mill: name,
      }

      bruno.post_call(Server.partnerships.describe(id, Edit.of(saved, profile)))
    }
    :job => withdrawn(
      farm,
      next,
      bruno.post_call(Server.jobs.record(id, Seen.of(weeding), day("2027-03-01"), note)),
    )
    :cutting => bruno.post_call(measuring(id, "2027-03-01", volume, note))
    :dispute => {
      ana.send(measuring(id, "2027-03-01", volume))
      bruno.post_call(Server.answers.dispute(id, next, note))
    }
    :correction => withdrawn(farm, next, bruno.post_call(correcting(id, 3, 1, note)))
    :settlement => withdrawn(farm, next, bruno.post_call(settling(farm, "2027-03-01", none, note)))
  }
}

// So that he can record it again.
fn withdrawn(farm: Farm, number: Int, take reply: Reply) -> Reply {
  if reply.status() == 200 { farm.bruno.send(Server.answers.withdraw(farm.id, number)) }
  reply
}

test "nobody saves over 4 MB in a day by any means, and being stopped costs them nothing else" {
  set_time_limit(120s)
  play(() => {
    (farm, way) = (
      signed_farm(),
      each(
        Way.partnership, Way.details, Way.job, Way.cutting, Way.dispute, Way.correction,
        Way.settlement,
      ),
    )
    Farm { id, ana, bruno } = farm
    bruno.send(measuring(id, "2027-03-01", 999))
    agree(farm, measuring(id, "2027-03-01", 998))
    move_clock(24h)
    var saved = 64_000 * propose_largest_terms(bruno, 60), round = 0
    while save_most(farm, way, round).status() == 200 {
      saved += way.bytes
      round += 1
      expect saved <= 4_000_000
    }

    expect saved > 3_000_000

    // Others can still write, he can still confirm and withdraw, and tomorrow he starts afresh.
    ana.send(claiming(id, weeding))
    bruno.send(Server.answers.confirm(id, entry_count(farm)))
    bruno.send(Server.answers.withdraw(id, 2))
    move_clock(24h)
    expect propose_largest_terms(bruno, 2) == 2
  })
}

// Nobody can invite more than 50 people in a day.
test "a mill's clerk can propose 200 jobs to each of 50 growers, three times, in one day" {
  set_time_limit(120s)
  play(() => {
    bruno = joined("Bruno")
    title = "Manutenção de aceiros e combate a formigas, talhão"
    jobs = List.filled_by(200, id => Job { id, title: "{title} {id}", year: 2027, points: 1 })
    terms = Terms { ..four_job_terms(), jobs }
    for _ in 0..50 {
      id = bruno.send(Server.partnerships.start(:mill, boa_vista()))
      for began_from in [none, some(terms), some(terms)] {
        _ = bruno.send(proposing(id, began_from, terms))
      }
    }
  })
}

test "counting what a stranger adds tells him nothing of a partnership that he's named after" {
  play(() => {
    Farm { id, .. } = signed_farm()
    zeca = joined_as("zeca", id)
    _ = zeca.send(Server.partnerships.start(:mill, Profile { ..boa_vista(), grower: "Eva" }))
    expect zeca.send(Server.account.my_name()) == id
  })
}
