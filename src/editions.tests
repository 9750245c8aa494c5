// Correcting the details never changes whom or what a confirmed statement names.
import calls { Edit }
import test_tabs { BrowserTab, css }
import server/scenarios { kill, move_clock, start, wait }
import ./answers
import ./helpers/farms { Farm, agree, award, entry_count, settling, signed_farm, weeded_farm }
import ./helpers/requests { confirming_day, correcting, measuring }
import ./helpers/samples { boa_vista, planting, three_job_terms }
import ./main { play }
import ./partnership { Profile }
import ./partnerships

with scenarios, test_tabs

const changed_line = "The partnership's details have changed since this was confirmed."

fn outra_fazenda() -> Profile {
  Profile { ..boa_vista(), name: "Outra Fazenda", place: "Capelinha, MG", mill: "Outra Ltda" }
}

// It's March 4. Entry 3 is a confirmed cutting of 54 m³, and entry 4 has settled it.
fn settled_farm() -> Farm {
  farm = signed_farm(three_job_terms())
  award(farm, :mill, planting)
  move_clock(72h)
  agree(farm, measuring(farm.id, "2027-03-02", 54))
  agree(farm, settling(farm, "2027-03-02", 120.50))
  farm
}

fn names_in(profile: Profile) -> List<Text> {
  [profile.name, profile.place, profile.grower, profile.mill]
}

// Each of these that's on the screen, in the order of `names_in`.
fn names_on(tab: BrowserTab, path: Str, profiles: [Profile]) -> List<Text> {
  tab.visit(path)
  screen = tab.screen()
  List
    .filled_by(4, at => {
      profiles.map(it => names_in(it)[at]).filter(name => screen.contains(name))
    })
    .map(found => Set.of(found).keys().join(" and "))
}

test "a confirmed statement keeps the names that it was signed under, and says that they've changed" {
  play(() => {
    farm = settled_farm()
    Farm { id, ana, bruno } = farm
    bruno.send(measuring(id, "2027-03-03", 60))
    _ = bruno.send(Server.partnerships.describe(id, Edit.of(boa_vista(), outra_fazenda())))
    (tab, both) = (ana.open_tab("/"), [boa_vista(), outra_fazenda()])
    for stage in ["at once", "restarted", "corrected", "confirmed"] {
      match stage {
        "restarted" => {
          kill()
          start([])
        }
        "corrected" => agree(farm, correcting(id, 3, 45))
        "confirmed" => ana.send(Server.answers.confirm(id, 5))
        else => {}
      }

      for path in ["cuttings/3", "settlements/4"] {
        expect names_on(tab, "/partnerships/{id}/{path}", both) == names_in(boa_vista())
        expect tab.is_visible(changed_line)
      }

      expect tab.has_text(css(".changes-hands"), "R$ 2,169.00 for 18.00 m³")
      for path in ["/cuttings/5", ""] {
        expect names_on(tab, "/partnerships/{id}{path}", both) == names_in(outra_fazenda())
        expect not tab.is_visible(changed_line)
      }
    }
  })
}

test "the line is in Portuguese too, and leaves an open statement once the names are changed back" {
  play(() => {
    farm = weeded_farm(three_job_terms())
    Farm { id, ana, bruno } = farm
    agree(farm, measuring(id, "2027-03-02", 54))
    agree(farm, settling(farm, "2027-03-02", 120.50))
    _ = bruno.send(Server.partnerships.describe(id, Edit.of(boa_vista(), outra_fazenda())))
    (tab, both) = (ana.open_tab("/"), [boa_vista(), outra_fazenda()])
    tab.click("Português")
    line = "Os dados da parceria mudaram depois desta confirmação."
    for path in ["settlements/5", "cuttings/4"] {
      expect names_on(tab, "/partnerships/{id}/{path}", both) == names_in(boa_vista())
      expect tab.is_visible(line)
    }

    larger = Profile { ..boa_vista(), hectares: 50 }
    _ = bruno.send(Server.partnerships.describe(id, Edit.of(outra_fazenda(), larger)))
    wait(5s)
    expect tab.is_visible("Corte de 54,00 m³") and not tab.is_visible(line)
  })
}

// Each detail has two values, so it's often changed back.
type Detail = name | place | hectares | grower | mill

fn other_details() -> Profile {
  Profile { ..outra_fazenda(), hectares: 7, grower: "Espólio Lima" }
}

fn with_other(profile: Profile, detail: Detail) -> Profile {
  (one, other) = (boa_vista(), other_details())
  match detail {
    :name => Profile {
      ..profile,
      name: if profile.name == one.name { other.name } else { one.name },
    }
    :place => Profile {
      ..profile,
      place: if profile.place == one.place { other.place } else { one.place },
    }
    :hectares => Profile {
      ..profile,
      hectares: if profile.hectares == one.hectares { other.hectares } else { one.hectares },
    }
    :grower => Profile {
      ..profile,
      grower: if profile.grower == one.grower { other.grower } else { one.grower },
    }
    :mill => Profile {
      ..profile,
      mill: if profile.mill == one.mill { other.mill } else { one.mill },
    }
  }
}

// Bruno records a cutting, or a settlement if one is due, and Ana answers it.
type Outcome = confirmed | confirmed_by_the_day | disputed | left_waiting
type Details = List<Detail> where it.size <= 2

data Round {
  settles: Bool,
  before_the_answer: Details,
  outcome: Outcome,
  sets_clock_back: Bool,
  after_the_answer: Detail,
}

type Rounds = List<Round> where 3 <= it.size <= 5

fn correct_details(farm: Farm, edit profile: Profile, detail: Detail) {
  corrected = with_other(profile, detail)
  call = Server.partnerships.describe(farm.id, Edit.of(profile, corrected))
  profile = if detail is :grower { farm.ana.send(call) } else { farm.bruno.send(call) }
}

test "however the details change, a statement has those of its confirmation, or else today's" (
  rounds: Rounds,
) {
  set_time_limit(120s)
  play(() => {
    farm = settled_farm()
    Farm { id, ana, bruno } = farm
    var today = boa_vista()
    var signed_under: List<(Text, Profile?)> = [("cuttings/3", today), ("settlements/4", today)]
    for at, round in rounds {
      is_settlement =
        round.settles and bruno.post_call(settling(farm, "2027-03-02", none)).status() == 200
      if not is_settlement { bruno.send(measuring(id, "2027-03-02", 54, "Load {at}")) }
      number = entry_count(farm)
      for detail in round.before_the_answer { correct_details(farm, edit today, detail) }
      match round.outcome {
        :confirmed_by_the_day if not is_settlement =>
          ana.send(confirming_day(id, "2027-03-02", [number]))
        :confirmed | :confirmed_by_the_day => ana.send(Server.answers.confirm(id, number))
        :disputed => ana.send(Server.answers.dispute(id, number, "No"))
        :left_waiting => {}
      }

      path = if is_settlement { "settlements/{number}" } else { "cuttings/{number}" }
      is_confirmed = round.outcome is :confirmed | :confirmed_by_the_day
      signed_under.push((path, if is_confirmed { some(today) } else { none }))
      if round.sets_clock_back { move_clock(-1h) }
      correct_details(farm, edit today, round.after_the_answer)
    }

    tab = ana.open_tab("/")
    for (path, signed) in signed_under {
      expected = names_in(signed else today)
      expect names_on(tab, "/partnerships/{id}/{path}", [boa_vista(), other_details()]) == expected
      expect tab.is_visible(changed_line) == (expected != names_in(today))
    }
  })
}
