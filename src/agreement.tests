import server/scenarios
import ./answers
import ./main { play }
import ./team { Farm, brought_in, new_farm }
import ./terms { Job }

with scenarios

pub const planting = Job { id: 1, title: "Planting", year: 2027, points: 40 }
pub const weeding = Job { id: 2, title: "Weeding", year: 2027, points: 15 }
pub const firebreaks = Job { id: 3, title: "Firebreaks", year: 2028, points: 5 }
pub const felling = Job { id: 4, title: "Felling", year: 2033, points: 35 }

pub fn sample_terms() -> Terms {
  Terms { land_points: 20, minimum_share: 30, jobs: [planting, weeding, firebreaks, felling] }
}

// A farm whose entry 1 is the sample terms, which both sides have agreed to.
pub fn signed_farm() -> Farm {
  farm = new_farm()
  _ = farm.ana.send(proposing(farm.id, none, sample_terms()))
  farm.bruno.send(Server.answers.confirm(farm.id, 1))
  farm
}

pub fn proposing(id: Str, began_from: Terms?, proposed: Terms) -> calls.ExportCall<Terms?> {
  Server.agreement.propose(id, Edit.of(began_from, some(proposed)))
}

test "terms come into force only when the other side confirms them" {
  play(() => {
    Farm { id, ana, bruno } = new_farm()
    carla = brought_in(bruno, id, :mill, "Carla")
    _ = bruno.send(proposing(id, none, sample_terms()))
    for colleague in [bruno, carla] {
      expect colleague.send(Server.answers.confirm(id, 1)) fails e
        and e.message == "Your side recorded this, so only the other side can answer it."
    }

    expect ana.send(Server.answers.withdraw(id, 1)) fails e and e.kind is :forbidden
    expect ana.send(Server.agreement.current(id)).in_force is none
    ana.send(Server.answers.confirm(id, 1))
    expect ana.send(Server.agreement.current(id)).in_force?.number == 1
  })
}

test "a proposal that has been replaced can't be confirmed, or overwritten unseen" {
  play(() => {
    Farm { id, ana, bruno } = new_farm()
    _ = bruno.send(proposing(id, none, sample_terms()))
    _ = bruno.send(proposing(id, sample_terms(), Terms { ..sample_terms(), minimum_share: 5 }))
    expect ana.send(Server.answers.confirm(id, 1)) fails e
      and e.message == "Another entry has taken that one's place."
    expect ana.send(proposing(id, sample_terms(), Terms {
      ..sample_terms(),
      minimum_share: 40,
    })) fails e and e.code == "changed_elsewhere"
  })
}

test "an amendment can't touch the land's points or the minimum" {
  play(() => {
    Farm { id, bruno, .. } = signed_farm()
    lowered = each(
      Terms { ..sample_terms(), minimum_share: 29 },
      Terms { ..sample_terms(), land_points: 19 },
    )
    expect bruno.send(proposing(id, sample_terms(), lowered)) fails e
      and e.message.contains("can't change once they're agreed")
  })
}

test "a job can't be listed twice" {
  play(() => {
    Farm { id, ana, .. } = new_farm()
    again = each(Job { ..weeding, id: 9, title: "WEEDING " }, Job { ..weeding, year: 2028 })
    expect ana.send(proposing(id, none, Terms { ..sample_terms(), jobs: [weeding, again] })) fails e
      and e.kind is :invalid
  })
}
