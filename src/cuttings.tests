import server/scenarios { move_clock }
import ./agreement { felling, planting, signed_farm, weeding }
import ./answers
import ./entry { Volume }
import ./jobs { award, claiming, day }
import ./main { play }
import ./partnerships { boa_vista }
import ./team { Farm }

with scenarios

pub fn measuring(id: Str, cut_on: Str, volume: Volume, note: Str = "") -> calls.ExportCall<()> {
  Server.cuttings.record(id, Cutting { cut_on: day(cut_on), volume, note })
}

// The earliest cutting's is first.
pub fn growers_parts(farm: Farm) -> List<CubicMeters> {
  farm.ana.send(Server.cuttings.harvest(farm.id)).cuttings.map(it => it.division.grower).reversed()
}

test "a cutting counts work that's confirmed until midnight in Brasília, and none after" {
  play(() => {
    farm = signed_farm()
    award(farm, :mill, planting)
    farm.bruno.send(measuring(farm.id, "2027-03-01", 150))
    farm.ana.send(Server.answers.confirm(farm.id, 3))
    expect growers_parts(farm) == [50]

    move_clock(17h + 50m)
    award(farm, :grower, weeding)
    expect growers_parts(farm) == [70]

    move_clock(20m)
    award(farm, :grower, felling)
    expect growers_parts(farm) == [70]
  })
}

test "a cutting that's recorded late is divided as of its own date" {
  play(() => {
    farm = signed_farm()
    award(farm, :mill, planting)
    move_clock(48h)
    award(farm, :grower, weeding)
    for cut_on in ["2027-03-03", "2027-03-02"] { farm.ana.send(measuring(farm.id, cut_on, 150)) }
    expect growers_parts(farm) == [50, 70]
  })
}

test "a cutting needs agreed terms, and a date from then until today" {
  play(() => {
    Farm { id, ana, .. } = signed_farm()
    expect ana.send(measuring(id, "2027-02-28", 9)) fails e
      and e.message == "That's before the terms were agreed."
    expect ana.send(measuring(id, each("2027-03-02", "9999-12-31"), 9)) fails e
      and e.message == "That day hasn't come yet."

    unsigned_id = ana.send(Server.partnerships.start(:grower, boa_vista()))
    expect ana.send(measuring(unsigned_id, "2027-03-01", 9)) fails e
      and e.message == "First, both sides have to agree on the terms."
  })
}

test "a side can't confirm its own measurement, and the same timber isn't recorded twice" {
  play(() => {
    Farm { id, ana, bruno } = signed_farm()
    bruno.send(measuring(id, "2027-03-01", 54, "Truck 1"))
    expect bruno.send(Server.answers.confirm(id, 2)) fails e and e.kind is :forbidden
    expect ana.send(measuring(id, "2027-03-01", 54, each("", "Truck 1"))) fails e
      and e.message.contains("already recorded")
    ana.send(measuring(id, "2027-03-01", 54, "Truck 2"))
  })
}
