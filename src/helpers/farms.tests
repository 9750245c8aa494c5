// A partnership at each stage of its life, and what its people do there and read back.
import calls { Seen }
import server/scenarios { TestClient, move_clock }
import ../../share/money { Price }
import ../../share/side { Side }
import ../../share/standing { CubicMeters }
import ../answers
import ../cuttings
import ../entries
import ../entry { Note }
import ../partnerships
import ../settlements
import ../team
import ../terms { Job, Terms }
import ./requests { as_seen, claiming, measuring, proposing }
import ./samples { boa_vista, day, felling, firebreaks, four_job_terms, planting, weeding }
import ./users { email_of, joined }

// Ana is the grower, and Bruno is from the mill.
pub data Farm { id: Text, ana: TestClient, bruno: TestClient }

pub fn new_farm() -> Farm {
  ana = joined("Ana")
  id = ana.send(Server.partnerships.start(:grower, boa_vista()))
  bruno = brought_in(ana, id, :mill, "Bruno")
  Farm { id, ana, bruno }
}

// A farm whose entry 1 is these terms, which both sides have agreed to.
pub fn signed_farm(terms: Terms = four_job_terms()) -> Farm {
  farm = new_farm()
  _ = farm.ana.send(proposing(farm.id, none, terms))
  farm.bruno.send(Server.answers.confirm(farm.id, 1))
  farm
}

// The grower has 20 points of 95 on March 1, and 35 of 110 from March 3. The firebreaks are
// waiting.
pub fn grown_farm() -> Farm {
  farm = signed_farm()
  for job in [planting, felling] { award(farm, :mill, job) }
  farm.ana.send(claiming(farm.id, firebreaks))
  move_clock(48h)
  award(farm, :grower, weeding)
  farm
}

// It's March 4. The mill's planting was confirmed on March 1, and the grower's weeding, which is
// entry 3, waited from then until March 3. So the grower has a third of what was cut before that.
pub fn weeded_farm(terms: Terms = four_job_terms()) -> Farm {
  farm = signed_farm(terms)
  award(farm, :mill, planting)
  farm.ana.send(claiming(farm.id, weeding, "2027-03-01"))
  move_clock(48h)
  farm.bruno.send(Server.answers.confirm(farm.id, 3))
  move_clock(24h)
  farm
}

pub const load_a = 4
pub const load_b = 5

// Load A is 150 m³ on March 1, and load B is 540 m³ on March 2.
pub fn harvested_farm() -> Farm {
  farm = weeded_farm()
  agree(farm, measuring(farm.id, "2027-03-01", 150))
  agree(farm, measuring(farm.id, "2027-03-02", 540))
  farm
}

// ## Acting

pub fn brought_in(host: TestClient, id: Str, side: Side, name: Str) -> TestClient {
  guest = joined(name)
  host.send(Server.team.invite(id, side, email_of(name)))
  guest.send(Server.team.accept(id, Seen.of(side)))
  guest
}

// One side records the job, and the other confirms it.
pub fn award(farm: Farm, side: Side, job: Job) {
  (worker, witness) = if side is :grower { (farm.ana, farm.bruno) } else { (farm.bruno, farm.ana) }
  worker.send(claiming(farm.id, job))
  witness.send(Server.answers.confirm(farm.id, entry_count(farm)))
}

// Bruno records an entry, and Ana confirms it.
pub fn agree(farm: Farm, recording: calls.ExportCall<()>) {
  farm.bruno.send(recording)
  farm.ana.send(Server.answers.confirm(farm.id, entry_count(farm)))
}

// It sends the lines that the form would show now.
pub fn settling(farm: Farm, last_day: Str, price: Price?, note: Note = "") -> calls.ExportCall<()> {
  lines = farm.bruno.send(Server.settlements.lines_due(farm.id, day(last_day)))
  Server.settlements.record(farm.id, as_seen(lines), day(last_day), price, note)
}

// ## Reading back

pub fn own_id(person: TestClient, id: Str) -> Text {
  team = person.send(Server.team.list(id))
  team.people.first_where(it => it.is_you)?.id else panic("they're listed")
}

// This is also the latest entry's number.
pub fn entry_count(farm: Farm) -> Int { farm.ana.send(Server.entries.list(farm.id)).size }

// The grower's and the mill's.
pub fn totals(farm: Farm) -> (CubicMeters, CubicMeters) {
  harvest = farm.ana.send(Server.cuttings.harvest(farm.id))
  (harvest.grower_total, harvest.mill_total)
}

// The earliest cutting's is first.
pub fn growers_parts(farm: Farm) -> List<CubicMeters> {
  farm.ana.send(Server.cuttings.harvest(farm.id)).cuttings.map(it => it.division.grower).reversed()
}
