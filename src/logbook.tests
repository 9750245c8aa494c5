// Plays generated histories on the real server, and compares it with the model in model.tests:
// what each accepts, and then everything that it shows.
import calls { Seen }
import test_tabs { css }
import server/scenarios { Reply, TestClient, move_clock }
import ../share/money { Price }
import ../share/standing { CubicMeters, Division, Percent, Points }
import ./agreement
import ./answers
import ./corrections
import ./cuttings
import ./entries
import ./entry { Correction, Cutting, Settlement, Volume, Work }
import ./helpers/farms { Farm, brought_in, new_farm, own_id }
import ./helpers/requests { proposing }
import ./helpers/screens { downloaded_rows }
import ./jobs { Progress }
import ./main { play }
import ./model { Model, Verdict, date_of }
import ./overview { Award }
import ./partnerships { ToAnswer }
import ./settlements
import ./shown { Signer }
import ./team

with scenarios

table Person | side: Side {
  ana        | :grower
  davi       | :grower
  bruno      | :mill
  carla      | :mill
}

// There are few of each thing, so that two steps often name the same one.
type JobId = Int where 1 <= it <= 4
type Pick = Int where 0 <= it <= 2
type DaysAgo = Int where -1 <= it <= 3
type Amendment = set_job(JobId, Points) | drop_job(JobId) | set_land(Points) | set_minimum(Percent)

table Ticket | note: Str {
  missing    | ""
  first      | "Truck 1"
  second     | "Truck 2"
  twin       | "truck1\u{200b}"
  unseen     | "\u{ad}"
}

type Deed = propose(Amendment) | work(JobId, DaysAgo) | cut(DaysAgo, Volume, Ticket) | recut(Ticket)

// A session lasts for 30 days, so a history has to fit in that.
type Hours = Int where 12 <= it <= 21
type Haggling = List<Step> where it.size <= 3
type Answers = List<(Person, Pick, Verdict)> where 3 <= it.size <= 6
type Steps = List<Step> where 15 <= it.size <= 30

// `agree` writes an entry, and has the other side confirm it. `close` picks one of the latest.
type Step = write(Person, Deed) | agree(Person, Deed) | close(Person, Pick, Verdict) | wait(Hours)

type Scene { id: Text, people: List<TestClient>, draft: Terms, model: Model = Model {} }

fn job_worth(id: JobId, points: Points) -> Job { Job { id, title: "Job {id}", year: 2027, points } }

fn Scene.follow(edit self, step: Step) {
  match step {
    :write(person, deed) => { _ = @write(person, @subject_of(deed)) }
    :agree(person, deed) => if @write(person, @subject_of(deed)) {
      @close(Person.all[(Int(person) + 2) % 4], @model.lines.size, :confirm)
    }
    :close(person, pick, verdict) => @close(person, max(1, @model.lines.size - pick), verdict)
    :wait(hours) => {
      move_clock(1h * hours)
      @model.pass(hours)
    }
  }
}

fn Scene.subject_of(self, deed: Deed) -> Subject {
  terms = @model.terms else @draft
  match deed {
    :propose(amendment) => :terms(amended(terms, amendment))
    :work(id, days_ago) => {
      job = terms.jobs.first_where(it => it.id == id) else job_worth(id, 1)
      :work(Work { job, done_on: date_of(@model.today() - days_ago), note: "" })
    }
    :cut(days_ago, volume, ticket) =>
      :cutting(Cutting { cut_on: date_of(@model.today() - days_ago), volume, note: ticket.note })
    :recut(ticket) => match @model.lines.last_where(it => it.subject is :cutting(_))?.subject {
      some(:cutting(latest)) => :cutting(Cutting { ..latest, note: ticket.note })
      else => @subject_of(:cut(0, 100.01, ticket))
    }
  }
}

fn amended(terms: Terms, amendment: Amendment) -> Terms {
  match amendment {
    :set_job(id, points) => Terms {
      ..terms,
      jobs: terms.jobs.filter(it => it.id != id) + [job_worth(id, points)],
    }
    :drop_job(_) if terms.jobs.size == 1 => terms
    :drop_job(id) => Terms { ..terms, jobs: terms.jobs.filter(it => it.id != id) }
    :set_land(land_points) => Terms { ..terms, land_points }
    :set_minimum(minimum_share) => Terms { ..terms, minimum_share }
  }
}

fn Scene.write(edit self, person: Person, subject: Subject) -> Bool {
  client = copy @people[Int(person)]
  reply = match subject {
    :terms(terms) =>
      client.post_call(proposing(@id, client.send(Server.agreement.current(@id)).draft, terms))
    :work(work) => client.post_call(Server.jobs.record(@id, Seen.of(work.job), work.done_on, ""))
    :cutting(cutting) => client.post_call(Server.cuttings.record(@id, cutting))
    :correction(correction) => client.post_call(Server.corrections.record(@id, correction))
    :settlement(settlement) => client.post_call(
      Server.settlements.record(
        @id,
        Seen.of(settlement.lines),
        settlement.last_day,
        settlement.payment?.price,
        "",
      )
    )
  }

  is_allowed = @model.write(person.side, subject)
  expect_outcome(reply, is_allowed)
  is_allowed
}

fn Scene.close(edit self, person: Person, number: Int, verdict: Verdict) {
  reply = @people[Int(person)].post_call(match verdict {
    :confirm => Server.answers.confirm(@id, number)
    :dispute => Server.answers.dispute(@id, number, "No")
    :withdraw => Server.answers.withdraw(@id, number)
  })

  expect_outcome(reply, @model.close(person.side, number, verdict))
}

// A 500 would mean that only a stored rule stood in the way, and the person wasn't told why.
fn expect_outcome(reply: Reply, is_allowed: Bool) {
  expect if is_allowed { reply.status() == 200 } else { reply.status() is 400 | 403 }
}

fn Scene.compare_logbook(self, person: Person) {
  client = @people[Int(person)]
  listed = client.send(Server.entries.list(@id))
  expect listed.map(it => (it.recorded.side, it.subject, it.status))
    == @model.lines.map(it => (it.side, as_listed(it.subject), it.status))
  expect client.send(Server.agreement.current(@id)).in_force?.subject
    == @model.terms.map(terms => Subject.terms(terms))
  expect client.send(Server.jobs.list(@id)).map(it => (it.job, it.progress))
    == (@model.terms?.jobs else []).map(job => (job, @progress_of(job)))

  summary = client.send(Server.partnerships.one(@id))
  theirs = @model.lines.filter(it => it.status is :waiting and it.side != person.side)
  expect summary.standing == @model.standing_on(date_of(@model.today()))
  expect summary.to_answer == ToAnswer {
    proposals: theirs.count(it => it.subject is :terms(_)),
    jobs: theirs.count(it => it.subject is :work(_)),
    cuttings: theirs.count(it => it.subject is :cutting(_)),
    corrections: theirs.count(it => it.subject is :correction(_)),
    settlements: theirs.count(it => it.subject is :settlement(_)),
  }
}

// `compare_settlements` compares the lines.
fn as_listed(subject: Subject) -> Subject {
  if subject is :settlement(whole) {
    :settlement(Settlement { ..whole, lines: [] })
  } else {
    subject
  }
}

fn Scene.progress_of(self, job: Job) -> Progress {
  match @model.live_claims(job.id) {
    [] => :open
    [only] => if only.status is :waiting { :claimed(only.side) } else { :awarded(only.side) }
    else => :contested
  }
}

fn Scene.compare_harvest(self, person: Person) {
  harvest = @people[Int(person)].send(Server.cuttings.harvest(@id))
  var expected = List<(Int, Division)>(), grower: CubicMeters = 0, mill: CubicMeters = 0
  for index, line in @model.lines {
    :cutting(cutting) = line.subject else continue
    division = @model.divide(line)
    statement = @people[Int(person)].send(Server.cuttings.statement(@id, index + 1))
    expect statement.divided.division == division
    expect (statement.divided.volume, statement.divided.is_corrected)
      == (line.volume, line.corrections > 0)
    expect statement.divided.is_settled == (line.settled > 0 and line.settled == division.grower)
    missed = @model.left_out_on(cutting.cut_on)
    expect statement.left_out.map(it => it.number) == missed.map(it => it.0)
    expect statement.divided.jobs_left_out == Set.of(missed.map(it => it.1)).size
    if line.status is not :withdrawn { expected.push((index + 1, division)) }
    if line.status is :confirmed {
      grower += division.grower
      mill += division.mill
    }
  }

  expect harvest.cuttings.map(it => (it.entry.number, it.division)).sorted_by(it => it.0)
    == expected
  expect (harvest.grower_total, harvest.mill_total) == (grower, mill)
}

fn Scene.compare_settlements(self, person: Person) {
  client = @people[Int(person)]
  var expected = List<(Int, Bool)>(), grower_total: CubicMeters = 0, settled: CubicMeters = 0
  for index, line in @model.lines {
    if line.status is :confirmed and line.subject is :cutting(_) {
      grower_total += @model.divide(line).grower
    }

    :settlement(settlement) = line.subject else continue
    statement = client.send(Server.settlements.statement(@id, index + 1))
    expect statement.lines.map(it => (it.cutting, it.volume))
      == settlement.lines.map(it => (it.cutting, it.volume))
    if line.status is :confirmed { settled += settlement.total }
    if line.status is not :withdrawn {
      expected.push((index + 1, line.status is :waiting and line.is_outdated))
    }
  }

  found = client.send(Server.settlements.list(@id))
  expect found.listed.map(it => (it.entry.number, it.is_outdated)) == expected.reversed()
  expect found.balance
    == Balance { grower_total, settled, outstanding: grower_total - settled, paid: @model.paid }
}

fn Scene.compare_history(self, person: Person) {
  shifts = @people[Int(person)].send(Server.overview.history(@id)).shifts
  var expected = List<(Date, Standing?, List<Award>)>()
  for number, evening in @model.evenings {
    if evening.awards.is_empty() and (@model.terms is none or number != @model.agreed_day) {
      continue
    }

    date = date_of(number)
    expected.push((date, @model.standing_on(date), evening.awards.sorted_by(it => it.job.id)))
  }

  expect shifts.map(it => (it.day, some(it.standing), it.awards.sorted_by(award => award.job.id)))
    == expected
}

data Opening { land: Points, minimum: Percent, job_points: (Points, Points, Points) }

// The grower has proposed the first terms.
fn new_scene(opening: Opening) -> Scene {
  Farm { id, ana, bruno } = new_farm()
  (davi, carla) = (brought_in(ana, id, :grower, "Davi"), brought_in(bruno, id, :mill, "Carla"))
  (first, second, third) = opening.job_points
  draft = Terms {
    land_points: opening.land,
    minimum_share: opening.minimum,
    jobs: [job_worth(1, first), job_worth(2, second), job_worth(3, third)],
  }

  var scene = Scene { id, people: [ana, davi, bruno, carla], draft }
  expect scene.write(:ana, :terms(draft))
  scene
}

test "any history gives what running totals do" (
  opening: Opening,
  haggling: Haggling,
  steps: Steps,
  reader: Person,
) {
  set_time_limit(120s)
  play(() => {
    var scene = new_scene(opening)
    for step in haggling { scene.follow(step) }
    scene.follow(:close(:carla, 0, :confirm))
    for step in steps { scene.follow(step) }
    scene.compare_logbook(reader)
    scene.compare_harvest(reader)
    scene.compare_history(reader)
  })
}

// Few of those histories answer work on a later day than a cutting, so all of these do.
test "whatever becomes of work that was waiting at midnight, it stays on that day's cutting" (
  opening: Opening,
  workers: (Person, Person),
  job_ids: (JobId, JobId),
  replies: Answers,
  steps: Haggling,
) {
  set_time_limit(120s)
  play(() => {
    var scene = new_scene(opening)
    scene.follow(:close(:carla, 0, :confirm))
    scene.follow(:agree(:bruno, :cut(0, 150, :missing)))
    scene.follow(:write(workers.0, :work(job_ids.0, 0)))
    scene.follow(:write(workers.1, :work(job_ids.1, 1)))
    scene.follow(:wait(21))
    for (person, pick, verdict) in replies { scene.follow(:close(person, pick, verdict)) }
    for step in steps { scene.follow(step) }
    scene.compare_harvest(:ana)
  })
}

// There are few sizes, so that a load is often repeated, or corrected to what it was.
table Load     | volume: Volume {
  twig         | 0.01
  truck        | 54
  fuller_truck | 54.01
  mistyped     | 540
}

// `correct` picks one of the latest cuttings, and strikes it out if it has no load.
type TimberDeed = haul(DaysAgo, Load, Ticket) | correct(Pick, Load?) | settle(DaysAgo, Price?)

// `record` says whether the other side confirms it at once, and `answer` is for the first entry
// that's still waiting.
type TimberStep = record(Person, TimberDeed, Bool) | answer(Verdict) | other(Step)
type TimberSteps = List<TimberStep> where 15 <= it.size <= 27

fn Scene.follow_timber(edit self, step: TimberStep) {
  match step {
    :record(person, deed, is_agreed) => if @write(person, @timber_subject(deed)) and is_agreed {
      @close(Person.all[(Int(person) + 2) % 4], @model.lines.size, :confirm)
    }
    :answer(verdict) => if @model.lines.find_where(it => it.status is :waiting) is some(at) {
      is_grower = (@model.lines[at].side is :grower) == (verdict is :withdraw)
      @close(if is_grower { :davi } else { :carla }, at + 1, verdict)
    }
    :other(other) => @follow(other)
  }
}

fn Scene.timber_subject(self, deed: TimberDeed) -> Subject {
  match deed {
    :haul(days_ago, load, ticket) => @subject_of(:cut(days_ago, load.volume, ticket))
    :correct(pick, load) => {
      numbers = List.filled_by(@model.lines.size, at => at + 1)
      cuttings = numbers.filter(number => @model.lines[number - 1].subject is :cutting(_))
      cutting = cuttings.reversed().get(pick) else 1
      :correction(Correction { cutting, volume: load?.volume, reason: "Wrong" })
    }
    :settle(days_ago, price) =>
      :settlement(@model.settlement(date_of(@model.today() - days_ago), price))
  }
}

// Few of those histories have a confirmed cutting for long, so these begin with two, and a
// settlement.
test "any history of a harvest gives what running totals do" (
  opening: Opening,
  price: Price?,
  is_settled: Bool,
  steps: TimberSteps,
  reader: Person,
) {
  set_time_limit(120s)
  play(() => {
    var scene = new_scene(opening)
    scene.follow(:close(:carla, 0, :confirm))
    scene.follow(:agree(:bruno, :work(1, 0)))
    for load in [Load.truck, Load.mistyped] {
      scene.follow_timber(:record(:bruno, :haul(0, load, :missing), true))
      scene.follow(:wait(21))
    }

    scene.follow_timber(:record(:bruno, :settle(1, price), is_settled))
    for step in steps { scene.follow_timber(step) }
    scene.compare_logbook(reader)
    scene.compare_harvest(reader)
    scene.compare_settlements(reader)
  })
}

type Hauls = List<(Person, Load, Ticket)> where 3 <= it.size <= 8
type Meanwhile = List<TimberStep> where it.size <= 3

// Two days' loads wait, from both sides. More happens between each question and its answer.
test "confirming any day at once gives what confirming its loads one by one does" (
  opening: Opening,
  hauls: (Hauls, Hauls),
  signings: ((Person, Meanwhile), (Person, Meanwhile)),
  reader: Person,
) {
  set_time_limit(120s)
  play(() => {
    var scene = new_scene(opening)
    scene.follow(:close(:carla, 0, :confirm))
    for (job_id, worker, loads) in [(1, Person.bruno, hauls.0), (2, Person.ana, hauls.1)] {
      scene.follow(:agree(worker, :work(job_id, 0)))
      for (person, load, ticket) in loads {
        scene.follow_timber(:record(person, :haul(0, load, ticket), false))
      }

      scene.follow(:wait(21))
    }

    for day_number, (person, meanwhile) in [signings.0, signings.1] {
      date = date_of(day_number)
      asked = scene.model.loads_to_answer(person.side, date)
      for step in meanwhile { scene.follow_timber(step) }
      confirming = Server.answers.confirm_day(scene.id, date, Set.of(asked))
      reply = scene.people[Int(person)].post_call(confirming)
      expect_outcome(reply, scene.model.confirm_day(person.side, asked))
    }

    scene.compare_logbook(reader)
    scene.compare_harvest(reader)
    scene.compare_settlements(reader)
  })
}

// These are few enough for one page of the logbook.
type FewSteps = List<Step> where 4 <= it.size <= 8

fn addresses_of(signers: [Signer?]) -> List<Text> {
  signers.filter_map(signer => signer.map(it => "{it.name.lower_ascii()}@example.com"))
}

test "any signature in the logbook, its download or a statement has its signer's address" (
  opening: Opening,
  steps: FewSteps,
) with test_tabs {
  set_time_limit(120s)
  play(() => {
    var scene = new_scene(opening)
    scene.follow(:close(:carla, 0, :confirm))
    scene.follow(:agree(:bruno, :work(1, 0)))
    scene.follow(:agree(:davi, :cut(0, 150, :missing)))
    scene.follow(:write(:davi, :work(2, 0)))
    scene.follow(:wait(21))
    for step in steps { scene.follow(step) }
    (id, ana) = (scene.id, scene.people[Int(Person.ana)])
    for person in [Person.davi, Person.carla] {
      leaver = scene.people[Int(person)]
      leaver.send(Server.team.remove(id, own_id(leaver, id)))
    }

    listed = ana.send(Server.entries.list(id))
    signed = listed.map(it => addresses_of([it.recorded, it.closed]))
    tab = ana.open_tab("/partnerships/{id}/logbook")
    expect tab.texts(css("tbody .address")) == signed.reversed().flat_map(it => it)
    expect downloaded_rows(tab, :english)[1..].map(row => row.filter(it => it.has('@'))) == signed

    // A statement doesn't say who replaced an entry.
    statement = ana.send(Server.cuttings.statement(id, 3))
    cutting = statement.divided.entry
    work = statement.counted.sorted_by(it => it.recorded.side is :mill) + statement.left_out
    answered = work.filter(it => it.status is not :superseded)
    tab.visit("/partnerships/{id}/cuttings/3")
    expect tab.texts(css(".address"))
      == addresses_of([cutting.recorded, cutting.closed])
        + addresses_of(answered.map(it => it.closed))
  })
}
