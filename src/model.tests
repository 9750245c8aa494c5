// A plain model of one partnership, written from NOTES.md. It keeps running totals and notes them
// down each evening, where the server works everything out from the logbook. It shares the
// server's types, but none of its functions.
import time { Date }
import ../share/money { Price, Reais }
import ../share/side { Side }
import ../share/standing { CubicMeters, Division, Standing }
import ./entry { Correction, Cutting, Payment, Settlement, SettlementLine, Status, Subject }
import ./helpers/samples { day }
import ./overview { Award }
import ./terms { Job, Terms }

pub type Verdict = confirm | dispute | withdraw

// A cutting's line is overwritten with its `volume` when that's corrected, and with 0 to strike it.
// A settlement's is marked if a load on it is corrected while it waits.
pub data Line {
  side: Side,
  subject: Subject,
  status: Status = :waiting,
  volume: CubicMeters = 0,
  corrections: Int = 0,
  settled: CubicMeters = 0,
  is_outdated: Bool = false,
}

// `stalled` has the numbers of the lines that were still waiting at midnight.
pub data Evening {
  grower_work: Size = 0,
  mill_work: Size = 0,
  awards: List<Award> = [],
  stalled: List<Int> = [],
}

// Days are numbered from 0, and a scene starts at 06:00 in Brasília.
pub data Model {
  hour: Int = 6,
  lines: List<Line> = [],
  terms: Terms? = none,
  agreed_day: Int = 0,
  paid: Reais = 0,
  evenings: List<Evening> = [Evening {}],
}

pub fn date_of(day_number: Int) -> Date {
  day("2027-03-01").plus_days(day_number) else panic("that's a date")
}

pub fn Model.today(self) -> Int { @hour / 24 }

pub fn Model.pass(edit self, hours: Int) {
  @hour += hours
  while @evenings.size <= @today() {
    last = @evenings.size - 1
    @evenings.push(Evening { ..@evenings[last], awards: [] })
    for index, line in @lines {
      if line.status is :waiting { @evenings[last].stalled.push(index + 1) }
    }
  }
}

// Returns whether it's allowed.
pub fn Model.write(edit self, side: Side, subject: Subject) -> Bool {
  is_allowed = match subject {
    :terms(terms) => @terms != terms and @may_amend_to(terms)
    :work(work) => (@terms?.jobs else []).has(work.job)
      and work.done_on <= date_of(@today())
      and @live_claims(work.job.id).all(it => it.status is :waiting and it.side != side)
    :cutting(cutting) => @terms is not none
      and date_of(@agreed_day) <= cutting.cut_on <= date_of(@today())
      and not @has_cutting_like(cutting)
    :correction(correction) => @may_correct(correction)
    :settlement(settlement) => settlement.last_day < date_of(@today())
      and settlement.lines.size > 0
      and not @lines.any(it => it.status is :waiting and it.subject is :settlement(_))
  }

  if not is_allowed { return false }
  if subject is :terms(_) { @supersede(it => it is :terms(_)) }
  volume: CubicMeters = if subject is :cutting(cutting) { cutting.volume } else { 0 }
  @lines.push(Line { side, subject, volume })
  true
}

// Returns whether it's allowed.
pub fn Model.close(edit self, side: Side, number: Int, verdict: Verdict) -> Bool {
  line = copy @lines[number - 1]
  if line.status is not :waiting or (line.side == side) != (verdict is :withdraw) { return false }
  if verdict is :confirm and line.is_outdated { return false }
  if verdict is :confirm and line.subject is :terms(terms) and not @may_amend_to(terms) {
    return false
  }

  @lines[number - 1].status = match verdict {
    :confirm => :confirmed
    :dispute => :disputed
    :withdraw => :withdrawn
  }

  if verdict is :confirm { @take_effect(line) }
  true
}

// The numbers of the loads that this side is asked about, when it goes to confirm that day.
pub fn Model.loads_to_answer(self, side: Side, date: Date) -> List<Int> {
  List.filled_by(@lines.size, at => at + 1).filter(number => {
    line = @lines[number - 1]
    line.status is :waiting
      and line.side != side
      and line.subject is :cutting(cutting)
      and cutting.cut_on == date
  })
}

// It goes load by load, and forgets them all if one is refused. Returns whether it's allowed.
pub fn Model.confirm_day(edit self, side: Side, numbers: [Int]) -> Bool {
  var trial = copy self
  for number in numbers {
    if not trial.close(side, number, :confirm) { return false }
  }

  self = trial
  true
}

fn Model.take_effect(edit self, line: Line) {
  today = @today()
  match line.subject {
    :terms(terms) => {
      if @terms is none { @agreed_day = today }
      @terms = terms
    }
    :work(work) => {
      @supersede(it => it is :work(rival) and rival.job.id == work.job.id)
      edit totals = @evenings[today]
      totals.awards.push(Award { day: date_of(today), side: line.side, job: work.job })
      match line.side {
        :grower => totals.grower_work += work.job.points
        :mill => totals.mill_work += work.job.points
      }
    }
    :cutting(_) => {}
    :correction(correction) => {
      edit load = @lines[correction.cutting - 1]
      load.volume = correction.volume else 0
      load.corrections += 1
      for edit other in @lines {
        if other.status is :waiting
            and other.subject is :settlement(settlement)
            and settlement.lines.any(it => it.cutting == correction.cutting) {
          other.is_outdated = true
        }
      }
    }
    :settlement(settlement) => {
      for paid_for in settlement.lines { @lines[paid_for.cutting - 1].settled += paid_for.volume }
      if settlement.payment is some(payment) { @paid += payment.amount }
    }
  }
}

fn Model.supersede(edit self, is_replaced: fn(Subject) -> Bool) {
  for edit line in @lines {
    if line.status is :waiting and is_replaced(line.subject) { line.status = :superseded }
  }
}

fn Model.may_amend_to(self, amended: Terms) -> Bool {
  terms = @terms else return true
  Terms { ..amended, jobs: terms.jobs } == terms
    and terms.jobs.all(job => amended.jobs.has(job) or @live_claims(job.id).is_empty())
}

fn Model.may_correct(self, correction: Correction) -> Bool {
  load = @lines.get(correction.cutting - 1) else return false
  load.status is :confirmed
    and load.volume > 0
    and load.volume != (correction.volume else 0)
    and not @lines.any(it => {
      it.status is :waiting
        and it.subject is :correction(other)
        and other.cutting == correction.cutting
    })
}

fn Model.live_lines(self) -> List<Line> { @lines.filter(it => it.status is :waiting | :confirmed) }

pub fn Model.live_claims(self, job_id: Int) -> List<Line> {
  @live_lines().filter(it => it.subject is :work(work) and work.job.id == job_id)
}

fn Model.has_cutting_like(self, cutting: Cutting) -> Bool {
  @live_lines().any(it => {
    :cutting(earlier) = it.subject else return false
    (earlier.cut_on, it.volume) == (cutting.cut_on, cutting.volume)
      and (as_read(cutting.note) == "" or as_read(cutting.note) == as_read(earlier.note))
  })
}

// All that shows in the histories' notes is ASCII.
fn as_read(note: Str) -> Text {
  note.bytes.filter(byte => byte is '!'..='~').utf8_lossy().lower_ascii()
}

pub fn Model.standing_on(self, date: Date) -> Standing? {
  Terms { land_points, minimum_share, .. } = try @terms
  Evening { grower_work, mill_work, .. } = @evenings[date.day_number() - date_of(0).day_number()]
  Standing { land: land_points, grower_work, mill_work, minimum_share }
}

pub fn Model.divide(self, line: Line) -> Division {
  :cutting(cutting) = line.subject else panic("only a cutting is divided")
  held = @standing_on(cutting.cut_on) else panic("there are terms")
  (whole, points) = (line.volume.units, held.land + held.grower_work)
  total = points + held.mill_work
  rounds_up = 2 * (whole * points % total) >= total
  earned = whole * points / total + if rounds_up { 1 } else { 0 }
  most_for_mill = whole * (100 - held.minimum_share) / 100
  mill = min(whole - earned, most_for_mill)
  Division {
    grower: CubicMeters.units(whole - mill),
    mill: CubicMeters.units(mill),
    top_up: CubicMeters.units(whole - mill - earned),
  }
}

// The settlement that would be recorded now.
pub fn Model.settlement(self, last_day: Date, price: Price?) -> Settlement {
  var lines = List<SettlementLine>(), total: CubicMeters = 0, corrections_before = 0
  for index, load in @lines {
    :cutting(cutting) = load.subject else continue
    if load.status is not :confirmed or cutting.cut_on > last_day { continue }
    volume = @divide(load).grower - load.settled
    if volume == 0 { continue }
    lines.push(SettlementLine { cutting: index + 1, volume })
    total += volume
    corrections_before += load.corrections
  }

  payment = price.map(each_meter => {
    amount = Reais(each_meter).mul(total, if total > 0 { :half_up } else { :half_down })
    Payment { price: each_meter, amount: amount else panic("it fits") }
  })

  Settlement { last_day, payment, note: "", lines, total, corrections_before }
}

// The work that missed a cutting on this date, as each line's number and its job's id.
pub fn Model.left_out_on(self, date: Date) -> List<(Int, Int)> {
  day_number = date.day_number() - date_of(0).day_number()
  awarded = @evenings[..day_number + 1].flat_map(it => it.awards.map(award => award.job.id))
  var missed = List<(Int, Int)>()
  for index, line in @lines {
    :work(work) = line.subject else continue
    is_unpaid =
      line.status is :waiting or (line.status is :confirmed and not awarded.has(work.job.id))
    if @evenings[day_number].stalled.has(index + 1) or (work.done_on <= date and is_unpaid) {
      missed.push((index + 1, work.job.id))
    }
  }

  missed
}
