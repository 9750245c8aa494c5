// All that a partnership's two sides have recorded. The agreement and the shares are read from
// this, and aren't saved anywhere else.
part timber

import calls { CallError }
import time { Date }
import ../share/money { Price, Reais }
import ../share/side { Side }
import ../share/standing { CubicMeters, Standing }
import ./entry { Correction, Cutting, Entry, Note, Payment, Settlement, SettlementLine, Subject }
import ./terms { Job, Terms }

// The entries are in the order that they were written, and are numbered from 1.
pub data Logbook { entries: List<Entry> }

pub fn Logbook.entry(self, number: Int) -> Entry { @entries[number - 1] }

pub fn Logbook.numbers_where(self, is_wanted: fn(Entry) -> Bool) -> List<Int> {
  claim every number in result {
    1 <= number <= @entries.size and is_wanted(@entries[number - 1])
  }

  claim every at in 0..@entries.size {
    if is_wanted(@entries[at]) { result.has(at + 1) }
  }

  claim every at in 0..result.size {
    every earlier in 0..at { result[earlier] < result[at] }
  }

  var numbers = List<Int>()
  for index, entry in @entries {
    if is_wanted(entry) { numbers.push(index + 1) }
  }

  numbers
}

// Only one proposal waits at a time, so the last one written is also the last one confirmed.
pub fn Logbook.agreed_terms(self) -> Terms? {
  claim (result is none) == every entry in @entries { not confirms_terms(entry) }
  claim if result is some(terms) {
    any at in 0..@entries.size {
      confirms_terms(@entries[at])
        and @entries[at].subject == :terms(terms)
        and every later in at + 1..@entries.size { not confirms_terms(@entries[later]) }
    }
  }

  @entries.last_where(entry => entry.is_agreement())?.terms()
}

pub fn Logbook.agreed_jobs(self) -> List<Job> { @agreed_terms()?.jobs else [] }

// The day that terms were first agreed.
pub fn Logbook.agreed_on(self) -> Date? {
  claim (result is none) == every entry in @entries { not confirms_terms(entry) }
  claim if result is some(day) {
    any at in 0..@entries.size {
      confirms_terms(@entries[at])
        and @entries[at].closed?.day == day
        and every earlier in 0..at { not confirms_terms(@entries[earlier]) }
    }
  }

  @entries.first_where(entry => entry.is_agreement())?.closed?.day
}

// Whether the terms in force allow this to be confirmed. The mutations and `State.rules` both ask
// this, so only its claims would notice a slip in it.
pub fn Logbook.admits(self, subject: Subject) -> Bool {
  claim if subject is :terms(terms) {
    result
      == if @agreed_terms() is some(agreed) {
        terms.land_points == agreed.land_points
          and terms.minimum_share == agreed.minimum_share
          and @claimed_jobs_are_in(terms)
      }
  }

  claim if subject is :work(work) {
    result == (@agreed_terms() is some(agreed) and agreed.jobs.has(work.job))
  }

  claim if subject is :cutting(_) { result }

  match subject {
    :terms(terms) => {
      agreed = @agreed_terms() else return true
      terms.has_same_basis(agreed) and @job_disturbed_by(terms) is none
    }
    :work(work) => @has_agreed(work.job)
    :cutting(_) | :correction(_) | :settlement(_) => true
  }
}

pub fn Logbook.has_agreed(self, job: Job) -> Bool {
  @agreed_terms() is some(agreed) and agreed.jobs.has(job)
}

// Returns a job that's claimed or awarded, if there's one that these terms would change or drop.
pub fn Logbook.job_disturbed_by(self, amended: Terms) -> Job? {
  claim (result is none) == @claimed_jobs_are_in(amended)
  claim if result is some(job) {
    not amended.jobs.has(job) and any entry in @entries { job_claimed_by(entry) == job }
  }

  for entry in @entries {
    if entry.stands() and entry.subject is :work(work) and not amended.jobs.has(work.job) {
      return work.job
    }
  }

  none
}

// Whether work that was confirmed on `day` would count toward a cutting whose own day is over, as
// a later signature shows. Only a clock that has been set back can bring that about.
pub fn Logbook.is_too_late_for(self, day: Date) -> Bool {
  claim result == any entry in @entries {
    day_cut_by(entry) is some(cut_on) and day <= cut_on and @is_signed_after(cut_on)
  }

  latest = @last_signed_on() else return false
  @entries.any(
    it => it.stands() and it.subject is :cutting(cutting) and day <= cutting.cut_on < latest
  )
}

fn Logbook.last_signed_on(self) -> Date? {
  claim every day: Date {
    @is_signed_after(day) == (result is some(latest) and day < latest)
  }

  @entries.map(entry => max(entry.recorded.day, entry.closed?.day else entry.recorded.day)).max()
}

// These say again what Entry's methods do, so that one slip can't change the code and its claims.
pub spec fn confirms_terms(entry: Entry) -> Bool {
  entry.status is :confirmed and entry.subject is :terms(_)
}

pub spec fn job_claimed_by(entry: Entry) -> Job? {
  if entry.status is :disputed | :withdrawn | :superseded { return none }
  if entry.subject is :work(work) { work.job } else { none }
}

pub spec fn day_cut_by(entry: Entry) -> Date? {
  if entry.status is :disputed | :withdrawn | :superseded { return none }
  if entry.subject is :cutting(cutting) { cutting.cut_on } else { none }
}

pub spec fn Logbook.is_signed_after(self, day: Date) -> Bool {
  any entry in @entries {
    entry.recorded.day > day or (entry.closed is some(answer) and answer.day > day)
  }
}

pub spec fn Logbook.claimed_jobs_are_in(self, terms: Terms) -> Bool {
  every entry in @entries {
    if job_claimed_by(entry) is some(job) { terms.jobs.has(job) }
  }
}

// How things stood at the end of `day`. It's none until terms have been agreed.
pub fn Logbook.standing_on(self, day: Date) -> Standing? {
  claim (result is none) == (@agreed_terms() is none)
  claim if result is some(held) and @agreed_terms() is some(terms) {
    held.land == terms.land_points
      and held.minimum_share == terms.minimum_share
      and held.grower_work == @entries.sum(entry => entry.points_for(:grower, day))
      and held.mill_work == @entries.sum(entry => entry.points_for(:mill, day))
  }

  agreed = try @agreed_terms()
  Standing {
    land: agreed.land_points,
    grower_work: @points_for(:grower, day),
    mill_work: @points_for(:mill, day),
    minimum_share: agreed.minimum_share,
  }
}

fn Logbook.points_for(self, side: Side, day: Date) -> Int {
  @entries.sum(entry => entry.points_for(side, day))
}
