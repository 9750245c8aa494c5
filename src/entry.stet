// One entry in a partnership's logbook. Whatever it's about, one side records it, and it counts
// only once the other has confirmed it.
import time { Date }
import ../share/money { Price, Reais }
import ../share/side { Side }
import ../share/standing { CubicMeters }
import ./terms { Job, Terms }

pub type Note = Text where it.char_count() <= 500, "Keep this to 500 characters."

pub type Reason = Text
  where not it.is_blank() and it.char_count() <= 500, "Say why, in up to 500 characters."

// A side's claim to have done a job. It keeps the job as it was agreed at the time.
pub data Work { job: Job, done_on: Date, note: Note }

pub type Volume = CubicMeters
  where 0 < it <= 10_000_000, "Enter the measured volume in cubic meters."

pub data Cutting { cut_on: Date, volume: Volume, note: Note }

// `cutting` is that entry's number. With no volume, it's struck out.
pub data Correction { cutting: Int, volume: Volume?, reason: Reason }

// What was owed to the grower for the cutting with that number. It's negative if too much had been
// settled.
pub data SettlementLine { cutting: Int, volume: CubicMeters }

pub data Payment { price: Price, amount: Reais }

// With no payment, it's taken as timber. `corrections_before` counts those that had been confirmed
// for its lines' cuttings when it was recorded, so that a later one shows without trusting a clock.
pub data Settlement {
  last_day: Date,
  payment: Payment?,
  note: Note,
  lines: List<SettlementLine>,
  total: CubicMeters,
  corrections_before: Int,
}

pub fn Settlement.covers(self, number: Int) -> CubicMeters {
  @lines.sum(line => if line.cutting == number { line.volume } else { 0 })
}

pub type Subject =
  | terms(Terms)
  | work(Work)
  | cutting(Cutting)
  | correction(Correction)
  | settlement(Settlement)

// An entry is superseded when another takes its place, as a counterproposal does.
pub type Status = waiting | confirmed | disputed | withdrawn | superseded

// The day is saved as well as the moment, so that a change of time zone could never move it.
// `edition` is that of the partnership's names, so no clock has to say which were signed for.
pub data Signature { user_id: Text, side: Side, at: Moment, day: Date, edition: Int = 0 }

// `closed` says who ended its wait, and `reason` is why they disputed it.
pub data Entry {
  subject: Subject,
  recorded: Signature,
  status: Status = :waiting,
  closed: Signature? = none,
  reason: Note = "",
} where (status is :waiting) == (closed is none)

pub fn Entry.terms(self) -> Terms? {
  if @subject is :terms(terms) { terms } else { none }
}

pub fn Entry.correction(self) -> Correction? {
  if @subject is :correction(correction) { correction } else { none }
}

pub fn Entry.corrects(self, number: Int) -> Bool {
  @subject is :correction(correction) and correction.cutting == number
}

// How much this entry has settled of the cutting with that number.
pub fn Entry.settles(self, number: Int) -> CubicMeters {
  if @status is :confirmed and @subject is :settlement(settlement) {
    settlement.covers(number)
  } else {
    0
  }
}

pub fn Entry.pays(self) -> Reais {
  if @status is :confirmed and @subject is :settlement(settlement) {
    settlement.payment?.amount else 0
  } else {
    0
  }
}

pub fn Entry.is_agreement(self) -> Bool { @subject is :terms(_) and @status is :confirmed }

pub fn Entry.is_claim_to(self, job_id: Int) -> Bool {
  @subject is :work(work) and work.job.id == job_id
}

// Whether it counts, or still may.
pub fn Entry.stands(self) -> Bool { @status is :waiting | :confirmed }

// Whether it was still waiting when `day` ended.
pub fn Entry.waited_past(self, day: Date) -> Bool {
  @recorded.day <= day and (@closed.map(answer => answer.day > day) else true)
}

// The points that this entry had earned for `side` by the end of `day`.
pub fn Entry.points_for(self, side: Side, day: Date) -> Int {
  claim result
    == if @subject is :work(done)
        and @status is :confirmed
        and @recorded.side == side
        and @closed is some(answer)
        and answer.day <= day {
          Int(done.job.points)
        } else {
          0
        }

  :work(work) = @subject else return 0
  confirmation = @closed else return 0
  if @status is not :confirmed or confirmation.day > day or @recorded.side != side { return 0 }
  work.job.points
}

pub fn Entry.counts_on(self, day: Date) -> Bool { @points_for(@recorded.side, day) > 0 }
