// The agreed jobs, and each side's claims to have done them.
import calls { Seen }
import time { Date }
import server/backend { Tx, User }
import ../share/calendar
import ../share/side { Side }
import ./access
import ./entry { Note, Work }
import ./shown { ShownEntry }
import ./signing { signature }
import ./state { State, is_lawful_by, signing_is_lawful }
import ./terms { Job }

// A job is contested while both sides' claims are waiting.
pub type Progress = open | claimed(Side) | contested | awarded(Side)

// `claims` has every entry for the job, including those that came to nothing.
pub data ListedJob { job: Job, progress: Progress, claims: List<ShownEntry>, may_record: Bool }

export query list(user: User, db: State, id: Text) -> List<ListedJob> {
  partner = access.partner(db, user.id, id)
  book = partner.logbook(db)
  agreed = book.agreed_terms() else return []
  agreed.jobs.sorted_by(job => job.year).map(job => {
    claims = shown.entries_where(db, partner, book, it => it.is_claim_to(job.id))
    may_record = partner.claim_refusal(book, job.id) is none
    ListedJob { job, progress: progress_of(claims), claims, may_record }
  })
}

fn progress_of(claims: [ShownEntry]) -> Progress {
  if claims.first_where(it => it.status is :confirmed) is some(award) {
    return :awarded(award.recorded.side)
  }

  match claims.filter(it => it.status is :waiting) {
    [] => :open
    [only] => :claimed(only.recorded.side)
    else => :contested
  }
}

// An amendment may have changed the job's points since the person saw it.
export mutation record(
  edit db: State,
  edit tx: Tx,
  id: Text,
  seen: Seen<Job>,
  done_on: Date,
  note: Note,
) {
  claim if succeeds { is_lawful_by(old db, db, tx.user_id, tx.now) }

  partner = access.partner(db, tx.user_id, id)
  book = partner.logbook(db)
  job = book.agreed_jobs().first_where(it => it.id == seen.value.id)
    else fail calls.invalid("That job isn't in the agreement.")
  seen.check_unchanged(job)
  if partner.claim_refusal(book, job.id) is some(refusal) { fail refusal }
  if done_on > calendar.day_of(tx.now) {
    fail calls.invalid("That day hasn't come yet.", field: "done_on")
  }

  if done_on.year < calendar.earliest_year {
    fail calls.invalid("Check the year.", field: "done_on")
  }

  signing.record(edit db, edit tx, partner, :work(Work { job, done_on, note }))
  proof signing_is_lawful(old db, db, id, (old db).next_number(id), signature(partner, tx.now))
}
