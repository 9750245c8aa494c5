// What can be done to an entry that's waiting. An entry is never edited, so its number is enough to
// say what the person saw.
import calls
import time { Date }
import server/backend { Tx }
import ../share/calendar
import ./access { Partner }
import ./agreement
import ./entry { Reason, Subject }
import ./logbook { Logbook }
import ./notices
import ./signing { signature }
import ./state { State, is_lawful_by, signing_is_lawful }
import ./terms { Job }

export mutation confirm(edit db: State, edit tx: Tx, id: Text, number: Int) {
  claim if succeeds { is_lawful_by(old db, db, tx.user_id, tx.now) }

  partner = access.partner(db, tx.user_id, id)
  subject = partner.entry_to(:answer, db, number).subject
  book = partner.logbook(db)
  check_admitted(book, subject)
  if subject is :work(_) and book.is_too_late_for(calendar.day_of(tx.now)) {
    fail calls.invalid(
      "The server's date is behind the logbook's, so this would change a division that's final. Try again later."
    )
  }

  if subject is :settlement(settlement) and not book.is_current(settlement) {
    fail calls.invalid(
      "A cutting in this settlement has been corrected since it was recorded, so it can only be disputed or withdrawn."
    )
  }

  signing.close(edit db, tx, partner, number, :confirmed)
  if subject is :work(work) { award_job(edit db, tx, partner, work.job, number) }
  proof signing_is_lawful(old db, db, id, number, signature(partner, tx.now))
}

// More may have been recorded or agreed while the entry waited.
fn check_admitted(book: Logbook, subject: Subject) {
  claim succeeds == book.admits(subject)

  if subject is :terms(terms) { agreement.check_amendment(book, terms) }
  if subject is :work(work) and not book.has_agreed(work.job) {
    fail calls.invalid("That job isn't in the agreement.")
  }
}

fn award_job(edit db: State, tx: Tx, partner: Partner, job: Job, number: Int) {
  key = (partner.partnership_id, job.id)
  if db.awards.has(key) {
    fail calls.invalid("That job's points have already been awarded.")
  }

  db.awards.insert(key, number)

  // To confirm the other side's claim to a job is to give up one's own.
  signing.supersede(edit db, tx, partner, it => {
    it.is_claim_to(job.id) and it.recorded.side == partner.side
  })
}

// `numbers` are the cuttings that the question covered, so one that came after it stays waiting.
export mutation confirm_day(edit db: State, edit tx: Tx, id: Text, day: Date, numbers: Set<Int>) {
  partner = access.partner(db, tx.user_id, id)
  book = partner.logbook(db)
  for number in numbers { partner.check_may_confirm_with(day, book, number) }
  for number in numbers { signing.close(edit db, tx, partner, number, :confirmed) }
}

export mutation dispute(edit db: State, edit tx: Tx, id: Text, number: Int, reason: Reason) {
  claim if succeeds { is_lawful_by(old db, db, tx.user_id, tx.now) }

  partner = access.partner(db, tx.user_id, id)
  _ = partner.entry_to(:answer, db, number)
  signing.close(edit db, tx, partner, number, :disputed, reason: reason)
  notices.tell_other_side(edit db, edit tx, partner, :disputed)
  proof signing_is_lawful(old db, db, id, number, signature(partner, tx.now))
}

export mutation withdraw(edit db: State, edit tx: Tx, id: Text, number: Int) {
  claim if succeeds { is_lawful_by(old db, db, tx.user_id, tx.now) }

  partner = access.partner(db, tx.user_id, id)
  _ = partner.entry_to(:withdraw, db, number)
  signing.close(edit db, tx, partner, number, :withdrawn)
  proof signing_is_lawful(old db, db, id, number, signature(partner, tx.now))
}
