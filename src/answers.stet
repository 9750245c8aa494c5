// What can be done to an entry that's waiting. An entry is never edited, so its number is enough to
// say what the person saw.
import calls
import time { Date }
import server/backend { Tx }
import ../share/calendar
import ../share/side { Side }
import ./access { Partner }
import ./agreement
import ./entry { Entry, Reason, Signature, Subject }
import ./logbook { Logbook }
import ./notices
import ./signing { signature }
import ./state { State, is_lawful_by, is_untouched, signing_is_lawful }
import ./terms { Job }

export mutation confirm(edit db: State, edit tx: Tx, id: Text, number: Int) {
  claim if succeeds { is_lawful_by(old db, db, tx.user_id, tx.now) }

  // `confirm_day` claims the same of each of its cuttings, so both ways leave the same logbook.
  claim if succeeds and (old db).entry_at(id, number)?.subject is some(:cutting(_)) {
    is_confirmed_by(old db, db, id, number, tx.user_id, tx.now) and every key: (Text, Int) {
      key == (id, number) or is_untouched(old db, db, key.0, key.1)
    }
  }

  partner = access.partner(db, tx.user_id, id)
  subject = partner.entry_to(:answer, db, number).subject
  book = partner.logbook(db)
  check_admitted(book, subject)
  if subject is :work(_) and book.is_too_late_for(calendar.day_of(tx.now)) {
    fail calls.invalid(
      "The server's date is behind the logbook's, so this would change a division that's final. Try again later."
    )
  }

  if subject is :settlement(settlement) and not book.is_current(settlement) {
    fail calls.invalid(
      "A cutting in this settlement has been corrected since it was recorded, so it can only be disputed or withdrawn."
    )
  }

  signing.close(edit db, tx, partner, number, :confirmed)
  if subject is :work(work) { award_job(edit db, tx, partner, work.job, number) }
  proof signing_is_lawful(old db, db, id, number, signature(partner, tx.now))
}

// More may have been recorded or agreed while the entry waited.
fn check_admitted(book: Logbook, subject: Subject) {
  claim succeeds == book.admits(subject)

  if subject is :terms(terms) { agreement.check_amendment(book, terms) }
  if subject is :work(work) and not book.has_agreed(work.job) {
    fail calls.invalid("That job isn't in the agreement.")
  }
}

fn award_job(edit db: State, tx: Tx, partner: Partner, job: Job, number: Int) {
  key = (partner.partnership_id, job.id)
  if db.awards.has(key) {
    fail calls.invalid("That job's points have already been awarded.")
  }

  db.awards.insert(key, number)

  // To confirm the other side's claim to a job is to give up one's own.
  signing.supersede(edit db, tx, partner, it => {
    it.is_claim_to(job.id) and it.recorded.side == partner.side
  })
}

// `numbers` are the cuttings that the question covered, so one that came after it stays waiting.
export mutation confirm_day(edit db: State, edit tx: Tx, id: Text, day: Date, numbers: Set<Int>) {
  claim if succeeds { is_lawful_by(old db, db, tx.user_id, tx.now) }
  claim succeeds
    == ((old db).side_of(id, tx.user_id) is some(side)
      and every number in numbers { awaits(old db, id, number, day, tx.user_id, side) })

  // It signs them all or none, and nothing else.
  claim if succeeds {
    every number in numbers { is_confirmed_by(old db, db, id, number, tx.user_id, tx.now) }
  }

  claim every key: (Text, Int) {
    (succeeds and key.0 == id and numbers.has(key.1)) or is_untouched(old db, db, key.0, key.1)
  }

  partner = access.partner(db, tx.user_id, id)
  book = partner.logbook(db)
  for number in numbers { partner.check_may_confirm_with(day, book, number) }

  prove every number in numbers { awaits(db, id, number, day, tx.user_id, partner.side) }
  spec signed = signature(partner, tx.now)
  for number in numbers {
    invariant identical(db.seats, (old db).seats) and identical(db.awards, (old db).awards)
    invariant every key: (Text, Int) {
      if key.0 == id and numbers.has(key.1) and not _rest.has(key.1) {
        state.confirms_cutting(old db, db, id, key.1, signed)
      } else {
        is_untouched(old db, db, key.0, key.1)
      }
    }

    signing.close(edit db, tx, partner, number, :confirmed)
  }

  proof state.confirming_cuttings_is_lawful(old db, db, id, book, signed)
}

// Whether it's a cutting of that day, which is waiting for this person's answer.
spec fn awaits(db: State, id: Str, number: Int, day: Date, user_id: Str, side: Side) -> Bool {
  saved = db.entry_at(id, number) else return false
  saved.subject is :cutting(cutting)
    and cutting.cut_on == day
    and saved.status is :waiting
    and saved.recorded.side != side
    and saved.recorded.user_id != user_id
}

// Whether the entry has gained this person's confirmation, and is otherwise as it was.
spec fn is_confirmed_by(
  before: State,
  after: State,
  id: Str,
  number: Int,
  user_id: Str,
  now: Moment,
) -> Bool {
  saved = before.entry_at(id, number) else return false
  side = before.side_of(id, user_id) else return false
  edition = before.partnership_at(id)?.edition else return false
  closed = Signature { user_id, side, at: now, day: calendar.day_of(now), edition }
  after.entry_at(id, number) == Entry { ..saved, status: :confirmed, closed, reason: "" }
}

export mutation dispute(edit db: State, edit tx: Tx, id: Text, number: Int, reason: Reason) {
  claim if succeeds { is_lawful_by(old db, db, tx.user_id, tx.now) }

  partner = access.partner(db, tx.user_id, id)
  _ = partner.entry_to(:answer, db, number)
  signing.close(edit db, tx, partner, number, :disputed, reason: reason)
  notices.tell_other_side(edit db, edit tx, partner, :disputed)
  proof signing_is_lawful(old db, db, id, number, signature(partner, tx.now))
}

export mutation withdraw(edit db: State, edit tx: Tx, id: Text, number: Int) {
  claim if succeeds { is_lawful_by(old db, db, tx.user_id, tx.now) }

  partner = access.partner(db, tx.user_id, id)
  _ = partner.entry_to(:withdraw, db, number)
  signing.close(edit db, tx, partner, number, :withdrawn)
  proof signing_is_lawful(old db, db, id, number, signature(partner, tx.now))
}
