// Proposing the terms, and amending them later.
import calls { Edit }
import server/backend { Tx, User }
import ./access
import ./logbook { Logbook }
import ./names
import ./shown { ShownEntry }
import ./signing { signature }
import ./state { State, is_lawful_by, signing_is_lawful }
import ./terms { Job, Terms }

// `proposal` is the latest one, unless that's the one in force. A new one starts from `draft`.
// `revision` goes up each time that `draft` changes, even back, and when terms are first agreed.
pub data Agreement { in_force: ShownEntry?, proposal: ShownEntry?, draft: Terms?, revision: Int }

export query current(user: User, db: State, id: Text) -> Agreement {
  partner = access.partner(db, user.id, id)
  book = partner.logbook(db)
  versions = shown.entries_where(db, partner, book, it => it.subject is :terms(_))
  Agreement {
    in_force: versions.last_where(it => it.status is :confirmed),
    proposal: if versions.last()?.status != :confirmed { versions.last() } else { none },
    draft: starting_point(book),
    revision: revision_of(book),
  }
}

// That's the proposal that's waiting, or else the terms in force, or else the last that fell
// through.
fn starting_point(book: Logbook) -> Terms? {
  latest = try book.entries.last_where(it => it.subject is :terms(_))
  if latest.status is :waiting { return latest.terms() }
  book.agreed_terms() else latest.terms()
}

// Only one proposal waits at a time, so each was closed before the next was written. None has the
// terms that were then in force, so going back to those is always a change.
fn revision_of(book: Logbook) -> Int {
  var revision = 0, draft: Terms? = none, agreed: Terms? = none
  for saved in book.entries {
    terms = saved.terms() else continue
    if draft != terms { revision += 1 }
    draft = terms
    if saved.status is :confirmed {
      if agreed is none { revision += 1 }
      agreed = terms
    } else if saved.status is :disputed | :withdrawn and agreed is not none {
      revision += 1
      draft = agreed
    }
  }

  revision
}

// Each proposal holds a whole list of jobs, so these are limited more tightly than other entries.
const max_proposals_per_side = 100

// This takes the place of any proposal that's waiting, whichever side made it.
export mutation propose(edit db: State, edit tx: Tx, id: Text, change: Edit<Terms?>) -> Terms? {
  claim if succeeds { is_lawful_by(old db, db, tx.user_id, tx.now) }

  partner = access.partner(db, tx.user_id, id)
  book = partner.logbook(db)
  own_proposals =
    book.entries.count(it => it.subject is :terms(_) and it.recorded.side == partner.side)
  if own_proposals >= max_proposals_per_side {
    fail calls.invalid("Your side can't make any more proposals.")
  }

  proposed = change.over(starting_point(book)) else fail calls.invalid("Fill in the terms.")
  check_names(proposed, book.agreed_jobs())
  if book.agreed_terms() == proposed { fail calls.invalid("Those terms are already in force.") }
  check_amendment(book, proposed)

  signing.supersede(edit db, tx, partner, it => it.subject is :terms(_))
  signing.record(edit db, edit tx, partner, :terms(proposed))

  // The new proposal may be written because none is left waiting.
  prove state.ends_proposals(old db, db, id)
  prove state.is_lawful_at(old db, db, id, (old db).next_number(id))
  proof signing_is_lawful(old db, db, id, (old db).next_number(id), signature(partner, tx.now))
  proposed
}

// `JobTitle` can't refuse every blank name, since one may have been saved already.
fn check_names(proposed: Terms, in_force: [Job]) {
  for at, job in proposed.jobs {
    if names.is_blank(job.title) and not job.is_named_so_in(in_force) {
      fail calls.invalid("Name the job, in up to 80 characters.", field: "jobs[{at}].title")
    }
  }

  if proposed.repeats_a_job(in_force) {
    fail calls.invalid("Two jobs in the same year have the same name.")
  }
}

pub fn check_amendment(book: Logbook, proposed: Terms) {
  agreed = book.agreed_terms() else return
  if not proposed.has_same_basis(agreed) {
    fail calls.invalid("The land's points and the minimum share can't change once they're agreed.")
  }

  if book.job_disturbed_by(proposed) is some(job) {
    fail calls.invalid(`Work has been recorded for {job}, so that job can't be changed or dropped.`)
      .with_value("job", "{job.title} ({job.year})")
  }
}
