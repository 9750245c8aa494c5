// Proposing the terms, and amending them later.
import calls { Edit }
import server/backend { Tx, User }
import ./access
import ./logbook { Logbook }
import ./shown { ShownEntry }
import ./signing { signature }
import ./spelling
import ./state { State, is_lawful_by, signing_is_lawful }
import ./terms { Job, Terms }

// `proposal` is the latest one, unless that's the one in force. A new one starts from `draft`.
// `revision` goes up each time that `draft` changes, even back, and when terms are first agreed.
pub data Agreement { in_force: ShownEntry?, proposal: ShownEntry?, draft: Terms?, revision: Int }

export query current(user: User, db: State, id: Text) -> Agreement {
  partner = access.partner(db, user.id, id)
  book = partner.logbook(db)
  versions = shown.entries_where(db, partner, book, it => it.subject is :terms(_))
  are_agreed = versions.any(it => it.status is :confirmed)
  drafts = starting_points(book)
  Agreement {
    in_force: versions.last_where(it => it.status is :confirmed),
    proposal: if versions.last()?.status != :confirmed { versions.last() } else { none },
    draft: drafts.last(),
    revision: count_changes(drafts) + if are_agreed { 1 } else { 0 },
  }
}

// The terms that a new proposal would have started from, all through the logbook, so the last is
// today's. That's the proposal that's waiting, or else the terms in force, or else the last that
// fell through. Only one waits at a time, so each was closed before the next was written.
fn starting_points(book: Logbook) -> List<read Terms> {
  var points = List<read Terms>(), agreed: read Terms? = none
  for saved in book.entries {
    :terms(proposed) = saved.subject else continue
    points.push(proposed)
    if saved.status is :confirmed { agreed = proposed }
    if saved.status is :disputed | :withdrawn and agreed is some(in_force) { points.push(in_force) }
  }

  points
}

// The first one counts as a change too.
fn count_changes(points: [read Terms]) -> Int {
  var changes = 0
  for at, terms in points {
    if at == 0 or terms != points[at - 1] { changes += 1 }
  }

  changes
}

// Each proposal holds a whole list of jobs, so these are limited more tightly than other entries.
const max_proposals_per_side = 100

// This takes the place of any proposal that's waiting, whichever side made it.
export mutation propose(edit db: State, edit tx: Tx, id: Text, change: Edit<Terms?>) -> Terms? {
  claim if succeeds { is_lawful_by(old db, db, tx.user_id, tx.now) }

  partner = access.partner(db, tx.user_id, id)
  book = partner.logbook(db)
  own_proposals =
    book.entries.count(it => it.subject is :terms(_) and it.recorded.side == partner.side)
  if own_proposals >= max_proposals_per_side {
    fail calls.invalid("Your side can't make any more proposals.")
  }

  proposed = change.over(starting_points(book).last()) else fail calls.invalid("Fill in the terms.")
  check_names(proposed, book.agreed_jobs())
  if book.agreed_terms() == proposed { fail calls.invalid("Those terms are already in force.") }
  check_amendment(book, proposed)

  signing.supersede(edit db, tx, partner, it => it.subject is :terms(_))
  signing.record(edit db, edit tx, partner, :terms(proposed))

  // The new proposal may be written because none is left waiting.
  prove state.ends_proposals(old db, db, id)
  prove state.is_lawful_at(old db, db, id, (old db).next_number(id))
  proof signing_is_lawful(old db, db, id, (old db).next_number(id), signature(partner, tx.now))
  proposed
}

// `JobTitle` can't refuse every blank name, since one may have been saved already.
fn check_names(proposed: Terms, in_force: [Job]) {
  for at, job in proposed.jobs {
    if spelling.is_blank(job.title) and not job.is_named_so_in(in_force) {
      fail calls.invalid("Name the job, in up to 80 characters.", field: "jobs[{at}].title")
    }
  }

  if proposed.repeats_a_job(in_force) {
    fail calls.invalid("Two jobs in the same year have the same name.")
  }
}

pub fn check_amendment(book: Logbook, proposed: Terms) {
  agreed = book.agreed_terms() else return
  if not proposed.has_same_basis(agreed) {
    fail calls.invalid("The land's points and the minimum share can't change once they're agreed.")
  }

  if book.job_disturbed_by(proposed) is some(job) {
    fail calls.invalid(`Work has been recorded for {job}, so that job can't be changed or dropped.`)
      .with_value("job", "{job.title} ({job.year})")
  }
}
