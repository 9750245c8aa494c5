// The rules about a logbook. `State.rules` applies them to every change.
part of state

fn apply_entry_rules(before: State, after: State, edit tx: saved_state.Tx) {
  (user_id, now) = (tx.user_id, tx.now)

  kept_history = tx.keeps_rule("the logbook is never rewritten", keeps_history(before, after))
  proved require kept_history

  kept_signatures = tx.keeps_rule(
    "people sign in their own name, on the day",
    signs_honestly(before, after, user_id, now),
  )
  proved require kept_signatures

  kept_answers =
    tx.keeps_rule("only the other side answers an entry", answers_across(before, after))
  proved require kept_answers

  kept_awards = tx.keeps_rule("a job's points are awarded only once", awards_once(before, after))
  proved require kept_awards

  kept_dates = tx.keeps_rule("nothing is dated in the future", dates_nothing_ahead(before, after))
  proved require kept_dates

  kept_settled = tx.keeps_rule("no timber is settled twice", settles_once(before, after))
  proved require kept_settled

  kept_agreement =
    tx.keeps_rule("what's confirmed fits the agreement", follows_agreement(before, after))
  proved require kept_agreement

  kept_one_proposal =
    tx.keeps_rule("only one proposal waits at a time", leaves_one_proposal(before, after))
  proved require kept_one_proposal

  kept_jobs_distinct = tx.keeps_rule("no job is listed twice", lists_jobs_once(before, after))
  proved require kept_jobs_distinct

  kept_terms_first =
    tx.keeps_rule("terms are agreed before any cutting", cuts_under_terms(before, after))
  proved require kept_terms_first

  kept_divisions =
    tx.keeps_rule("a division is final at midnight", spares_final_divisions(before, after))
  proved require kept_divisions

  kept_corrections = tx.keeps_rule(
    "a confirmed cutting has one correction at a time",
    corrects_properly(before, after),
  )
  proved require kept_corrections

  kept_lines =
    tx.keeps_rule("one settlement waits, for just what's due", lists_what_is_due(before, after))
  proved require kept_lines
}

// A new entry goes at the end and waits. All that can then happen to it is to be closed, once.
fn keeps_history(before: State, after: State) -> Bool {
  claim if is_lawful(before, after) { result }

  after.entries.all_changes(before.entries, ((id, number), old_row, new_row) => {
    stored = new_row else return false
    if stored.owner != id { return false }
    saved = opened(stored)
    earlier =
      old_row else return saved.status is :waiting and number == before.entries.count_under(id) + 1
    previous = opened(earlier)
    previous.status is :waiting
      and saved.subject == previous.subject
      and saved.recorded == previous.recorded
  })
}

fn signs_honestly(before: State, after: State, user_id: Str, now: Moment) -> Bool {
  claim if is_lawful_by(before, after, user_id, now) { result }

  all_signed(before, after, (id, _, saved) => {
    latest = saved.closed else saved.recorded
    latest.user_id == user_id
      and latest.side == before.side_of(id, user_id)
      and latest.at == now
      and latest.day == calendar.day_of(now)
      and latest.edition == before.edition(private_rows.read_as(id))
  })
}

fn answers_across(before: State, after: State) -> Bool {
  claim if is_lawful(before, after) { result }

  all_signed(before, after, (_, _, saved) => {
    closed = saved.closed else return true
    match saved.status {
      :confirmed | :disputed =>
        closed.side != saved.recorded.side and closed.user_id != saved.recorded.user_id
      :withdrawn => closed.side == saved.recorded.side
      // Either side can replace a proposal, but only a dispute rejects any other entry of the
      // other side's.
      :superseded => saved.subject is :terms(_) or closed.side == saved.recorded.side
      :waiting => true
    }
  })
}

// Confirmed work has to be the entry that `awards` names for its job, and that never changes.
fn awards_once(before: State, after: State) -> Bool {
  claim if is_lawful(before, after) { result }

  is_named = all_signed(before, after, (id, number, saved) => {
    :work(work) = saved.subject else return true
    saved.status is not :confirmed or after.awards.get((id, work.job.id)) == number
  })

  is_named and after.awards.all_old_rows(before.awards, _ => false)
}

fn dates_nothing_ahead(before: State, after: State) -> Bool {
  claim if is_lawful(before, after) { result }

  all_written(before, after, (_, saved) => match saved.subject {
    :terms(_) | :correction(_) => true
    :work(work) => work.done_on <= saved.recorded.day
    :cutting(cutting) => cutting.cut_on <= saved.recorded.day
    :settlement(settlement) => settlement.last_day < saved.recorded.day
  })
}

// `admits` claims to take any cutting, so this needn't read the logbook for each load of a day.
fn follows_agreement(before: State, after: State) -> Bool {
  claim if is_lawful(before, after) { result }

  all_confirmed(before, after, (id, saved) => {
    saved.subject is :cutting(_) or before.logbook_of(id).admits(saved.subject)
  })
}

// `signs_honestly` dates a confirmation by the server's clock. This is for when that goes back.
fn spares_final_divisions(before: State, after: State) -> Bool {
  claim if is_lawful(before, after) { result }

  all_confirmed(before, after, (id, saved) => {
    answer = saved.closed else return true
    saved.subject is not :work(_) or not before.logbook_of(id).is_too_late_for(answer.day)
  })
}

// `Logbook.agreed_terms` relies on this. An older proposal that was confirmed after a newer one
// would never come into force. By `keeps_history`, a change adds at most one entry to a logbook.
fn leaves_one_proposal(before: State, after: State) -> Bool {
  claim if is_lawful(before, after) { result }

  all_written(before, after, (id, saved) => {
    saved.subject is not :terms(_) or closes_proposals(before, after, id)
  })
}

fn closes_proposals(before: State, after: State, id: Str) -> Bool {
  claim if ends_proposals(before, after, id) { result }

  for index, saved in before.logbook_of(id).entries {
    if is_open_proposal(saved) and after.status_of(id, index + 1) == :waiting { return false }
  }

  true
}

fn State.status_of(self, id: Str, number: Int) -> Status? {
  opened(try @entries.get((id, number))).status
}

fn is_open_proposal(saved: Entry) -> Bool {
  saved.subject is :terms(_) and saved.status is :waiting
}

fn lists_jobs_once(before: State, after: State) -> Bool {
  claim if is_lawful(before, after) and proposes_no_job_twice(before, after) { result }

  all_written(before, after, (id, saved) => {
    :terms(terms) = saved.subject else return true
    not terms.repeats_a_job(before.logbook_of(id).agreed_jobs())
  })
}

// Otherwise there would be no land's points or minimum to divide it by.
fn cuts_under_terms(before: State, after: State) -> Bool {
  claim if is_lawful(before, after) { result }

  all_written(before, after, (id, saved) => {
    :cutting(cutting) = saved.subject else return true
    before.logbook_of(id).agreed_on() is some(day) and day <= cutting.cut_on
  })
}

// `Logbook.correction_of` relies on this, as `agreed_terms` does on `leaves_one_proposal`.
fn corrects_properly(before: State, after: State) -> Bool {
  claim if is_lawful(before, after) { result }

  all_written(before, after, (id, saved) => {
    :correction(correction) = saved.subject else return true
    before.logbook_of(id).correction_refusal(correction) is none
  })
}

fn lists_what_is_due(before: State, after: State) -> Bool {
  claim if is_lawful(before, after) and settles_properly(before, after) { result }

  all_written(before, after, (id, saved) => {
    :settlement(settlement) = saved.subject else return true
    before.logbook_of(id).is_due(settlement, saved.recorded.day)
  })
}

// This looks at the logbook as the change leaves it.
fn settles_once(before: State, after: State) -> Bool {
  claim if is_lawful(before, after) and settles_properly(before, after) { result }

  proof no_timber_is_settled_twice(before, after)
  all_confirmed(before, after, (id, saved) => {
    :settlement(settlement) = saved.subject else return true
    after.logbook_of(id).is_square_on(settlement)
  })
}

// ## For writing a rule

// Tests each entry that a change has written or closed, with its partnership's id and its number.
fn all_signed(before: State, after: State, rule: fn(Text, Int, Entry) -> Bool) -> Bool {
  after.entries.all_changes(before.entries, ((id, number), _, changed) => {
    stored = changed else return true
    rule(id, number, opened(stored))
  })
}

// Tests each new entry. By `keeps_history`, those are the ones that a change leaves waiting.
fn all_written(before: State, after: State, rule: fn(Text, Entry) -> Bool) -> Bool {
  all_signed(before, after, (id, _, saved) => saved.status is not :waiting or rule(id, saved))
}

fn all_confirmed(before: State, after: State, rule: fn(Text, Entry) -> Bool) -> Bool {
  all_signed(before, after, (id, _, saved) => saved.status is not :confirmed or rule(id, saved))
}

// This copies every entry, so a rule calls it only once it has found an entry of its kind.
fn State.logbook_of(self, id: Str) -> Logbook { @logbook(private_rows.read_as(id)) }

fn opened<T: Copy + Owned>(stored: Private<T>) -> T {
  stored.read(private_rows.read_as(stored.owner)) else panic("its owner can read it")
}
