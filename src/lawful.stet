// All that one change may do to the logbooks, for the proofs. None of this runs. Each mutation is
// proved to keep to it, and each rule in entry_rules.stet is proved to follow from it. That takes
// far less search than proving every rule of every mutation.
part of state

pub spec fn is_lawful_by(before: State, after: State, user_id: Str, now: Moment) -> Bool {
  opaque
  is_lawful(before, after)
    and is_signed_by(before, after, user_id, now)
    and proposes_no_job_twice(before, after)
    and settles_properly(before, after)
}

pub spec fn is_lawful(before: State, after: State) -> Bool {
  (every id: Text {
    every number: Int { is_lawful_at(before, after, id, number) }
  }) and keeps_awards(before, after)
}

pub spec fn keeps_awards(before: State, after: State) -> Bool {
  every job: (Text, Int) {
    before.awards.row(job) is none or after.awards.row(job) == before.awards.row(job)
  }
}

// An entry stays as it is, or is written, or has its wait ended.
pub spec fn is_lawful_at(before: State, after: State, id: Str, number: Int) -> Bool {
  if is_untouched(before, after, id, number) { return true }
  saved = after.entry_at(id, number) else return false
  if before.entries.row((id, number)) is none {
    return number == before.next_number(id) and may_write(before, after, id, saved)
  }

  before.entry_at(id, number) is some(waiting)
    and waiting.status is :waiting
    and saved.subject == waiting.subject
    and saved.recorded == waiting.recorded
    and may_close(before, after, id, number, saved)
}

pub spec fn State.next_number(self, id: Str) -> Int { @entries.count_in(:under(id)) + 1 }

pub spec fn is_untouched(before: State, after: State, id: Str, number: Int) -> Bool {
  identical(after.entries.row((id, number)), before.entries.row((id, number)))
}

spec fn may_write(before: State, after: State, id: Str, saved: Entry) -> Bool {
  saved.status is :waiting and match saved.subject {
    :terms(_) => ends_proposals(before, after, id)
    :work(work) => work.done_on <= saved.recorded.day
    :cutting(cutting) =>
      cutting.cut_on <= saved.recorded.day and before.had_terms_on(id, cutting.cut_on)
    :correction(correction) => before.may_correct(id, correction)
    :settlement(settlement) => settlement.last_day < saved.recorded.day
  }
}

spec fn may_close(before: State, after: State, id: Str, number: Int, saved: Entry) -> Bool {
  closed = saved.closed else return false
  is_own_side = closed.side == saved.recorded.side
  is_across = not is_own_side and closed.user_id != saved.recorded.user_id
  match saved.status {
    :confirmed => is_across
      and before.may_confirm(id, saved.subject, closed.day)
      and if saved.subject is :work(work) { after.awards.row((id, work.job.id)) == number }
    :disputed => is_across
    :withdrawn => is_own_side
    :superseded => is_own_side or saved.subject is :terms(_)
    :waiting => false
  }
}

pub spec fn ends_proposals(before: State, after: State, id: Str) -> Bool {
  opaque
  every number: Int {
    if before.entry_at(id, number) is some(saved)
        and saved.subject is :terms(_)
        and saved.status is :waiting {
      after.entry_at(id, number) is some(ended) and ended.status is not :waiting
    }
  }
}

pub spec fn State.had_terms_on(self, id: Str, day: Date) -> Bool {
  opaque
  any book: Logbook {
    @has_logbook(id, book) and book.agreed_on() is some(first) and first <= day
  }
}

pub spec fn State.may_correct(self, id: Str, correction: Correction) -> Bool {
  opaque
  any book: Logbook {
    @has_logbook(id, book) and book.correction_refusal(correction) is none
  }
}

pub spec fn State.may_confirm(self, id: Str, subject: Subject, day: Date) -> Bool {
  opaque
  any book: Logbook {
    @has_logbook(id, book)
      and book.admits(subject)
      and not (subject is :work(_) and book.is_too_late_for(day))
  }
}

pub spec fn is_signed_by(before: State, after: State, user_id: Str, now: Moment) -> Bool {
  every id: Text {
    every number: Int {
      if not is_untouched(before, after, id, number) and after.entry_at(id, number) is some(saved) {
        before.signs_as(id, user_id, now, saved.closed else saved.recorded)
      }
    }
  }
}

pub spec fn State.signs_as(self, id: Str, user_id: Str, now: Moment, signed: Signature) -> Bool {
  signed.user_id == user_id
    and is_seated(@seats.row((id, user_id)), signed.side)
    and signed.at == now
    and signed.day == calendar.day_of(now)
    and signed.edition == @partnership_at(id)?.edition
}

// This isn't part of `is_lawful`, since `State.rules` can't require what rests on `unicode`'s code.
spec fn proposes_no_job_twice(before: State, after: State) -> Bool {
  every id: Text {
    every number: Int {
      is_untouched(before, after, id, number)
        or not is_proposal_with_repeat(before, id, after.entry_at(id, number))
    }
  }
}

spec fn is_proposal_with_repeat(before: State, id: Str, saved: Entry?) -> Bool {
  saved?.status == :waiting
    and saved?.subject is some(:terms(terms))
    and not before.may_list(id, terms)
}

pub spec fn State.may_list(self, id: Str, terms: Terms) -> Bool {
  opaque
  any book: Logbook {
    @has_logbook(id, book) and not terms.lists_a_job_twice(book.agreed_terms()?.jobs else [])
  }
}

// This isn't part of `is_lawful`, since `State.rules` can't require what rests on sums that might
// overflow.
spec fn settles_properly(before: State, after: State) -> Bool {
  every id: Text {
    every number: Int {
      is_untouched(before, after, id, number) or settles_properly_at(before, after, id, number)
    }
  }
}

spec fn settles_properly_at(before: State, after: State, id: Str, number: Int) -> Bool {
  saved = after.entry_at(id, number) else return true
  :settlement(settlement) = saved.subject else return true
  match saved.status {
    :waiting => before.may_settle(id, settlement, saved.recorded.day)
    :confirmed => before.may_pay(id, settlement) and touches_only(before, after, id, number)
    else => true
  }
}

pub spec fn State.may_settle(self, id: Str, settlement: Settlement, day: Date) -> Bool {
  opaque
  any book: Logbook { @has_logbook(id, book) and book.is_due(settlement, day) }
}

pub spec fn State.may_pay(self, id: Str, settlement: Settlement) -> Bool {
  opaque
  any book: Logbook { @has_logbook(id, book) and book.is_current(settlement) }
}

spec fn touches_only(before: State, after: State, id: Str, number: Int) -> Bool {
  every other: Int { other == number or is_untouched(before, after, id, other) }
}

// ## For proving that a mutation is lawful

// Whether `saved` was put at that number, and no other entry, seat or award changed.
pub spec fn puts_entry(before: State, after: State, id: Str, number: Int, saved: Entry) -> Bool {
  after.entries.differs_only_at(before.entries, (id, number))
    and identical(after.entry_at(id, number), some(saved))
    and identical(after.seats, before.seats)
    and identical(after.awards, before.awards)
}

// Whether it was waiting, and has been superseded by someone who may do that.
pub spec fn sets_aside(
  before: State,
  after: State,
  id: Str,
  number: Int,
  signed: Signature,
) -> Bool {
  saved = before.entry_at(id, number) else return false
  saved.status is :waiting
    and (saved.subject is :terms(_) or saved.recorded.side == signed.side)
    and after.entry_at(id, number)
      == Entry { ..saved, status: :superseded, closed: signed, reason: "" }
}

// For a mutation that signs one entry, and may supersede others in the same logbook.
pub proof fn signing_is_lawful(
  before: State,
  after: State,
  id: Str,
  number: Int,
  signed: Signature,
) {
  require before.signs_as(id, signed.user_id, signed.at, signed)
  require after.entry_at(id, number) is some(saved) and (saved.closed else saved.recorded) == signed
  require is_lawful_at(before, after, id, number) and settles_properly_at(before, after, id, number)
  require keeps_awards(before, after)
    and not is_proposal_with_repeat(before, id, after.entry_at(id, number))
  require every key: (Text, Int) {
    is_untouched(before, after, key.0, key.1)
      or (key.0 == id and (key.1 == number or sets_aside(before, after, id, key.1, signed)))
  }

  claim is_lawful_by(before, after, signed.user_id, signed.at)
}

// Whether it's a cutting that was waiting, and has been confirmed by someone who may do that.
pub spec fn confirms_cutting(
  before: State,
  after: State,
  id: Str,
  number: Int,
  signed: Signature,
) -> Bool {
  saved = before.entry_at(id, number) else return false
  saved.status is :waiting
    and saved.subject is :cutting(_)
    and saved.recorded.side != signed.side
    and saved.recorded.user_id != signed.user_id
    and after.entry_at(id, number)
      == Entry { ..saved, status: :confirmed, closed: signed, reason: "" }
}

// For a mutation that confirms any number of cuttings in one logbook, and does nothing else.
pub proof fn confirming_cuttings_is_lawful(
  before: State,
  after: State,
  id: Str,
  book: Logbook,
  signed: Signature,
) {
  require before.signs_as(id, signed.user_id, signed.at, signed)
  require before.has_logbook(id, book) and keeps_awards(before, after)
  require every key: (Text, Int) {
    is_untouched(before, after, key.0, key.1)
      or (key.0 == id and confirms_cutting(before, after, id, key.1, signed))
  }

  claim is_lawful_by(before, after, signed.user_id, signed.at)
}

pub proof fn logbook_is_unique(db: State, id: Str, one: Logbook, other: Logbook) {
  about db.has_logbook(id, one), db.has_logbook(id, other)
  claim if db.has_logbook(id, one) and db.has_logbook(id, other) { identical(one, other) }
}
