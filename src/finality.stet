// Proves that once a cutting's day is over, no change can alter how it's divided, or hide the work
// that was waiting then.
part of state

// `earlier` and `later` are one partnership's logbook, as it's saved before and after a change.
// The end of `State.rules` has the first `require` proved of every change.
pub proof fn divisions_are_final(
  before: State,
  after: State,
  user_id: Str,
  now: Moment,
  id: Str,
  earlier: Logbook,
  later: Logbook,
  day: Date,
) {
  require is_lawful(before, after) and is_signed_by(before, after, user_id, now)
  require before.has_logbook(id, earlier) and after.has_logbook(id, later)
  require is_over(day, earlier, now)
  claim if earlier.standing_on(day) is some(held) { later.standing_on(day) == held }

  lawful_confirmations_fit(before, after, user_id, now, id, earlier, later)
  prove every side: Side { same_points(earlier.entries, later.entries, side, day) }
  sums_agree(earlier.entries, later.entries, :grower, day)
  sums_agree(earlier.entries, later.entries, :mill, day)
  basis_is_kept(earlier, later, calendar.day_of(now))
}

// By the clock, or else, for a cutting's day, by a later signature.
spec fn is_over(day: Date, book: Logbook, now: Moment) -> Bool {
  day < calendar.day_of(now)
    or (book.is_signed_after(day)
      and any entry in book.entries { logbook.day_cut_by(entry) == day })
}

// Whatever is newly confirmed is dated `today`, and was fit to be confirmed then.
spec fn confirms_only_what_fits(earlier: Logbook, later: Logbook, today: Date) -> Bool {
  confirms_only(earlier.entries, later.entries, (_, saved) => {
    saved.closed?.day == today
      and earlier.admits(saved.subject)
      and not (saved.subject is :work(_) and earlier.is_too_late_for(today))
  })
}

proof fn lawful_confirmations_fit(
  before: State,
  after: State,
  user_id: Str,
  now: Moment,
  id: Str,
  earlier: Logbook,
  later: Logbook,
) {
  require is_lawful(before, after) and is_signed_by(before, after, user_id, now)
  require before.has_logbook(id, earlier) and after.has_logbook(id, later)
  claim confirms_only_what_fits(earlier, later, calendar.day_of(now))

  prove every number: Int { is_lawful_at(before, after, id, number) }
  prove is_lawful_at(before, after, id, earlier.entries.size)
  prove earlier.entries.size <= later.entries.size
}

spec fn same_points(earlier: [Entry], later: [Entry], side: Side, day: Date) -> Bool {
  earlier.size <= later.size and every at, saved in later {
    saved.points_for(side, day)
      == if at < earlier.size { earlier[at].points_for(side, day) } else { 0 }
  }
}

proof fn sums_agree(earlier: [Entry], later: [Entry], side: Side, day: Date) {
  require same_points(earlier, later, side, day)
  claim later.sum(entry => entry.points_for(side, day))
    == earlier.sum(entry => entry.points_for(side, day))

  if later.size > 0 {
    sums_agree(earlier[..min(earlier.size, later.size - 1)], later[..later.size - 1], side, day)
  }
}

proof fn basis_is_kept(earlier: Logbook, later: Logbook, today: Date) {
  require confirms_only_what_fits(earlier, later, today)
  claim if earlier.agreed_terms() is some(agreed) {
    later.agreed_terms() is some(terms)
      and terms.land_points == agreed.land_points
      and terms.minimum_share == agreed.minimum_share
  }
}

// Whether it's work that was still waiting when `day` ended.
pub spec fn was_stalled(saved: Entry, day: Date) -> Bool {
  :work(_) = saved.subject else return false
  saved.recorded.day <= day and if saved.closed is some(answer) { day < answer.day }
}

// As in `divisions_are_final`, the first `require` is proved of every change.
pub proof fn stalled_work_stays_so(
  before: State,
  after: State,
  user_id: Str,
  now: Moment,
  id: Str,
  number: Int,
  day: Date,
) {
  require is_lawful(before, after) and is_signed_by(before, after, user_id, now)
  require day < calendar.day_of(now)
  claim if before.entry_at(id, number) is some(earlier) and was_stalled(earlier, day) {
    after.entry_at(id, number) is some(later) and was_stalled(later, day)
  }

  prove is_lawful_at(before, after, id, number)
}
