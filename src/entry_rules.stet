// The rules that every change to a logbook has to follow. `State.rules` names each of them.
part of state

// An entry's partnership and number.
type EntryKey = (Text, Int)

fn opened(stored: Private<Entry>) -> Entry {
  stored.read(private_rows.read_as(stored.owner)) else panic("its owner can read it")
}

// Tests each entry that a change has written or closed.
fn all_signed(before: State, after: State, rule: fn(EntryKey, Entry) -> Bool) -> Bool {
  after.entries.all_changes(before.entries, (key, _, changed) => {
    stored = changed else return true
    rule(key, opened(stored))
  })
}

// A new entry goes at the end and waits. After that, all that can happen to it is to be closed,
// once.
fn keeps_history(
  before: State,
  key: EntryKey,
  old_row: Private<Entry>?,
  new_row: Private<Entry>?,
) -> Bool {
  stored = new_row else return false
  if stored.owner != key.0 { return false }
  saved = opened(stored)
  if old_row is some(earlier) {
    previous = opened(earlier)
    previous.status is :waiting
      and saved.subject == previous.subject
      and saved.recorded == previous.recorded
  } else {
    saved.status is :waiting and key.1 == before.entries.count_under(key.0) + 1
  }
}

fn is_signed_by(saved: Entry, user_id: Str, side: Side?, now: Moment) -> Bool {
  latest = saved.closed else saved.recorded
  latest.user_id == user_id
    and latest.side == side
    and latest.at == now
    and latest.day == calendar.day_of(now)
}

fn is_closed_by_right_side(saved: Entry) -> Bool {
  closed = saved.closed else return true
  match saved.status {
    :confirmed | :disputed =>
      closed.side != saved.recorded.side and closed.user_id != saved.recorded.user_id
    :withdrawn => closed.side == saved.recorded.side
    :waiting | :superseded => true
  }
}

fn State.agrees_with(self, partnership_id: Str, saved: Entry) -> Bool {
  if saved.status is not :confirmed { return true }
  book = @logbook(private_rows.read_as(partnership_id))
  match saved.subject {
    :terms(terms) => {
      agreed = book.agreed_terms() else return true
      terms.has_same_basis(agreed) and book.job_disturbed_by(terms) is none
    }
    :work(work) => book.has_agreed(work.job)
    :cutting(_) => true
  }
}

fn is_dated_ahead(saved: Entry) -> Bool {
  match saved.subject {
    :terms(_) => false
    :work(work) => work.done_on > saved.recorded.day
    :cutting(cutting) => cutting.cut_on > saved.recorded.day
  }
}

// Confirmed work has to be the one entry that `awards` names for its job.
fn State.is_only_award(self, key: EntryKey, saved: Entry) -> Bool {
  :work(work) = saved.subject else return true
  saved.status is not :confirmed or @awards.get((key.0, work.job.id)) == key.1
}
