// Anyone can join, and nothing is ever removed, so each person can add only so much in a day.
// Otherwise one of them could fill the server's memory, and then nobody could record their work.
part of state

const max_daily_bytes = 4_000_000

// About what a row, a job and a settlement's line take, apart from their text.
pub const row_bytes = 300
const job_bytes = 40
const line_bytes = 16

// Each mutation calls this for what it saves. `add_to_change` could count for them all, but it
// would have to open private rows, and it can write what it reads to where anyone may see it.
pub fn State.count_added(edit self, tx: saved_state.Tx, bytes: Int) {
  if bytes <= 0 { return }

  today = calendar.day_of(tx.now)
  count = count_on(@bytes_added.get(tx.user_id), today) + bytes
  @bytes_added.put(tx.user_id, DailyCount { day: today, count })
}

// So a mutation that forgets to count saves nothing.
fn counts_what_it_adds(before: State, after: State, user_id: Str, now: Moment) -> Bool {
  today = calendar.day_of(now)
  count_on(after.bytes_added.get(user_id), today)
    == count_on(before.bytes_added.get(user_id), today) + max(0, bytes_added_by(before, after))
}

// Confirming and withdrawing add nothing.
fn bytes_added_by(before: State, after: State) -> Int {
  added = after.entries.total_change(before.entries, stored => entry_bytes(opened(stored)))
    + after.partnerships.total_change(
      before.partnerships,
      stored => names_bytes(opened(stored).profile.names()),
    )
    + after.earlier_names.total_change(before.earlier_names, stored => names_bytes(opened(stored)))
    + after.notices_sent.total_change(before.notices_sent, _ => row_bytes)
  Int(added)
}

fn is_within_allowance(before: State, after: State) -> Bool {
  after.bytes_added.all_new_values(before.bytes_added, it => it.count, it => it <= max_daily_bytes)
}

pub fn entry_bytes(saved: Entry) -> Int {
  row_bytes + saved.reason.size + match saved.subject {
    :terms(terms) => terms.jobs.sum(job => job_bytes + job.title.size)
    :work(work) => job_bytes + work.job.title.size + work.note.size
    :cutting(cutting) => cutting.note.size
    :correction(correction) => correction.reason.size
    :settlement(settlement) => settlement.note.size + settlement.lines.size * line_bytes
  }
}

pub fn names_bytes(names: StatementNames) -> Int {
  row_bytes + names.farm.size + names.place.size + names.grower.size + names.mill.size
}
