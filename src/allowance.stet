// Anyone can join, and nothing is ever removed, so each person can add only so much in a day.
// Otherwise one of them could fill the server's memory, and then nobody could record their work.
part of state

const max_daily_bytes = 4_000_000

// About what a row and a job take, apart from their text.
const row_bytes = 300
const job_bytes = 40

// Adds what a change has saved to its user's count. Confirming and withdrawing add nothing.
fn count_added_bytes(before: State, edit after: State, user_id: Str, now: Moment) {
  added = after.entries.total_change(before.entries, stored => entry_bytes(opened(stored)))
    + after.partnerships.total_change(
      before.partnerships,
      stored => profile_bytes(opened(stored).profile),
    )
    + after.notices_sent.total_change(before.notices_sent, _ => row_bytes)
  if added <= 0 { return }

  today = calendar.day_of(now)
  count = count_on(before.bytes_added.get(user_id), today) + Int(added)
  after.bytes_added.put(user_id, DailyCount { day: today, count })
}

fn is_within_allowance(before: State, after: State) -> Bool {
  after.bytes_added.all_new_values(before.bytes_added, it => it.count, it => it <= max_daily_bytes)
}

fn entry_bytes(saved: Entry) -> Int {
  row_bytes + saved.reason.size + match saved.subject {
    :terms(terms) => terms.jobs.sum(job => job_bytes + job.title.size)
    :work(work) => job_bytes + work.job.title.size + work.note.size
    :cutting(cutting) => cutting.note.size
  }
}

fn profile_bytes(profile: Profile) -> Int {
  row_bytes + profile.name.size + profile.place.size + profile.grower.size + profile.mill.size
}
