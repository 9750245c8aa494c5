// What the server saves, and the rules that it follows. Rows are held in memory, and each change is
// synced to a log on disk before the reply is sent.
part allowance
part confirmed
part editions
part entry_rules
part finality
part lawful
part seat_rules
part seats
part settled

import time { Date }
import server/members
import server/private_rows { Private, Reader }
import server/saved_state
import server/store
import ../share/calendar
import ../share/side { Side }
import ./entry { Correction, Cutting, Entry, Settlement, Signature, Status, Subject }
import ./logbook { Logbook, on_lines, settled_by, settled_in }
import ./partnership {
  DailyCount, Invitation, Partnership, Profile, Seat, StatementNames, count_on,
}
import ./roles { Role }
import ./terms { Terms }

// A form shows the message that follows each `where`.
pub type UserName = Text
  where not it.is_blank() and it.char_count() <= 100, "Enter a name of up to 100 characters."

pub type State {
  // By user id. People choose these themselves. Only their partners see their email addresses.
  pub user_names: store.Table<Text, UserName> = store.Table(),

  // By id, which is also the owner of each of the partnership's private rows.
  pub partnerships: store.Table<Text, Private<Partnership>> = store.Table(),

  // By partnership and edition. The latest edition is in the partnership's profile.
  pub earlier_names: store.Table<(Text, Int), Private<StatementNames>> = store.Table(),

  // By partnership and user id.
  pub seats: store.Table<(Text, Text), Seat, store.InMemory, SeatIndexes> = store.Table(),

  // By partnership and email address, in lower case.
  pub invitations: store.Table<(Text, Text), Invitation, store.InMemory, InvitationIndexes> =
    store.Table(),

  // By user id, on the last day that they sent any.
  pub invitations_sent: store.Table<Text, DailyCount> = store.Table(),

  // Mail about entries and disputes, by partnership and reader's id, on the last day that they got
  // any.
  pub notices_sent: store.Table<(Text, Text), DailyCount> = store.Table(),

  // By user id, on the last day that they added any.
  pub bytes_added: store.Table<Text, DailyCount> = store.Table(),

  // The logbooks, by partnership and the entry's number.
  pub entries: store.Table<(Text, Int), Private<Entry>> = store.Table(),

  // The number of the entry that won each job's points, by partnership and job id.
  pub awards: store.Table<(Text, Int), Int> = store.Table(),
}

pub State is store.Tables { user_names as "names" }

pub data SeatIndexes { user: store.Index<Text>, side: store.Index<(Text, Text)> }

pub SeatIndexes is store.Indexes<(Text, Text), Seat> {
  fn add_keys(edit self, key: (Text, Text), seat: Seat) {
    if not seat.is_active { return }
    @user.add(key.1)
    @side.add((key.0, seat.side.name))
  }
}

pub data InvitationIndexes { address: store.Index<Text> }

pub InvitationIndexes is store.Indexes<(Text, Text), Invitation> {
  fn add_keys(edit self, key: (Text, Text), _invitation: Invitation) { @address.add(key.1) }
}

pub fn State.logbook(self, reader: Reader) -> Logbook {
  claim @has_logbook(reader.owner, result)

  var entries = List<Entry>()
  for row in @entries.all().under(reader.owner) {
    invariant every at in 0..entries.size { @entry_at(reader.owner, at + 1) == entries[at] }
    invariant every number: Int {
      @entries.row((reader.owner, number)) is none
        or 1 <= number <= entries.size
        or _rest.rows_left().has((reader.owner, number))
    }

    if row.key().1 != entries.size + 1 { panic("entries are numbered from 1, with no gaps") }
    entries.push(
      row.read(stored => copy (stored.read(reader) else panic("a partnership owns its entries")))
    )
  }

  Logbook { entries }
}

// Whether `book` has just the entries that are saved for this partnership, each at its number.
pub spec fn State.has_logbook(self, id: Str, book: Logbook) -> Bool {
  opaque
  (every at in 0..book.entries.size { @entry_at(id, at + 1) == book.entries[at] })
    and every number: Int {
      @entries.row((id, number)) is none or 1 <= number <= book.entries.size
    }
}

pub spec fn State.entry_at(self, id: Str, number: Int) -> Entry? {
  stored = try @entries.row((id, number))
  stored.read(private_rows.read_as(id))
}

pub const database = saved_state.Database<State>.new()

// Users sign in with an email address that they've shown is theirs. Their session is in a cookie.
pub const store_options: saved_state.Options = saved_state.Options {
  members: members.Options {
    token_transport: :cookie,
    names: :confirmed_emails,
    // So that an admin who leaves can be removed by another.
    top_role: Role.admin.rank(),
  },
}

pub State is saved_state.Stored {
  keeps_members = true
  keeps_jobs = true
  staff_role = Role.staff.rank()  // The lowest rank for an export that takes `Staff`.

  // This runs after every change, whichever mutation, job or sign-up made it. If a rule is broken,
  // nothing is saved.
  fn rules(before: State, after: State, edit tx: saved_state.Tx) {
    // A new table won't compile until it's listed here, as a reminder to give it a rule.
    State {
      user_names,
      partnerships: _,
      earlier_names: _,
      seats: _,
      invitations: _,
      invitations_sent: _,
      notices_sent: _,
      bytes_added: _,
      entries: _,
      awards: _,
    } = after

    (user_id, now) = (tx.user_id, tx.now)

    only_own_name =
      user_names.all_changes(before.user_names, (member_id, _, _) => member_id == user_id)
    tx.guard_rule(
      "only staff can set someone else's name",
      only_own_name or tx.role >= Role.staff.rank(),
    )

    tx.guard_rule("what's added is counted", counts_what_it_adds(before, after, user_id, now))
    tx.guard_rule(
      "each person adds only so much in a day",
      is_within_allowance(before, after),
      message: "You've saved a lot today. Try again tomorrow.",
    )

    // Each rule in these has its own `proved require`, so that a proof that fails says which broke.
    apply_seat_rules(before, after, edit tx)
    apply_edition_rule(before, after, edit tx)
    apply_entry_rules(before, after, edit tx)

    // `divisions_are_final` and `statements_keep_their_names` rest on these. Only the tests that
    // break rules on purpose skip them.
    if not tx.skips_proof {
      proved require is_lawful(before, after) and is_signed_by(before, after, user_id, now)
      proved require keeps_names(before, after)
    }
  }
}
