// What the server saves, and the rules that it follows. Rows are held in memory, and each change is
// synced to a log on disk before the reply is sent.
part allowance
part editions
part entry_rules
part finality
part lawful
part seat_rules
part seats
part settled

import time { Date }
import server/members
import server/private_rows { Private, Reader }
import server/saved_state
import server/store
import ../share/calendar
import ../share/side { Side }
import ./entry { Correction, Cutting, Entry, Settlement, Signature, Status, Subject }
import ./logbook { Logbook, on_lines, settled_by, settled_in }
import ./partnership { DailyCount, Invitation, Names, Partnership, Profile, Seat, count_on }
import ./roles { Role }
import ./terms { Terms }

// A form shows the message that follows each `where`.
pub type UserName = Text
  where not it.is_blank() and it.char_count() <= 100, "Enter a name of up to 100 characters."

pub type State {
  // By user id. People choose these themselves. Only their partners see their email addresses.
  pub names: store.Table<Text, UserName> = store.Table(),

  // By id, which is also the owner of each of the partnership's private rows.
  pub partnerships: store.Table<Text, Private<Partnership>> = store.Table(),

  // By partnership and edition. The latest edition is in the partnership's profile.
  pub earlier_names: store.Table<(Text, Int), Private<Names>> = store.Table(),

  // By partnership and user id.
  pub seats: store.Table<(Text, Text), Seat, store.InMemory, SeatIndexes> = store.Table(),

  // By partnership and email address, in lower case.
  pub invitations: store.Table<(Text, Text), Invitation, store.InMemory, InvitationIndexes> =
    store.Table(),

  // By user id, on the last day that they sent any.
  pub invitations_sent: store.Table<Text, DailyCount> = store.Table(),

  // Mail about entries and disputes, by partnership and reader's id, on the last day that they got
  // any.
  pub notices_sent: store.Table<(Text, Text), DailyCount> = store.Table(),

  // By user id, on the last day that they added any.
  pub bytes_added: store.Table<Text, DailyCount> = store.Table(),

  // The logbooks, by partnership and the entry's number.
  pub entries: store.Table<(Text, Int), Private<Entry>> = store.Table(),

  // The number of the entry that won each job's points, by partnership and job id.
  pub awards: store.Table<(Text, Int), Int> = store.Table(),
}

pub State is store.Tables

pub data SeatIndexes { user: store.Index<Text>, side: store.Index<(Text, Text)> }

pub SeatIndexes is store.Indexes<(Text, Text), Seat> {
  fn add_keys(edit self, key: (Text, Text), seat: Seat) {
    if not seat.is_active { return }
    @user.add(key.1)
    @side.add((key.0, seat.side.name))
  }
}

pub data InvitationIndexes { address: store.Index<Text> }

pub InvitationIndexes is store.Indexes<(Text, Text), Invitation> {
  fn add_keys(edit self, key: (Text, Text), _invitation: Invitation) { @address.add(key.1) }
}

pub fn State.logbook(self, reader: Reader) -> Logbook {
  claim @has_logbook(reader.owner, result)

  var entries = List<Entry>()
  for row in @entries.all().under(reader.owner) {
    invariant every at in 0..entries.size { @entry_at(reader.owner, at + 1) == entries[at] }
    invariant every number: Int {
      @entries.row((reader.owner, number)) is none
        or 1 <= number <= entries.size
        or _rest.rows_left().has((reader.owner, number))
    }

    if row.key().1 != entries.size + 1 { panic("entries are numbered from 1, with no gaps") }
    entries.push(
      row.read(stored => copy (stored.read(reader) else panic("a partnership owns its entries")))
    )
  }

  Logbook { entries }
}

// Whether `book` has just the entries that are saved for this partnership, each at its number.
pub spec fn State.has_logbook(self, id: Str, book: Logbook) -> Bool {
  opaque
  (every at in 0..book.entries.size { @entry_at(id, at + 1) == book.entries[at] })
    and every number: Int {
      @entries.row((id, number)) is none or 1 <= number <= book.entries.size
    }
}

pub spec fn State.entry_at(self, id: Str, number: Int) -> Entry? {
  stored = try @entries.row((id, number))
  stored.read(private_rows.read_as(id))
}

pub const database = saved_state.Database<State>.new()

// Users sign in with an email address that they've shown is theirs. Their session is in a cookie.
pub const store_options: saved_state.Options = saved_state.Options {
  members: members.Options {
    token_transport: :cookie,
    names: :confirmed_emails,
    // So that an admin who leaves can be removed by another.
    top_role: Role.admin.rank(),
  },
}

pub State is saved_state.Stored {
  keeps_members = true
  keeps_jobs = true
  staff_role = Role.staff.rank()  // The lowest rank for an export that takes `Staff`.

  // This runs after every change, whichever mutation, job or sign-up made it. If a rule is broken,
  // nothing is saved.
  fn rules(before: State, after: State, edit tx: saved_state.Tx) {
    // A new table won't compile until it's listed here, as a reminder to give it a rule.
    State {
      names,
      partnerships: _,
      earlier_names: _,
      seats: _,
      invitations: _,
      invitations_sent: _,
      notices_sent: _,
      bytes_added: _,
      entries: _,
      awards: _,
    } = after

    (user_id, address, now) = (tx.user_id, address_of(tx.members, tx.user_id), tx.now)

    only_own_name = names.all_changes(before.names, (member_id, _, _) => member_id == user_id)
    tx.guard_rule(
      "only staff can set someone else's name",
      only_own_name or tx.role >= Role.staff.rank(),
    )

    tx.guard_rule("what's added is counted", counts_what_it_adds(before, after, user_id, now))
    tx.guard_rule(
      "each person adds only so much in a day",
      is_within_allowance(before, after),
      message: "You've saved a lot today. Try again tomorrow.",
    )

    kept_sides = tx.keeps_rule("nobody changes sides", keeps_sides(before, after))
    proved require kept_sides

    kept_invitations =
      tx.keeps_rule("each side invites its own people", invites_properly(before, after, user_id))
    proved require kept_invitations

    kept_seats = tx.keeps_rule(
      "people join by invitation, and only their side removes them",
      seats_properly(before, after, user_id, address),
    )
    proved require kept_seats

    kept_order = tx.keeps_rule("whoever joins comes after the rest", joins_last(before, after))
    proved require kept_order

    kept_growers = tx.keeps_rule(
      "nobody removes someone who was on the grower's side before them",
      spares_earlier_growers(before, after, user_id),
    )
    proved require kept_growers

    kept_both_sides =
      tx.keeps_rule("a side isn't emptied once the other has come", keeps_both_sides(before, after))
    proved require kept_both_sides

    has_able_host = joins_by_able_host(before, after, tx.members, address)
    kept_hosts = tx.keeps_rule("nobody gets in by a disabled account's invitation", has_able_host)
    proved require kept_hosts

    has_stand_ins = leaves_a_stand_in(before, after, tx.members)
    kept_stand_ins = tx.keeps_rule("a side isn't left to disabled accounts", has_stand_ins)
    proved require kept_stand_ins

    kept_profiles = tx.keeps_rule(
      "only its own people change a partnership",
      describes_own(before, after, user_id, address),
    )
    proved require kept_profiles

    kept_editions =
      tx.keeps_rule("the names that were signed for never change", keeps_editions(before, after))
    proved require kept_editions

    kept_history = tx.keeps_rule("the logbook is never rewritten", keeps_history(before, after))
    proved require kept_history

    kept_signatures = tx.keeps_rule(
      "people sign in their own name, on the day",
      signs_honestly(before, after, user_id, now),
    )
    proved require kept_signatures

    kept_answers =
      tx.keeps_rule("only the other side answers an entry", answers_across(before, after))
    proved require kept_answers

    kept_awards = tx.keeps_rule("a job's points are awarded only once", awards_once(before, after))
    proved require kept_awards

    kept_dates = tx.keeps_rule("nothing is dated in the future", dates_nothing_ahead(before, after))
    proved require kept_dates

    kept_settled = tx.keeps_rule("no timber is settled twice", settles_once(before, after))
    proved require kept_settled

    kept_agreement =
      tx.keeps_rule("what's confirmed fits the agreement", follows_agreement(before, after))
    proved require kept_agreement

    kept_one_proposal =
      tx.keeps_rule("only one proposal waits at a time", leaves_one_proposal(before, after))
    proved require kept_one_proposal

    kept_jobs_distinct = tx.keeps_rule("no job is listed twice", lists_jobs_once(before, after))
    proved require kept_jobs_distinct

    kept_terms_first =
      tx.keeps_rule("terms are agreed before any cutting", cuts_under_terms(before, after))
    proved require kept_terms_first

    kept_divisions =
      tx.keeps_rule("a division is final at midnight", spares_final_divisions(before, after))
    proved require kept_divisions

    kept_corrections = tx.keeps_rule(
      "a confirmed cutting has one correction at a time",
      corrects_properly(before, after),
    )
    proved require kept_corrections

    kept_lines =
      tx.keeps_rule("one settlement waits, for just what's due", lists_what_is_due(before, after))
    proved require kept_lines

    // `divisions_are_final` and `statements_keep_their_names` rest on these. Only the tests that
    // break rules on purpose skip them.
    if not tx.skips_proof {
      proved require is_lawful(before, after) and is_signed_by(before, after, user_id, now)
      proved require keeps_names(before, after)
    }
  }
}
