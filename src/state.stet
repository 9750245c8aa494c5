// What the server saves, and the rules that it follows. Rows are held in memory, and each change is
// synced to a log on disk before the reply is sent.
part entry_rules

import server/members
import server/private_rows { Private, Reader }
import server/saved_state
import server/store
import ../share/calendar
import ../share/side { Side }
import ./entry { Entry }
import ./logbook { Logbook }
import ./partnership { DailyCount, Invitation, Partnership, Seat }
import ./roles { Role }

// A form shows the message that follows each `where`.
pub type UserName = Text
  where not it.is_blank() and it.char_count() <= 100, "Enter a name of up to 100 characters."

pub type State {
  // By user id. Show these to others, and not email addresses.
  pub names: store.Table<Text, UserName> = store.Table(),

  // By id, which is also the owner of each of the partnership's private rows.
  pub partnerships: store.Table<Text, Private<Partnership>> = store.Table(),

  // By partnership and user id.
  pub seats: store.Table<(Text, Text), Seat, store.InMemory, SeatIndexes> = store.Table(),

  // By partnership and email address, in lower case.
  pub invitations: store.Table<(Text, Text), Invitation, store.InMemory, InvitationIndexes> =
    store.Table(),

  // By user id, on the last day that they sent any.
  pub invitations_sent: store.Table<Text, DailyCount> = store.Table(),

  // The logbooks, by partnership and the entry's number.
  pub entries: store.Table<(Text, Int), Private<Entry>> = store.Table(),

  // The number of the entry that won each job's points, by partnership and job id.
  pub awards: store.Table<(Text, Int), Int> = store.Table(),
}

pub State is store.Tables

pub data SeatIndexes { user: store.Index<Text>, side: store.Index<(Text, Text)> }

pub SeatIndexes is store.Indexes<(Text, Text), Seat> {
  fn add_keys(edit self, key: (Text, Text), seat: Seat) {
    if not seat.is_active { return }
    @user.add(key.1)
    @side.add((key.0, seat.side.name))
  }
}

pub data InvitationIndexes { address: store.Index<Text> }

pub InvitationIndexes is store.Indexes<(Text, Text), Invitation> {
  fn add_keys(edit self, key: (Text, Text), _invitation: Invitation) { @address.add(key.1) }
}

pub fn State.logbook(self, reader: Reader) -> Logbook {
  rows = @entries.all().under(reader.owner).values()
  Logbook {
    entries: rows.map(row => row.read(reader) else panic("a partnership owns its entries")),
  }
}

// The side that someone acts for, or none if they aren't in the partnership.
pub fn State.side_of(self, partnership_id: Str, user_id: Str) -> Side? {
  seat = try @seats.get((partnership_id, user_id))
  if seat.is_active { seat.side } else { none }
}

// Each side chooses its own people, apart from its first, whom the other side has to bring in.
pub fn State.may_invite(self, partnership_id: Str, user_id: Str, side: Side) -> Bool {
  own_side = @side_of(partnership_id, user_id) else return false
  side == own_side or @people_on(partnership_id, side) == 0
}

pub fn State.open_invitation(self, partnership_id: Str, address: Str) -> Invitation? {
  invitation = try @invitations.get((partnership_id, address))
  if @may_invite(partnership_id, invitation.invited_by, invitation.side) {
    invitation
  } else {
    none
  }
}

// Everyone has shown that their address is theirs, by a code or a link that was mailed to it.
pub fn address_of(accounts: members.Members, user_id: Str) -> Text {
  (accounts.get(user_id)?.name else "").lower_ascii()
}

pub fn State.people_on(self, partnership_id: Str, side: Side) -> Int {
  @seats.count_by(it => it.side, (partnership_id, side.name))
}

pub const database = saved_state.Database<State>.new()

// Users sign in with an email address that they've shown is theirs. Their session is in a cookie.
pub const store_options: saved_state.Options = saved_state.Options {
  members: members.Options {
    token_transport: :cookie,
    names: :confirmed_emails,
    // So that an admin who leaves can be removed by another. Any admin can then demote or disable
    // the rest, so say that in your README.
    top_role: Role.admin.rank(),
  },
}

pub State is saved_state.Stored {
  keeps_members = true
  keeps_jobs = true
  staff_role = Role.staff.rank()  // The lowest rank for an export that takes `Staff`.

  // This runs after every change, whichever mutation, job or sign-up made it. If a rule is broken,
  // nothing is saved.
  fn rules(before: State, after: State, edit tx: saved_state.Tx) {
    State { names, partnerships, seats, invitations, invitations_sent: _, entries, awards } = after

    only_own_name = names.all_changes(before.names, (member_id, _, _) => member_id == tx.user_id)
    tx.guard_rule(
      "only staff can set someone else's name",
      only_own_name or tx.role >= Role.staff.rank(),
    )

    keeps_sides = seats.all_changes(before.seats, (_, old_seat, new_seat) => {
      old_seat is none or old_seat?.side == new_seat?.side
    })

    kept_sides = tx.keeps_rule("nobody changes sides", keeps_sides)
    proved require kept_sides

    proper_invitations = invitations.all_changes(before.invitations, (key, _, changed) => {
      invitation = changed else return true
      invitation.invited_by == tx.user_id and before.may_invite(key.0, tx.user_id, invitation.side)
    })

    kept_invitations = tx.keeps_rule("each side invites its own people", proper_invitations)
    proved require kept_invitations

    address = address_of(tx.members, tx.user_id)
    proper_seats = seats.all_changes(before.seats, ((id, user_id), _, changed) => {
      seat = changed else return false
      if not seat.is_active { return before.side_of(id, tx.user_id) == seat.side }
      is_founder = not before.partnerships.has(id)
      user_id == tx.user_id
        and (is_founder or before.open_invitation(id, address)?.side == seat.side)
    })

    kept_seats =
      tx.keeps_rule("people join by invitation, and only their side removes them", proper_seats)
    proved require kept_seats

    only_own_partnership = partnerships.all_changes(before.partnerships, (id, _, _) => {
      after.side_of(id, tx.user_id) is not none
    })

    kept_own_partnership =
      tx.keeps_rule("only its own people change a partnership", only_own_partnership)
    proved require kept_own_partnership

    is_history_kept = entries.all_changes(before.entries, (key, old_row, new_row) => {
      keeps_history(before, key, old_row, new_row)
    })

    kept_history = tx.keeps_rule("the logbook is never rewritten", is_history_kept)
    proved require kept_history

    own_signatures = all_signed(before, after, (key, saved) => {
      is_signed_by(saved, tx.user_id, before.side_of(key.0, tx.user_id), tx.now)
    })

    kept_signatures = tx.keeps_rule("people sign in their own name, on the day", own_signatures)
    proved require kept_signatures

    right_sides = all_signed(before, after, (_, saved) => is_closed_by_right_side(saved))
    kept_answers = tx.keeps_rule("only the other side answers an entry", right_sides)
    proved require kept_answers

    awarded_once = awards.all_old_rows(before.awards, _ => false)
      and all_signed(before, after, (key, saved) => after.is_only_award(key, saved))
    kept_awards = tx.keeps_rule("a job's points are awarded only once", awarded_once)
    proved require kept_awards

    in_the_past = all_signed(
      before,
      after,
      (_, saved) => saved.status is not :waiting or not is_dated_ahead(saved),
    )
    kept_dates = tx.keeps_rule("nothing is dated in the future", in_the_past)
    proved require kept_dates

    as_agreed = all_signed(before, after, (key, saved) => before.agrees_with(key.0, saved))
    kept_agreement = tx.keeps_rule("what's confirmed fits the agreement", as_agreed)
    proved require kept_agreement
  }
}
