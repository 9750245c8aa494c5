// Who may see and do what. Queries and mutations get their rows from these functions, and don't
// test the user themselves.
import calls { CallError }
import time { Date }
import server/members { Members }
import server/private_rows { Private, Reader }
import ../share/side { Side }
import ./entry { Entry, Status }
import ./logbook { Logbook }
import ./partnership { Invitation, Partnership, Profile, Seat, StatementNames }
import ./state { State }

// Someone who acts for one side of a partnership. Only this module can make one, and it takes one
// to read that partnership's rows.
pub check Partner {
  pub readonly partnership_id: Text,
  pub readonly user_id: Text,
  pub readonly side: Side,
  pub readonly edition: Int,  // of the partnership's names
  reader: Reader,
} where reader.owner == partnership_id

// A stranger gets the same answer whether or not the partnership exists.
pub fn partner(db: State, user_id: Str, partnership_id: Str) -> Partner {
  claim succeeds == (db.seats.row((partnership_id, user_id))?.is_active == true)
  claim if succeeds {
    result.reader.owner == partnership_id
      and result.partnership_id == partnership_id
      and result.user_id == user_id
      and db.seats.row((partnership_id, user_id))?.side == result.side
      and db.partnership_at(partnership_id)?.edition == result.edition
  }

  side = db.side_of(partnership_id, user_id)
    else fail calls.not_found("That partnership doesn't exist, or you aren't in it.")
  reader = private_rows.read_as(partnership_id)
  edition = db.edition(reader) else panic("a seat's partnership exists")
  Partner { partnership_id, user_id, side, edition, reader }
}

pub fn partnership_ids(db: State, user_id: Str) -> List<Text> {
  db.seats.all_with_key(it => it.user, user_id).keys().map(key => key.0)
}

pub fn Partner.partnership(self, db: State) -> Partnership {
  claim db.partnership_at(@partnership_id) == result

  @open(db.partnerships.get(@partnership_id) else panic("a seat's partnership exists"))
}

pub fn Partner.names_in(self, db: State, edition: Int) -> StatementNames {
  db.names_in(@reader, edition) else panic("every edition is kept")
}

// A party's name is on its statements, so once it has arrived, only it can change that.
pub fn Partner.check_may_describe(self, db: State, saved: Profile, changed: Profile) {
  other = @side.other()
  if changed.party(other) != saved.party(other) and db.people_on(@partnership_id, other) > 0 {
    fail calls.forbidden("Only the other side can change its own name.")
  }
}

fn Partner.open<T: Copy + Owned>(self, stored: Private<T>) -> T {
  stored.read(@reader) else panic("a partnership owns the rows that are under its id")
}

// ## The logbook

pub fn Partner.logbook(self, db: State) -> Logbook { db.logbook(@reader) }

// This is quicker than counting them in `logbook`, which copies each one.
pub fn Partner.count_entries(self, db: State, is_wanted: fn(Entry) -> Bool) -> Int {
  var count = 0
  for row in db.entries.all().under(@partnership_id) {
    if row.read(stored => stored.read(@reader) is some(saved) and is_wanted(saved)) { count += 1 }
  }

  count
}

pub fn Partner.entry(self, db: State, number: Int) -> Entry {
  @open(
    db.entries.get((@partnership_id, number)) else fail calls.not_found("There's no such entry.")
  )
}

// To answer is to confirm or to dispute.
pub type EntryAction = answer | withdraw

// Returns the entry if this partner may do `action` to it. Otherwise the page shows why they may
// not.
pub fn Partner.entry_to(self, action: EntryAction, db: State, number: Int) -> Entry {
  saved = @entry(db, number)
  if @entry_refusal(saved, action) is some(refusal) { fail refusal }
  saved
}

// The screens ask this too, so they offer only what the server would allow.
pub fn Partner.entry_refusal(self, saved: Entry, action: EntryAction) -> CallError? {
  spec is_theirs = saved.recorded.side != @side and saved.recorded.user_id != @user_id
  claim if action is :answer { (result is none) == (saved.status is :waiting and is_theirs) }

  if status_refusal(saved.status) is some(refusal) { return refusal }
  is_own_side = saved.recorded.side == @side
  match action {
    :answer if is_own_side or saved.recorded.user_id == @user_id =>
      calls.forbidden("Your side recorded this, so only the other side can answer it.")
    :withdraw if not is_own_side =>
      calls.forbidden("Only the side that recorded this can withdraw it.")
    else => none
  }
}

// One cutting's refusal stops its whole day, so it says which that was.
pub fn Partner.check_may_confirm_with(self, day: Date, book: Logbook, number: Int) {
  if number < 1 or number > book.entries.size { fail calls.not_found("There's no such entry.") }
  saved = book.entry(number)
  if saved.subject is not :cutting(cutting) or cutting.cut_on != day {
    fail calls.invalid("Only that day's cuttings can be confirmed with it.")
  }

  refusal = @entry_refusal(saved, :answer) else return
  why = match saved.status {
    :confirmed => calls.invalid(
      `Cutting no. {number} has already been confirmed, so nothing was signed. Check the day again.`
    )
    :disputed => calls.invalid(
      `Cutting no. {number} has been disputed, so nothing was signed. Check the day again.`
    )
    :withdrawn => calls.invalid(
      `Cutting no. {number} has been withdrawn, so nothing was signed. Check the day again.`
    )
    :waiting | :superseded => fail refusal
  }

  fail why.with_value("number", "{number}")
}

// Both sides may claim a job, until it's awarded.
pub fn Partner.claim_refusal(self, book: Logbook, job_id: Int) -> CallError? {
  claims = book.entries.filter(it => it.is_claim_to(job_id) and it.stands())
  if claims.any(it => it.status is :confirmed) {
    calls.invalid("That job's points have already been awarded.")
  } else if claims.any(it => it.recorded.side == @side) {
    calls.invalid("Your side has already recorded that job.")
  } else {
    none
  }
}

fn status_refusal(status: Status) -> CallError? {
  match status {
    :waiting => none
    :confirmed => calls.invalid("That has already been confirmed.")
    :disputed => calls.invalid("That has already been disputed.")
    :withdrawn => calls.invalid("That has been withdrawn.")
    :superseded => calls.invalid("Another entry has taken that one's place.")
  }
}

// ## People

// By user id.
pub fn Partner.active_seats(self, db: State) -> List<(Text, Seat)> {
  seats = db.seats.all().under(@partnership_id).map(row => (row.key().1, row.value()))
  seats.filter(((_, seat)) => seat.is_active)
}

// By user id. A seat is kept when its holder leaves, so this has everyone who has ever signed.
pub fn Partner.addresses(self, db: State, accounts: Members) -> Map<Text, Text> {
  keys = db.seats.all().under(@partnership_id).keys()
  Map.of(keys, key => (key.1, state.address_of(accounts, key.1)))
}

// By email address.
pub fn Partner.invitations(self, db: State) -> List<(Text, Invitation)> {
  db.invitations.all().under(@partnership_id).map(row => (row.key().1, row.value()))
}

pub fn Partner.may_invite(self, db: State, side: Side) -> Bool {
  db.may_invite(@partnership_id, @user_id, side)
}

pub fn Partner.check_may_invite(self, db: State, side: Side) {
  if not @may_invite(db, side) {
    fail calls.forbidden("The other side chooses its own people.")
  }
}

pub fn Partner.removal_refusal(
  self,
  db: State,
  accounts: Members,
  user_id: Str,
  seat: Seat,
) -> CallError? {
  if seat.side != @side {
    return calls.forbidden("The other side chooses its own people.")
  }

  // A mill's staff come and go, but a farmer mustn't be locked out by someone whom they let in.
  own_seat = db.seats.get((@partnership_id, @user_id)) else panic("a partner has a seat")
  if @side is :grower and seat.joined_at < own_seat.joined_at {
    return calls.forbidden("You can't remove someone who was on the grower's side before you.")
  }

  // Until the other side has come, a partnership that was started by mistake can be abandoned.
  if db.people_on(@partnership_id, @side.other()) == 0 { return none }
  if db.has_stand_in(accounts, @partnership_id, @side, user_id) { return none }
  calls.forbidden("Your side needs at least one person. Invite someone else first.")
}

pub fn Partner.seat_to_remove(self, db: State, accounts: Members, user_id: Str) -> Seat {
  seat = db.seats.get((@partnership_id, user_id)) else fail calls.not_found()
  if @removal_refusal(db, accounts, user_id, seat) is some(refusal) { fail refusal }
  seat
}

// While its sender is disabled, an invitation stays saved, but isn't offered.
pub fn offered_invitation(
  db: State,
  accounts: Members,
  partnership_id: Str,
  address: Str,
) -> Invitation? {
  invitation = try db.open_invitation(partnership_id, address)
  if state.is_disabled(accounts, invitation.invited_by) { none } else { invitation }
}

pub fn no_longer_open() -> CallError { calls.not_found("That invitation is no longer open.") }

// Someone who is invited sees the partnership's profile, and nothing else of it.
pub fn profile_for_invitee(
  db: State,
  accounts: Members,
  partnership_id: Str,
  address: Str,
) -> Profile? {
  claim if result is not none {
    db.invitations.row((partnership_id, address)) is some(sent)
      and accounts.get(sent.invited_by)?.disabled != true
  }

  _ = try offered_invitation(db, accounts, partnership_id, address)
  stored = try db.partnerships.get(partnership_id)
  stored.read(private_rows.read_as(partnership_id))?.profile
}

pub fn ids_inviting(db: State, address: Str) -> List<Text> {
  db.invitations.all_with_key(it => it.address, address).keys().map(key => key.0)
}
