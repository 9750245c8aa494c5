// Who acts for each side: inviting people, joining and removing them.
import calls { Seen }
import email { Email }
import server/backend { Tx, User }
import server/members { Members }
import ../share/side { Side }
import ./access
import ./account
import ./notices
import ./partnership { Invitation, Profile, Seat }
import ./state { database, State }

pub data Person {
  key id: Text,
  name: Text,
  address: Text,
  side: Side,
  is_you: Bool,
  is_disabled: Bool,
  may_remove: Bool,
}

pub data Invitee { key address: Text, side: Side, may_cancel: Bool }
pub data Team { people: List<Person>, invitees: List<Invitee>, may_invite_to: List<Side> }

// A query that reads the accounts can't take `db`, so src/privacy.stet can't call it. That calls
// the function beneath instead, and these claims say that the query only passes on its answer.
export query list(user: User, id: Text) -> Team {
  claim if succeeds { team_of(user: user, id: id) returned result }
  claim if fails { team_of(user: user, id: id) failed }

  team_of(user, database.state(), database.members(), id)
}

// By user id, for each signature. It has those who have left too.
export query addresses(user: User, id: Text) -> Map<Text, Text> {
  claim if succeeds { addresses_in(user: user, id: id) returned result }
  claim if fails { addresses_in(user: user, id: id) failed }

  addresses_in(user, database.state(), database.members(), id)
}

pub fn addresses_in(user: User, db: State, accounts: Members, id: Str) -> Map<Text, Text> {
  access.partner(db, user.id, id).addresses(db, accounts)
}

pub fn team_of(user: User, db: State, accounts: Members, id: Str) -> Team {
  partner = access.partner(db, user.id, id)
  people = partner.active_seats(db).map(((user_id, seat)) => Person {
    id: user_id,
    name: account.name_of(db, user_id),
    address: state.address_of(accounts, user_id),
    side: seat.side,
    is_you: user_id == user.id,
    is_disabled: state.is_disabled(accounts, user_id),
    may_remove: partner.removal_refusal(db, accounts, user_id, seat) is none,
  })

  invitees = partner.invitations(db).map(((address, invitation)) => Invitee {
    address,
    side: invitation.side,
    may_cancel: partner.may_invite(db, invitation.side),
  })

  Team { people, invitees, may_invite_to: Side.all.filter(side => partner.may_invite(db, side)) }
}

export mutation invite(edit db: State, edit tx: Tx, id: Text, side: Side, email: Email) {
  partner = access.partner(db, tx.user_id, id)
  partner.check_may_invite(db, side)
  address = "{email}".lower_ascii()
  if db.invitations.has((id, address)) {
    fail calls.invalid("They've already been invited.", field: "email")
  }

  if tx.members.by_name(address) is some(member) and db.seats.get((id, member.id)) is some(seat) {
    if seat.side != side {
      fail calls.invalid("Nobody can act for both sides.", field: "email")
    }

    if seat.is_active {
      fail calls.invalid("They're already in this partnership.", field: "email")
    }
  }

  db.invitations.insert((id, address), Invitation { side, invited_by: tx.user_id })
  notices.tell_invitee(edit db, edit tx, partner, address)
}

export mutation cancel_invitation(user: User, edit db: State, id: Text, address: Text) {
  partner = access.partner(db, user.id, id)
  invitation = db.invitations.get((id, address)) else fail access.no_longer_open()
  partner.check_may_invite(db, invitation.side)
  db.invitations.remove((id, address))
}

// Their entries and answers stay in the logbook.
export mutation remove(edit db: State, edit tx: Tx, id: Text, user_id: Text) {
  seat = access.partner(db, tx.user_id, id).seat_to_remove(db, tx.members, user_id)
  db.seats.put((id, user_id), Seat { ..seat, is_active: false })
  drop_lapsed_invitations(edit db, id)
}

// ## For the person who is invited

// `id` is the partnership's.
pub data Offer { key id: Text, profile: Profile, side: Side, invited_by: Text }

export query my_invitations(user: User) -> List<Offer> {
  (db, accounts) = (database.state(), database.members())
  address = state.address_of(accounts, user.id)
  access.ids_inviting(db, address).filter_map(id => offer(db, accounts, id, address))
}

fn offer(db: State, accounts: Members, id: Str, address: Str) -> Offer? {
  Invitation { side, invited_by } = try access.offered_invitation(db, accounts, id, address)
  profile = try access.profile_for_invitee(db, accounts, id, address)
  Offer { id, profile, side, invited_by: account.name_of(db, invited_by) }
}

// A side is for good, so this takes the one that they were shown.
export mutation accept(edit db: State, edit tx: Tx, id: Text, side: Seen<Side>) {
  address = state.address_of(tx.members, tx.user_id)
  invitation =
    access.offered_invitation(db, tx.members, id, address) else fail access.no_longer_open()
  side.check_unchanged(invitation.side)
  if db.seats.get((id, tx.user_id)) is some(seat) and seat.side != invitation.side {
    fail calls.forbidden("Nobody can act for both sides.")
  }

  db.seats.put((id, tx.user_id), db.new_seat(id, invitation.side, tx.now))
  db.invitations.remove((id, address))
  drop_lapsed_invitations(edit db, id)
}

export mutation decline(edit db: State, edit tx: Tx, id: Text) {
  address = state.address_of(tx.members, tx.user_id)
  if db.open_invitation(id, address) is none { fail access.no_longer_open() }
  db.invitations.remove((id, address))
}

// An invitation lasts only while its sender could send it again. Otherwise a founder could keep a
// spare one for the other side, and use it later to confirm their own work.
fn drop_lapsed_invitations(edit db: State, id: Str) {
  for (key, invitation) in db.invitations.all().under(id).to_list() {
    invariant every other: (Text, Text) {
      db.invitations.row(other) is none
        or db.invitations.row(other) == (old db).invitations.row(other)
    }

    if not db.may_invite(id, invitation.invited_by, invitation.side) { db.invitations.remove(key) }
  }
}
