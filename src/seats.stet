// Who has a seat in a partnership, and who may be invited to one. Both access.stet and the rules
// ask these.
part of state

// The side that someone acts for, or none if they aren't in the partnership.
pub fn State.side_of(self, partnership_id: Str, user_id: Str) -> Side? {
  claim every side: Side {
    (result == side) == is_seated(@seats.row((partnership_id, user_id)), side)
  }

  seat = try @seats.get((partnership_id, user_id))
  if seat.is_active { seat.side } else { none }
}

pub spec fn is_seated(seat: Seat?, side: Side) -> Bool {
  seat?.is_active == true and seat?.side == side
}

pub spec fn State.has_anyone(self, partnership_id: Str, side: Side) -> Bool {
  any user_id: Text { is_seated(@seats.row((partnership_id, user_id)), side) }
}

// Each side chooses its own people, apart from its first, whom the other side has to bring in.
pub fn State.may_invite(self, partnership_id: Str, user_id: Str, side: Side) -> Bool {
  spec seat = @seats.row((partnership_id, user_id))
  claim result
    == (is_seated(seat, side)
      or (seat?.is_active == true and not @has_anyone(partnership_id, side)))

  own_side = @side_of(partnership_id, user_id) else return false
  side == own_side or @people_on(partnership_id, side) == 0
}

pub fn State.open_invitation(self, partnership_id: Str, address: Str) -> Invitation? {
  spec saved = @invitations.row((partnership_id, address))
  spec is_open = saved is some(sent) and @may_invite(partnership_id, sent.invited_by, sent.side)
  claim if is_open { result == saved } else { result is none }

  invitation = try @invitations.get((partnership_id, address))
  if @may_invite(partnership_id, invitation.invited_by, invitation.side) {
    invitation
  } else {
    none
  }
}

// Everyone has shown that their address is theirs, by a code or a link that was mailed to it.
pub fn address_of(accounts: members.Members, user_id: Str) -> Text {
  (accounts.get(user_id)?.name else "").lower_ascii()
}

pub fn is_disabled(accounts: members.Members, user_id: Str) -> Bool {
  accounts.get(user_id)?.disabled == true
}

// Whether the side has someone besides this person, whose account isn't disabled.
pub fn State.has_stand_in(
  self,
  accounts: members.Members,
  partnership_id: Str,
  side: Side,
  user_id: Str,
) -> Bool {
  claim result == any other_id: Text {
    other_id != user_id
      and is_seated(@seats.row((partnership_id, other_id)), side)
      and accounts.get(other_id)?.disabled != true
  }

  for row in @seats.all_with_key(it => it.side, (partnership_id, side.name)) {
    if row.key().1 != user_id and not is_disabled(accounts, row.key().1) { return true }
  }

  false
}

// This counts those who are disabled, since they keep their seats.
pub fn State.people_on(self, partnership_id: Str, side: Side) -> Int {
  claim (result > 0) == @has_anyone(partnership_id, side)

  @seats.count_by(it => it.side, (partnership_id, side.name))
}

// Whoever takes it comes after the rest, even if the clock has stood still or been set back.
pub fn State.new_seat(self, partnership_id: Str, side: Side, now: Moment) -> Seat {
  latest = @last_joined_at(partnership_id) else return Seat { side, joined_at: now }
  Seat { side, joined_at: max(now, Moment.from_ms(latest.ms() + 1)) }
}

// This counts those who have been removed too.
fn State.last_joined_at(self, partnership_id: Str) -> Moment? {
  claim every user_id: Text {
    if @seats.row((partnership_id, user_id)) is some(seat) {
      result is some(latest) and seat.joined_at <= latest
    }
  }

  var last: Moment? = none
  for row in @seats.all().under(partnership_id) {
    invariant every user_id: Text {
      if @seats.row((partnership_id, user_id)) is some(seat) {
        (last is some(latest) and seat.joined_at <= latest)
          or _rest.rows_left().has((partnership_id, user_id))
      }
    }

    joined_at = row.value().joined_at
    last = max(joined_at, last else joined_at)
  }

  last
}
