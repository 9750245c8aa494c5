// The rules about who is in a partnership. `State.rules` applies them to every change.
part of state

fn apply_seat_rules(before: State, after: State, edit tx: saved_state.Tx) {
  (user_id, address) = (tx.user_id, address_of(tx.members, tx.user_id))

  kept_sides = tx.keeps_rule("nobody changes sides", keeps_sides(before, after))
  proved require kept_sides

  kept_invitations =
    tx.keeps_rule("each side invites its own people", invites_properly(before, after, user_id))
  proved require kept_invitations

  kept_seats = tx.keeps_rule(
    "people join by invitation, and only their side removes them",
    seats_properly(before, after, user_id, address),
  )
  proved require kept_seats

  kept_order = tx.keeps_rule("whoever joins comes after the rest", joins_last(before, after))
  proved require kept_order

  kept_growers = tx.keeps_rule(
    "nobody removes someone who was on the grower's side before them",
    spares_earlier_growers(before, after, user_id),
  )
  proved require kept_growers

  kept_both_sides =
    tx.keeps_rule("a side isn't emptied once the other has come", keeps_both_sides(before, after))
  proved require kept_both_sides

  has_able_host = joins_by_able_host(before, after, tx.members, address)
  kept_hosts = tx.keeps_rule("nobody gets in by a disabled account's invitation", has_able_host)
  proved require kept_hosts

  has_stand_ins = leaves_a_stand_in(before, after, tx.members)
  kept_stand_ins = tx.keeps_rule("a side isn't left to disabled accounts", has_stand_ins)
  proved require kept_stand_ins

  kept_profiles = tx.keeps_rule(
    "only its own people change a partnership",
    describes_own(before, after, user_id, address),
  )
  proved require kept_profiles
}

fn keeps_sides(before: State, after: State) -> Bool {
  after.seats.all_changes(before.seats, (_, old_seat, new_seat) => {
    old_seat is none or old_seat?.side == new_seat?.side
  })
}

fn invites_properly(before: State, after: State, user_id: Str) -> Bool {
  after.invitations.all_changes(before.invitations, ((id, _), _, changed) => {
    invitation = changed else return true
    invitation.invited_by == user_id and before.may_invite(id, user_id, invitation.side)
  })
}

// `address` is the user's own.
fn seats_properly(before: State, after: State, user_id: Str, address: Str) -> Bool {
  after.seats.all_changes(before.seats, ((id, holder_id), _, changed) => {
    seat = changed else return false
    if not seat.is_active { return before.side_of(id, user_id) == seat.side }
    is_founder = not before.partnerships.has(id)
    holder_id == user_id and (is_founder or before.open_invitation(id, address)?.side == seat.side)
  })
}

// So `joined_at` gives the order in which people came, whatever the clock has done.
fn joins_last(before: State, after: State) -> Bool {
  after.seats.all_changes(before.seats, ((id, _), _, changed) => {
    seat = changed else return true
    latest = before.last_joined_at(id) else return true
    not seat.is_active or latest < seat.joined_at
  })
}

// A farmer mustn't be locked out by someone whom they let in.
fn spares_earlier_growers(before: State, after: State, user_id: Str) -> Bool {
  after.seats.all_changes(before.seats, ((id, _), old_seat, new_seat) => {
    seat = old_seat else return true
    if seat.side is not :grower or new_seat?.is_active == true { return true }
    before.seats.get((id, user_id)) is some(own_seat) and own_seat.joined_at <= seat.joined_at
  })
}

// If a side were emptied, the other could then invite whom it liked to it.
fn keeps_both_sides(before: State, after: State) -> Bool {
  after.seats.all_changes(before.seats, ((id, _), _, changed) => {
    seat = changed else return false
    seat.is_active
      or after.people_on(id, seat.side) > 0
      or before.people_on(id, seat.side.other()) == 0
  })
}

// By `seats_properly`, anyone but a founder joins by the invitation to their own `address`.
fn joins_by_able_host(
  before: State,
  after: State,
  accounts: members.Members,
  address: Str,
) -> Bool {
  after.seats.all_changes(before.seats, ((id, _), _, changed) => {
    if changed?.is_active != true or not before.partnerships.has(id) { return true }
    invitation = before.invitations.get((id, address)) else return false
    accounts.get(invitation.invited_by)?.disabled != true
  })
}

// Nobody could sign for such a side, or let anyone in to it.
fn leaves_a_stand_in(before: State, after: State, accounts: members.Members) -> Bool {
  after.seats.all_changes(before.seats, ((id, holder_id), _, changed) => {
    seat = changed else return false
    seat.is_active
      or after.has_stand_in(accounts, id, seat.side, holder_id)
      or before.people_on(id, seat.side.other()) == 0
  })
}

// A partnership is never removed, or `seats_properly` would let anyone in as its founder. An
// invitee may accept or decline, which removes invitations.
fn describes_own(before: State, after: State, user_id: Str, address: Str) -> Bool {
  by_partners = after.partnerships.all_changes(before.partnerships, (id, _, changed) => {
    changed is not none and after.side_of(id, user_id) is not none
  })

  by_partners and after.invitations.all_changes(before.invitations, ((id, invitee), _, _) => {
    invitee == address
      or before.side_of(id, user_id) is not none
      or after.side_of(id, user_id) is not none
  })
}
