// Proves that no timber is settled twice, and that neither side alone changes what's owed.
part of state

proof fn no_timber_is_settled_twice(before: State, after: State) {
  claim every id: Text {
    every number: Int { is_square_at(before, after, id, number) }
  }

  prove every id: Text {
    every number: Int { is_square_at(before, after, id, number) }
  } by {
    confirming_squares(before, after, id, number)
  }
}

// If the change confirms a settlement there, the logbook that it leaves has each line settled
// exactly.
spec fn is_square_at(before: State, after: State, id: Str, number: Int) -> Bool {
  some(:settlement(settlement)) = after.entry_at(id, number)?.subject else return true
  if confirms(before, after, id, number, settlement) {
    every later: Logbook {
      if after.has_logbook(id, later) { later.has_settled_exactly(settlement) }
    }
  }
}

proof fn confirming_squares(before: State, after: State, id: Str, number: Int) {
  claim is_square_at(before, after, id, number)

  some(:settlement(settlement)) = after.entry_at(id, number)?.subject else return
  if not confirms(before, after, id, number, settlement) { return }
  prove every earlier: Logbook {
    every later: Logbook {
      if before.has_logbook(id, earlier) and after.has_logbook(id, later) {
        later.has_settled_exactly(settlement)
      }
    }
  } by {
    if before.has_logbook(id, earlier) and after.has_logbook(id, later) {
      squares_from(before, after, id, earlier, later, number, settlement)
    }
  }
}

spec fn confirms(
  before: State,
  after: State,
  id: Str,
  number: Int,
  settlement: Settlement,
) -> Bool {
  saved = after.entry_at(id, number) else return false
  is_lawful(before, after)
    and settles_properly(before, after)
    and not is_untouched(before, after, id, number)
    and saved.status is :confirmed
    and saved.subject == :settlement(settlement)
}

proof fn squares_from(
  before: State,
  after: State,
  id: Str,
  earlier: Logbook,
  later: Logbook,
  number: Int,
  settlement: Settlement,
) {
  require confirms(before, after, id, number, settlement)
  require before.has_logbook(id, earlier) and after.has_logbook(id, later)
  claim later.has_settled_exactly(settlement)

  prove is_lawful_at(before, after, id, number)
  prove touches_only(before, after, id, number)
  prove earlier.is_current(settlement)
  prove 1 <= number <= earlier.entries.size
  prove after.entry_at(id, earlier.entries.size) is not none
  prove before.entry_at(id, later.entries.size) is not none
  prove later.entries.size == earlier.entries.size
  prove differ_only_at(earlier.entries, later.entries, number - 1)
  prove earlier.entries[number - 1].status is :waiting
  prove later.entries[number - 1].status is :confirmed
    and later.entries[number - 1].subject == :settlement(settlement)
  prove confirms_only_settlements(earlier, later)
  prove every line in settlement.lines {
    later.growers_part(line.cutting) == earlier.growers_part(line.cutting)
      and settled_in(later.entries, line.cutting)
        == settled_in(earlier.entries, line.cutting) + on_lines(settlement, line.cutting)
  } by {
    parts_are_kept(earlier, later, line.cutting)
    settled_grows(earlier.entries, later.entries, number - 1, line.cutting)
  }
}

spec fn differ_only_at(earlier: [Entry], later: [Entry], index: Int) -> Bool {
  later.size == earlier.size
    and every at in 0..later.size { at == index or identical(later[at], earlier[at]) }
}

proof fn settled_grows(earlier: [Entry], later: [Entry], index: Int, cutting: Int) {
  require index >= 0 and differ_only_at(earlier, later, index)
  claim settled_in(later, cutting) - settled_in(earlier, cutting)
    == if index < later.size {
      settled_by(later[index], cutting) - settled_by(earlier[index], cutting)
    } else {
      0
    }

  if later.size > 0 {
    settled_grows(earlier[..later.size - 1], later[..later.size - 1], index, cutting)
  }
}

spec fn confirms_only_settlements(earlier: Logbook, later: Logbook) -> Bool {
  confirms_only(earlier.entries, later.entries, (_, saved) => saved.subject is :settlement(_))
}

// A settlement has no bearing on how a cutting is divided.
proof fn parts_are_kept(earlier: Logbook, later: Logbook, number: Int) {
  require confirms_only_settlements(earlier, later)
  claim later.growers_part(number) == earlier.growers_part(number)

  prove later.confirmed_cutting(number) == earlier.confirmed_cutting(number)
  prove later.correction_of(number) == earlier.correction_of(number)

  if earlier.confirmed_cutting(number) is some(cutting) {
    sums_agree(earlier.entries, later.entries, :grower, cutting.cut_on)
    sums_agree(earlier.entries, later.entries, :mill, cutting.cut_on)
    prove later.standing_on(cutting.cut_on) == earlier.standing_on(cutting.cut_on)
  }
}

// ## Neither side alone

// `earlier` and `later` are one partnership's logbook, as it's saved before and after a change.
// The end of `State.rules` has the first `require` proved of every change.
pub proof fn volumes_take_both_sides(
  before: State,
  after: State,
  id: Str,
  earlier: Logbook,
  later: Logbook,
  number: Int,
  cutting: Cutting,
) {
  require is_lawful(before, after)
  require before.has_logbook(id, earlier) and after.has_logbook(id, later)
  require earlier.confirmed_cutting(number) == cutting
  claim later.confirmed_cutting(number) == cutting
  claim later.volume_of(number, cutting) == earlier.volume_of(number, cutting)
    or any at, saved in later.entries {
      is_agreed_anew(earlier, at, saved) and logbook.confirmed_correction(saved)?.cutting == number
    }

  lawful_confirmations_are_agreed(before, after, id, earlier, later)
}

pub proof fn outstanding_takes_both_sides(
  before: State,
  after: State,
  id: Str,
  earlier: Logbook,
  later: Logbook,
) {
  require is_lawful(before, after)
  require before.has_logbook(id, earlier) and after.has_logbook(id, later)
  require every at, saved in later.entries { not is_agreed_anew(earlier, at, saved) }
  claim later.owed_up_to(later.entries.size) == earlier.owed_up_to(earlier.entries.size)

  lawful_confirmations_are_agreed(before, after, id, earlier, later)
  prove every number: Int {
    later.growers_part(number) == earlier.growers_part(number)
      and settled_in(later.entries, number) == settled_in(earlier.entries, number)
  } by {
    parts_are_kept(earlier, later, number)
    settled_is_kept(earlier.entries, later.entries, number)
  }

  owed_is_kept(earlier, later, later.entries.size)
}

// Whether it was waiting in `earlier`, and is now confirmed, with a signature from each side.
spec fn is_agreed_anew(earlier: Logbook, at: Int, saved: Entry) -> Bool {
  earlier.entries.get(at)?.status == :waiting
    and saved.status is :confirmed
    and saved.closed?.side == saved.recorded.side.other()
}

proof fn lawful_confirmations_are_agreed(
  before: State,
  after: State,
  id: Str,
  earlier: Logbook,
  later: Logbook,
) {
  require is_lawful(before, after)
  require before.has_logbook(id, earlier) and after.has_logbook(id, later)
  claim confirms_only(
    earlier.entries,
    later.entries,
    (at, saved) => is_agreed_anew(earlier, at, saved),
  )
}

proof fn settled_is_kept(earlier: [Entry], later: [Entry], cutting: Int) {
  require confirms_only(earlier, later, (_, _) => false)
  claim settled_in(later, cutting) == settled_in(earlier, cutting)

  if later.size > 0 {
    settled_is_kept(earlier[..min(earlier.size, later.size - 1)], later[..later.size - 1], cutting)
  }
}

proof fn owed_is_kept(earlier: Logbook, later: Logbook, count: Int) {
  require count >= 0 and confirms_only(earlier.entries, later.entries, (_, _) => false)
  require every number: Int { later.owed_units(number) == earlier.owed_units(number) }
  claim later.owed_up_to(count) == earlier.owed_up_to(min(count, earlier.entries.size))

  if count > 0 { owed_is_kept(earlier, later, count - 1) }
}
