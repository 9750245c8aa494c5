// How each cutting stands now, and what's owed for it. Its own entry never changes, so this is read
// from later ones.
part of logbook

pub fn Logbook.confirmed_cutting(self, number: Int) -> Cutting? {
  claim every cutting: Cutting {
    (result == cutting) == any at, entry in @entries {
      at + 1 == number and entry.status is :confirmed and entry.subject == :cutting(cutting)
    }
  }

  if number < 1 or number > @entries.size { return none }
  saved = @entries[number - 1]
  if saved.status is :confirmed and saved.subject is :cutting(cutting) { cutting } else { none }
}

// The correction that's in force. Only one waits for each cutting, so the last one written is also
// the last one confirmed.
pub fn Logbook.correction_of(self, number: Int) -> Correction? {
  claim (result is none)
    == every entry in @entries { confirmed_correction(entry)?.cutting != number }
  claim if result is some(correction) {
    correction.cutting == number and any at in 0..@entries.size {
      confirmed_correction(@entries[at]) == correction and every later in at + 1..@entries.size {
        confirmed_correction(@entries[later])?.cutting != number
      }
    }
  }

  @entries.last_where(it => it.corrects(number) and it.status is :confirmed)?.correction()
}

pub spec fn confirmed_correction(entry: Entry) -> Correction? {
  if entry.status is :confirmed and entry.subject is :correction(correction) {
    correction
  } else {
    none
  }
}

// What the cutting with that number counts as, which is 0 once it's struck out.
pub fn Logbook.volume_of(self, number: Int, cutting: Cutting) -> CubicMeters {
  claim match @correction_of(number) {
    none => result == cutting.volume
    some(correction) => if correction.volume is some(volume) {
      result == volume
    } else {
      result == 0
    }
  }

  correction = @correction_of(number) else return cutting.volume
  correction.volume else 0
}

pub fn Logbook.correction_refusal(self, correction: Correction) -> CallError? {
  claim (result is none)
    == (@confirmed_cutting(correction.cutting) is some(measured)
      and @volume_of(correction.cutting, measured) > 0
      and @volume_of(correction.cutting, measured) != (correction.volume else 0)
      and every entry in @entries {
        if entry.status is :waiting and entry.subject is :correction(other) {
          other.cutting != correction.cutting
        }
      })

  number = correction.cutting
  cutting = @confirmed_cutting(number)
    else return calls.invalid("Only a confirmed cutting can be corrected.")
  volume = @volume_of(number, cutting)
  if volume == 0 {
    calls.invalid("That cutting has been struck out, so it can't be corrected.")
  } else if @entries.any(it => it.corrects(number) and it.status is :waiting) {
    calls.invalid("A correction of that cutting is already waiting.")
  } else if correction.volume is some(corrected) and corrected == volume {
    calls.invalid("That's the volume that it has now.", field: "volume")
  } else {
    none
  }
}

// ## What's owed to the grower

// It's 0 for any entry but a confirmed cutting.
pub fn Logbook.growers_part(self, number: Int) -> CubicMeters {
  claim if @confirmed_cutting(number) is some(cut) and @standing_on(cut.cut_on) is some(then) {
    result.units == then.grower_part(@volume_of(number, cut).units)
  }

  cutting = @confirmed_cutting(number) else return 0
  held = @standing_on(cutting.cut_on) else panic("terms are agreed before any cutting")
  held.divide(@volume_of(number, cutting)).grower
}

// How much of that cutting the confirmed settlements have covered.
pub fn Logbook.settled_for(self, number: Int) -> CubicMeters {
  claim result.units == settled_in(@entries, number)

  @entries.sum(it => it.settles(number))
}

fn Logbook.owed_for(self, number: Int) -> CubicMeters {
  @growers_part(number) - @settled_for(number)
}

// `paid` is less what the grower has given back.
pub data Balance {
  grower_total: CubicMeters,
  settled: CubicMeters,
  outstanding: CubicMeters,
  paid: Reais,
}

pub fn Logbook.balance(self) -> Balance {
  claim result.outstanding.units == @owed_up_to(@entries.size)

  var grower_total: CubicMeters = 0, settled: CubicMeters = 0
  for index in 0..@entries.size {
    invariant grower_total.units - settled.units == @owed_up_to(index)

    if @confirmed_cutting(index + 1) is none { continue }
    grower_total += @growers_part(index + 1)
    settled += @settled_for(index + 1)
  }

  paid = @entries.sum(it => it.pays())
  Balance { grower_total, settled, outstanding: grower_total - settled, paid }
}

pub fn Logbook.lines_due(self, last_day: Date) -> List<SettlementLine> {
  claim every line in result {
    @is_owed_by(line.cutting, last_day) and line.volume.units == @owed_units(line.cutting)
  }

  claim every number in 1..=@entries.size {
    if @is_owed_by(number, last_day) { result.any(line => line.cutting == number) }
  }

  claim every at in 1..result.size { result[at - 1].cutting < result[at].cutting }

  cuttings = @numbers_where(
    it => it.status is :confirmed and it.subject is :cutting(cutting) and cutting.cut_on <= last_day
  )
  lines = cuttings.map(cutting => SettlementLine { cutting, volume: @owed_for(cutting) })
  lines.filter(line => line.volume != 0)
}

pub fn Logbook.new_settlement(self, last_day: Date, price: Price?, note: Note) -> Settlement {
  claim result.last_day == last_day and result.lines == @lines_due(last_day)
  claim result.total.units == result.lines.sum(line => line.volume.units)
  claim result.payment?.price == price
  claim if result.payment is some(paid) {
    -50 < paid.amount.units * 100 - result.total.units * paid.price.units <= 50
  }

  lines = @lines_due(last_day)
  total = lines.sum(line => line.volume)
  Settlement {
    last_day,
    payment: price.map(it => Payment { price: it, amount: money.amount_for(total, it) }),
    note,
    corrections_before: @corrections_to(lines),
    lines,
    total,
  }
}

pub fn Logbook.settlement_refusal(self, settlement: Settlement, today: Date) -> CallError? {
  claim (result is none)
    == (settlement.last_day < today and settlement.lines.size > 0 and every entry in @entries {
      entry.status is not :waiting or entry.subject is not :settlement(_)
    })

  if @entries.any(it => it.subject is :settlement(_) and it.status is :waiting) {
    calls.invalid("Another settlement is already waiting.")
  } else if settlement.last_day >= today {
    calls.invalid("The last day has to be before today.", field: "last_day")
  } else if settlement.lines.is_empty() {
    calls.invalid("There's nothing to settle up to that day.", field: "last_day")
  } else {
    none
  }
}

// Whether it may be recorded on `today`, with just those figures.
pub fn Logbook.is_due(self, settlement: Settlement, today: Date) -> Bool {
  claim if result {
    @settlement_refusal(settlement, today) is none
      and settlement.lines == @lines_due(settlement.last_day)
      and settlement.total.units == settlement.lines.sum(line => line.volume.units)
      and if settlement.payment is some(paid) {
        -50 < paid.amount.units * 100 - settlement.total.units * paid.price.units <= 50
      }
  }

  Settlement { last_day, payment, note, .. } = settlement
  @settlement_refusal(settlement, today) is none
    and settlement == @new_settlement(last_day, payment?.price, note)
}

// Whether each cutting on its lines has been settled for exactly the grower's part.
pub fn Logbook.is_square_on(self, settlement: Settlement) -> Bool {
  claim result == @has_settled_exactly(settlement)

  settlement.lines.all(line => @settled_for(line.cutting) == @growers_part(line.cutting))
}

// Whether a settlement that's waiting can still be confirmed. Only a correction changes what's owed
// for its lines, but this tests each of them too, so that no timber could ever be settled twice.
pub fn Logbook.is_current(self, settlement: Settlement) -> Bool {
  claim if result {
    every line in settlement.lines {
      settled_in(@entries, line.cutting) + on_lines(settlement, line.cutting)
        == @growers_part(line.cutting).units
    }
  }

  @corrections_to(settlement.lines) == settlement.corrections_before
    and settlement.lines.all(line => settlement.covers(line.cutting) == @owed_for(line.cutting))
}

fn Logbook.corrections_to(self, lines: [SettlementLine]) -> Int {
  @entries.count(
    it => it.status is :confirmed
      and it.subject is :correction(correction)
      and lines.any(line => line.cutting == correction.cutting)
  )
}

// ## For the claims, in hundredths of a cubic meter

// These say again what Entry's methods do, so that one slip can't change the code and its claims.
pub spec fn on_lines(settlement: Settlement, cutting: Int) -> Int {
  settlement.lines.sum(line => if line.cutting == cutting { line.volume.units } else { 0 })
}

pub spec fn settled_by(entry: Entry, cutting: Int) -> Int {
  :settlement(settlement) = entry.subject else return 0
  if entry.status is :confirmed { on_lines(settlement, cutting) } else { 0 }
}

pub spec fn settled_in(entries: [Entry], cutting: Int) -> Int {
  entries.sum(entry => settled_by(entry, cutting))
}

pub spec fn Logbook.has_settled_exactly(self, settlement: Settlement) -> Bool {
  every line in settlement.lines {
    settled_in(@entries, line.cutting) == @growers_part(line.cutting).units
  }
}

pub spec fn Logbook.owed_units(self, number: Int) -> Int {
  if @confirmed_cutting(number) is none { return 0 }
  @growers_part(number).units - settled_in(@entries, number)
}

spec fn Logbook.is_owed_by(self, number: Int, last_day: Date) -> Bool {
  @confirmed_cutting(number) is some(cutting)
    and cutting.cut_on <= last_day
    and @owed_units(number) != 0
}

// What's outstanding for the cuttings among the first `count` entries.
pub spec fn Logbook.owed_up_to(self, count: Int) -> Int {
  if count <= 0 { 0 } else { @owed_up_to(count - 1) + @owed_units(count) }
}
