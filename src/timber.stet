// How each cutting stands now, and what's owed for it. Its own entry never changes, so this is read
// from later ones.
part of logbook

pub fn Logbook.confirmed_cutting(self, number: Int) -> Cutting? {
  if number < 1 or number > @entries.size { return none }
  saved = @entries[number - 1]
  if saved.status is :confirmed and saved.subject is :cutting(cutting) { cutting } else { none }
}

// The correction that's in force. Only one waits for each cutting, so the last one written is also
// the last one confirmed.
pub fn Logbook.correction_of(self, number: Int) -> Correction? {
  claim (result is none)
    == every entry in @entries { confirmed_correction(entry)?.cutting != number }
  claim if result is some(correction) {
    correction.cutting == number and any at in 0..@entries.size {
      confirmed_correction(@entries[at]) == correction and every later in at + 1..@entries.size {
        confirmed_correction(@entries[later])?.cutting != number
      }
    }
  }

  @entries.last_where(it => it.corrects(number) and it.status is :confirmed)?.correction()
}

pub spec fn confirmed_correction(entry: Entry) -> Correction? {
  if entry.status is :confirmed and entry.subject is :correction(correction) {
    correction
  } else {
    none
  }
}

// What the cutting with that number counts as, which is 0 once it's struck out.
pub fn Logbook.volume_of(self, number: Int, cutting: Cutting) -> CubicMeters {
  correction = @correction_of(number) else return cutting.volume
  correction.volume else 0
}

pub fn Logbook.correction_refusal(self, correction: Correction) -> CallError? {
  number = correction.cutting
  cutting = @confirmed_cutting(number)
    else return calls.invalid("Only a confirmed cutting can be corrected.")
  volume = @volume_of(number, cutting)
  if volume == 0 {
    calls.invalid("That cutting has been struck out, so it can't be corrected.")
  } else if @entries.any(it => it.corrects(number) and it.status is :waiting) {
    calls.invalid("A correction of that cutting is already waiting.")
  } else if correction.volume is some(corrected) and corrected == volume {
    calls.invalid("That's the volume that it has now.", field: "volume")
  } else {
    none
  }
}

// ## What's owed to the grower

// It's 0 for any entry but a confirmed cutting.
pub fn Logbook.growers_part(self, number: Int) -> CubicMeters {
  cutting = @confirmed_cutting(number) else return 0
  held = @standing_on(cutting.cut_on) else panic("terms are agreed before any cutting")
  held.divide(@volume_of(number, cutting)).grower
}

// How much of that cutting the confirmed settlements have covered.
pub fn Logbook.settled_for(self, number: Int) -> CubicMeters {
  claim result.units == settled_in(@entries, number)

  @entries.sum(it => it.settles(number))
}

fn Logbook.owed_for(self, number: Int) -> CubicMeters {
  @growers_part(number) - @settled_for(number)
}

// `paid` is less what the grower has given back.
pub data Balance {
  grower_total: CubicMeters,
  settled: CubicMeters,
  outstanding: CubicMeters,
  paid: Reais,
}

pub fn Logbook.balance(self) -> Balance {
  cuttings = @numbers_where(it => it.status is :confirmed and it.subject is :cutting(_))
  grower_total = cuttings.sum(number => @growers_part(number))
  settled = cuttings.sum(number => @settled_for(number))
  Balance {
    grower_total,
    settled,
    outstanding: grower_total - settled,
    paid: @entries.sum(it => it.pays()),
  }
}

pub fn Logbook.lines_due(self, last_day: Date) -> List<SettlementLine> {
  cuttings = @numbers_where(
    it => it.status is :confirmed and it.subject is :cutting(cutting) and cutting.cut_on <= last_day
  )
  lines = cuttings.map(cutting => SettlementLine { cutting, volume: @owed_for(cutting) })
  lines.filter(line => line.volume != 0)
}

pub fn Logbook.new_settlement(self, last_day: Date, price: Price?, note: Note) -> Settlement {
  lines = @lines_due(last_day)
  total = lines.sum(line => line.volume)
  Settlement {
    last_day,
    payment: price.map(it => Payment { price: it, amount: money.amount_for(total, it) }),
    note,
    corrections_before: @corrections_to(lines),
    lines,
    total,
  }
}

pub fn Logbook.settlement_refusal(self, settlement: Settlement, today: Date) -> CallError? {
  if @entries.any(it => it.subject is :settlement(_) and it.status is :waiting) {
    calls.invalid("Another settlement is already waiting.")
  } else if settlement.last_day >= today {
    calls.invalid("The last day has to be before today.", field: "last_day")
  } else if settlement.lines.is_empty() {
    calls.invalid("There's nothing to settle up to that day.", field: "last_day")
  } else {
    none
  }
}

// Whether it may be recorded on `today`, with just those figures.
pub fn Logbook.is_due(self, settlement: Settlement, today: Date) -> Bool {
  Settlement { last_day, payment, note, .. } = settlement
  @settlement_refusal(settlement, today) is none
    and settlement == @new_settlement(last_day, payment?.price, note)
}

// Whether each cutting on its lines has been settled for exactly the grower's part.
pub fn Logbook.is_square_on(self, settlement: Settlement) -> Bool {
  claim result == @has_settled_exactly(settlement)

  settlement.lines.all(line => @settled_for(line.cutting) == @growers_part(line.cutting))
}

// Whether a settlement that's waiting can still be confirmed. Only a correction changes what's owed
// for its lines, but this tests each of them too, so that no timber could ever be settled twice.
pub fn Logbook.is_current(self, settlement: Settlement) -> Bool {
  claim if result {
    every line in settlement.lines {
      settled_in(@entries, line.cutting) + on_lines(settlement, line.cutting)
        == @growers_part(line.cutting).units
    }
  }

  @corrections_to(settlement.lines) == settlement.corrections_before
    and settlement.lines.all(line => settlement.covers(line.cutting) == @owed_for(line.cutting))
}

fn Logbook.corrections_to(self, lines: [SettlementLine]) -> Int {
  @entries.count(
    it => it.status is :confirmed
      and it.subject is :correction(correction)
      and lines.any(line => line.cutting == correction.cutting)
  )
}

// ## For the claims, in hundredths of a cubic meter

// These say again what Entry's methods do, so that one slip can't change the code and its claims.
pub spec fn on_lines(settlement: Settlement, cutting: Int) -> Int {
  settlement.lines.sum(line => if line.cutting == cutting { line.volume.units } else { 0 })
}

pub spec fn settled_by(entry: Entry, cutting: Int) -> Int {
  :settlement(settlement) = entry.subject else return 0
  if entry.status is :confirmed { on_lines(settlement, cutting) } else { 0 }
}

pub spec fn settled_in(entries: [Entry], cutting: Int) -> Int {
  entries.sum(entry => settled_by(entry, cutting))
}

pub spec fn Logbook.has_settled_exactly(self, settlement: Settlement) -> Bool {
  every line in settlement.lines {
    settled_in(@entries, line.cutting) == @growers_part(line.cutting).units
  }
}
