// How points turn into shares of timber. The page uses this too, to show a division beforehand.
import ./side { Side }

pub type Points = Int where 1 <= it <= 10_000, "Enter from 1 to 10,000 points."
pub type Percent = Int where 0 <= it <= 100, "Enter a whole percentage, from 0 to 100."
pub type CubicMeters = Decimal(2)

// What each side has earned by some day. The land's points are the grower's.
pub data Standing { land: Points, grower_work: Size, mill_work: Size, minimum_share: Percent }

pub fn Standing.grower_points(self) -> Int { @land + @grower_work }
pub fn Standing.total_points(self) -> Int { @grower_points() + @mill_work }

// Whether the points alone would leave the grower with less than the minimum.
pub fn Standing.is_below_minimum(self) -> Bool {
  @grower_points() * 100 < @total_points() * @minimum_share
}

// How things would stand if `side` were awarded one more job.
pub fn Standing.with_award(self, side: Side, points: Points) -> Standing {
  match side {
    :grower => Standing { ..self, grower_work: @grower_work + points }
    :mill => Standing { ..self, mill_work: @mill_work + points }
  }
}

// The grower's part of `whole` by points alone, to the nearest unit. A half goes to the grower.
fn Standing.earned_part(self, whole: Size) -> Int {
  spec earned = @land + @grower_work
  spec total = earned + @mill_work
  claim -total < 2 * (result * total - whole * earned) <= total
  claim 0 <= result <= whole

  (2 * whole * @grower_points() + @total_points()) / (2 * @total_points())
}

// The grower's part of `whole`, which may count hundredths of a cubic meter, or of anything else.
pub fn Standing.grower_part(self, whole: Size) -> Int {
  // It's the least that covers both what was earned and the minimum.
  claim result >= @earned_part(whole) and result * 100 >= whole * @minimum_share
  claim result == @earned_part(whole) or (result - 1) * 100 < whole * @minimum_share
  claim result <= whole

  max(@earned_part(whole), (whole * @minimum_share).ceil_div(100))
}

// `top_up` is how much of the grower's part is there only because of the minimum.
pub data Division { grower: CubicMeters, mill: CubicMeters, top_up: CubicMeters }

pub fn Standing.divide(self, volume: CubicMeters) -> Division {
  require volume >= 0
  claim result.grower.units == @grower_part(volume.units)

  // No timber is lost or invented, nobody owes any, and rounding never eats into the minimum.
  claim result.grower + result.mill == volume
  claim result.grower >= 0 and result.mill >= 0
  claim result.grower.units * 100 >= volume.units * @minimum_share

  grower = CubicMeters.units(@grower_part(volume.units))
  earned = CubicMeters.units(@earned_part(volume.units))
  Division { grower, mill: volume - grower, top_up: grower - earned }
}

// Doing a job never costs a side any timber.
pub proof fn work_never_costs_timber(less: Standing, more: Standing, whole: Size) {
  require more.land == less.land and more.minimum_share == less.minimum_share
  require more.grower_work >= less.grower_work and more.mill_work <= less.mill_work
  claim more.grower_part(whole) >= less.grower_part(whole)
}
