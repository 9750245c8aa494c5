// What timber comes to at a price. The page uses this too, to show an amount beforehand.
import ./standing { CubicMeters }

pub type Reais = Decimal(2)

// For each cubic meter.
pub type Price = Reais where 0 < it <= 10_000, "Enter a price from R$ 0.01 to R$ 10,000.00."

// What the mill pays the grower. If it's negative, the grower gives it back.
pub fn amount_for(volume: CubicMeters, price: Price) -> Reais {
  // It's the nearest centavo, and a half goes to the grower, whichever side pays.
  claim -50 < result.units * 100 - volume.units * price.units <= 50

  // Rounding never has the wrong side pay.
  claim (volume < 0 or result >= 0) and (volume > 0 or result <= 0)

  Reais.units((volume.units * price.units + 50).floor_div(100))
}
