test "an amount is rounded to the nearest centavo" {
  expect amount_for(230, 120.50) == 27_715
  expect amount_for(0.01, 120.49) == 1.20 and amount_for(0.01, 120.51) == 1.21
  expect amount_for(-0.01, 120.49) == -1.20 and amount_for(-0.01, 120.51) == -1.21
}

test "a tie is in the grower's favor, whichever side pays" {
  expect amount_for(0.25, 120.10) == 30.03
  expect amount_for(-0.25, 120.10) == -30.02
}

test "a logbook full of the largest cuttings can be settled at the highest price" {
  expect amount_for(40_000_000_000, 10_000) == 400_000_000_000_000
  expect amount_for(-40_000_000_000, 10_000) == -400_000_000_000_000
}

test "a price is from R$ 0.01 to R$ 10,000.00" {
  expect Price.of(Reais.units(each(1, 1_000_000))) is not none
  expect Price.of(Reais.units(each(-1, 0, 1_000_001))) is none
}
