fn standing(grower_work: Size, mill_work: Size, minimum_share: Percent) -> Standing {
  Standing { land: 20, grower_work, mill_work, minimum_share }
}

test "a cutting is divided by points, and the land's are the grower's" {
  expect standing(25, 55, 30).divide(800) == Division { grower: 360, mill: 440, top_up: 0 }
}

test "the grower has it all until the mill has earned something" {
  expect standing(0, 0, 30).divide(12.34) == Division { grower: 12.34, mill: 0, top_up: 0 }
}

test "the minimum tops up the grower's part" {
  expect standing(0, 80, 30).divide(800) == Division { grower: 240, mill: 560, top_up: 80 }
  expect standing(0, 80, 30).is_below_minimum()
  expect not standing(10, 70, 30).is_below_minimum()
}

test "points are rounded to the nearest hundredth, and a tie goes to the grower" {
  expect standing(0, 40, 0).divide(100).grower == 33.33
  expect standing(20, 20, 0).divide(100).grower == 66.67
  expect standing(0, 20, 0).divide(0.01).grower == 0.01
}

test "rounding doesn't take a grower who is just at the minimum below it" {
  expect standing(10, 70, 30).divide(100.01).grower == 30.01
}

test "the largest cutting can be divided by the most points" {
  expect standing(1_999_980, 2_000_000, 100).divide(10_000_000).mill == 0
}
