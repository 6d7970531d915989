const chilly = Weather { frost: Frost { night: 9, degrees: 3 } }

test "frost settles on the low limbs" {
  expect [0, 1, 2, 3, 5].map(height => chilly.frost_loss(:cox, height)) == [75, 50, 25, 0, 0]
}

test "frost spares a variety that opens later, but not one that has finished" {
  expect chilly.frost_loss(:laxton, 0) == 0
  expect chilly.frost_loss(:russet, 0) == 75
}

test "candles spare two more quarters, but not from the black frost" {
  expect [0, 1, 5].map(height => chilly.frost_loss(:cox, height, has_candles: true)) == [25, 0, 0]
  expect Weather { frost: black_frost }.frost_loss(:cox, each(0, 4, 5), has_candles: true) == 100
}

test "a gale takes most from the high limbs" {
  windy = Weather { has_gale: true }
  expect windy.gale_loss(0) == 20 and windy.gale_loss(5) == 70
  expect chilly.gale_loss(5) == 0
}

test "every game has one black frost, in year 3, 4 or 5" (seed: Int) {
  years = List.filled_by(12, index => index + 1)
  expect years.filter(year => of_year(seed, year).frost == some(black_frost)) is [3..=5]
}

// Over 3,000 years, chance alone moves either count by about 27.
test "half of all years have a frost, and two in five a gale" {
  skies = List.filled_by(3000, seed => of_year(seed, 6 + seed % 7))
  expect 1400 <= skies.count(sky => sky.frost is not none) <= 1600
  expect 1100 <= skies.count(sky => sky.has_gale) <= 1300
}
