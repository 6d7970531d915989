const glut = Market { valley_crop: 100 }
const famine = Market { valley_crop: 0 }

expect [104, 105, 139, 140].map(grams => grade_of(grams)) == [:cider, :table, :table, :fancy]

test "a sale is the weight at the price, less the pickers' wages" {
  sale = famine.offer(:cox, 200, 150)
  expect sale.pence_per_kilo == 450
  expect (sale.good_grams(), sale.takings(), sale.profit()) == (30_000, 13_500, 13_300)
}

test "small apples pay for their picking in a lean year, but not in a glut" {
  expect glut.offer(:laxton, 600, 70).profit() == -264
  expect famine.offer(:laxton, 600, 70).profit() == 744
  expect famine.offer(:laxton, 600, 70).good_grams() == 0
}

test "table fruit pays even in a glut" (variety: Variety) {
  expect glut.offer(variety, 1, table_grams).profit() > 0
}

test "the valley swings between glut and dearth" {
  lean = glut.next_year(weather.fair_spring)
  expect lean.valley_crop == 15 and lean.next_year(weather.fair_spring).valley_crop == 82
}

test "a black frost empties the valley, and a glut follows" (market: Market) {
  frozen = market.next_year(Weather { frost: weather.black_frost })
  expect frozen == famine and frozen.next_year(weather.fair_spring) == glut
}
