import ./games { Game }
import ./helpers { game_at, plot_of }

const chilly = Weather { frost: Frost { night: 9, degrees: 3 } }

test "frost settles on the low limbs" {
  expect [0, 1, 2, 3, 5].map(height => chilly.frost_loss(:cox, height, has_candles: false))
    == [75, 50, 25, 0, 0]
}

test "frost spares a variety that opens later, but not one that has finished" {
  expect chilly.frost_loss(:laxton, 0, has_candles: false) == 0
  expect chilly.frost_loss(:russet, 0, has_candles: false) == 75
}

test "candles spare two more quarters, but not from the black frost" {
  expect [0, 1, 5].map(height => chilly.frost_loss(:cox, height, has_candles: true)) == [25, 0, 0]
  expect Weather { frost: black_frost }.frost_loss(:cox, each(0, 4, 5), has_candles: true) == 100
}

test "a gale takes most from the high limbs" {
  windy = Weather { has_gale: true }
  expect windy.gale_loss(0, has_hedge: false) == 20 and windy.gale_loss(5, has_hedge: false) == 70
  expect chilly.gale_loss(5, has_hedge: false) == 0
}

test "every game has one black frost, in year 3, 4 or 5" (seed: Int) {
  years = List.filled_by(12, index => index + 1)
  expect years.filter(year => of_year(seed, year).frost == some(black_frost)) is [3..=5]
}

// Over 3,000 years, chance alone moves either count by about 27.
test "half of all years have a frost, and two in five a gale" {
  skies = List.filled_by(3000, seed => of_year(seed, 6 + seed % 7))
  expect 1400 <= skies.count(sky => sky.frost is not none) <= 1600
  expect 1100 <= skies.count(sky => sky.has_gale) <= 1300
}

test "the weather is hidden until it has happened" (seed: Int) {
  expect Game(seed).open_page().sky == Weather {}
  expect not game_at(seed, year: 1, month: :september).open_page().sky.has_gale
}

test "the black frost can come in any of its years, whatever the first map shows of A1" {
  var pairs = Set<(Int, Int)>()
  for seed in 0..300 {
    for year in 3..=5 {
      if of_year(seed, year).frost == some(black_frost) {
        pairs.add((Game(seed).orchard.trees[plot_of("A1")].strength, year))
      }
    }
  }

  expect pairs.size == 7 * 3  // A tree has one of seven strengths.
}

// Whether each throw of a game's dice came out high, in the order that the player learns of them.
// Frosts in years 3 to 5 are told by the black frost's year alone, since it can only come once.
fn throws(seed: Int) -> List<Bool> {
  var seen = Game(seed).orchard.trees.map(tree => tree.strength > 600)
  for year in 1..=games.lease_years {
    sky = of_year(seed, year)
    if year == 3 { seen.push(sky.frost == some(black_frost)) }
    if year is not 3..=5 { seen.push(sky.frost is not none) }
    seen.push(sky.valley_set > 92)
    seen.push(sky.has_gale)
  }

  seen
}

// Over 3,000 games, chance alone moves the gap between two percentages by about 2.
test "nothing that the player has seen changes the odds of the weather to come" {
  played = List.filled_by(3000, seed => throws(seed))
  for clue in 0..played[0].size {
    high = played.filter(game => game[clue])
    low = played.filter(game => not game[clue])
    for event in clue + 1..played[0].size {
      after_high = 100 * high.count(game => game[event]) / high.size
      after_low = 100 * low.count(game => game[event]) / low.size
      expect (after_high - after_low).abs() <= 10
    }
  }
}
