import ./helpers { advance_to, b2_top, game_at, limbs_of, plot_of }

test "each job has its months" {
  (month, job) =
    each((Month.june, Job.graft(:cox)), (Month.september, Job.thin(0)), (Month.august, Job.pick))
  var game = game_at(1, year: 1, month: month)
  expect game.work(b2_top, job) fails :wrong_month
}

test "thinning stops when the hours run out" {
  var game = Game { ..game_at(1, year: 1, month: :june), hours: 2 }
  game.work(b2_top, :thin(0))
  expect game.orchard.limb(b2_top).tally.thinned_early == 100
  expect game.work(b2_top, :thin(0)) fails :no_hours
}

// B2's apple weight in September, and its blossoms next spring.
fn after_thinning(month: Month?) -> (Int, Int) {
  var game = game_at(1, year: 1, month: month else :june)
  if month is not none {
    for place in limbs_of("B2") { game.work(place, :thin(200)) }
  }

  advance_to(edit game, 1, :september)
  grams = game.orchard.trees[plot_of("B2")].apple_grams
  advance_to(edit game, 2, :march)
  (grams, game.orchard.trees[plot_of("B2")].blossoms())
}

test "thinning in August helps the apples' size, but only June's helps the buds" {
  (unthinned, late, early) = (after_thinning(none), after_thinning(:august), after_thinning(:june))
  expect unthinned.0 < late.0 < early.0
  expect unthinned.1 == 72 and late.1 == 72 and early.1 > 500
}

test "a limb is paid for once" {
  var game = game_at(1, year: 1, month: :june)
  for place in limbs_of("B2") { game.work(place, :thin(200)) }
  advance_to(edit game, 1, :september)
  profit = game.offer(b2_top).profit()
  game.work(b2_top, :pick)
  expect game.pence == 15_000 + profit
  expect game.work(b2_top, :pick) fails :nothing_to_pick
}

test "the weather is hidden until it has happened" (seed: Int) {
  expect Game(seed).open_page().sky == Weather {}
  expect not game_at(seed, year: 1, month: :september).open_page().sky.has_gale
}

test "the lease runs for twelve years" {
  var game = Game(1)
  while not game.is_over() { game.advance() }
  expect game.pages.map(page => page.year) == [1, 2, 3, 4, 5, 6, 7, 8, 9, 10, 11, 12]
  expect game.restored_in() is none
}

test "the black frost can come in any of its years, whatever the first map shows of A1" {
  var pairs = Set<(Int, Int)>()
  for seed in 0..300 {
    for year in 3..=5 {
      if weather.of_year(seed, year).frost == some(weather.black_frost) {
        pairs.add((Game(seed).orchard.trees[plot_of("A1")].strength, year))
      }
    }
  }

  expect pairs.size == 7 * 3  // A tree has one of seven strengths.
}

// Whether each throw of a game's dice came out high, in the order that the player learns of them.
// Frosts in years 3 to 5 are told by the black frost's year alone, since it can only come once.
fn throws(seed: Int) -> List<Bool> {
  var seen = Game(seed).orchard.trees.map(tree => tree.strength > 600)
  for year in 1..=lease_years {
    sky = weather.of_year(seed, year)
    if year == 3 { seen.push(sky.frost == some(weather.black_frost)) }
    if year is not 3..=5 { seen.push(sky.frost is not none) }
    seen.push(sky.valley_set > 92)
    seen.push(sky.has_gale)
  }

  seen
}

// Over 3,000 games, chance alone moves the gap between two percentages by about 2.
test "nothing that the player has seen changes the odds of the weather to come" {
  played = List.filled_by(3000, seed => throws(seed))
  for clue in 0..played[0].size {
    high = played.filter(game => game[clue])
    low = played.filter(game => not game[clue])
    for event in clue + 1..played[0].size {
      after_high = 100 * high.count(game => game[event]) / high.size
      after_low = 100 * low.count(game => game[event]) / low.size
      expect (after_high - after_low).abs() <= 10
    }
  }
}

test "a good year takes 1,300 kg, and one apple less won't do" {
  var page = Game(1).open_page()
  for edit tree in page.orchard.trees {
    tree.limbs[0].sale = Sale { apples: 500, grams_each: 130, pence_per_kilo: 50 }
  }

  expect page.is_good()

  edit limb = page.orchard.trees[plot_of("A1")].limbs[0]
  limb.sale = Sale { apples: 499, grams_each: 130, pence_per_kilo: 50 }
  expect not page.is_good()
}
