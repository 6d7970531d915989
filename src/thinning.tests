// How far thinning goes, and what it does in June and in August.
import ./games { Month }
import ./helpers { advance_to, b2_top, game_at, limbs_of, plot_of }
import ./sessions { Session }
import ./typing { say }

test "a limb is thinned to the number that's typed, and that's early only in June" {
  var session = Session(2)
  _ = say(edit session, "next; thin b2.3 to 301; next; thin b2.3 to 150")
  tally = session.game.orchard.trees[plot_of("B2")].limbs[2].tally
  expect (tally.thinned_early, tally.thinned_late, tally.hanging) == (179, 151, 150)
  expect session.game.hours == 76
}

test "thinning stops when the hours run out" {
  var game = games.with_hours_left(game_at(1, year: 1, month: :june), 2)
  game.work(b2_top, :thin(0))
  expect game.orchard.limb(b2_top).tally.thinned_early == 100
  expect game.work(b2_top, :thin(0)) fails :no_hours
}

test "an order says so if the hours run out partway through a limb" {
  var session = Session(2)
  expect not say(edit session, "next; thin b2 c2 to 0; thin b3.1 to 0; thin b3.2 to 200")
    .contains("ran out")
  expect say(edit session, "thin b3.3 to 0")
    .contains("The hours ran out on B3.3, which still has 280 apples.")
}

// B2's apple weight in September, and its blossoms next spring.
fn after_thinning(month: Month?) -> (Int, Int) {
  var game = game_at(1, year: 1, month: month else :june)
  if month is not none {
    for place in limbs_of("B2") { game.work(place, :thin(200)) }
  }

  advance_to(edit game, 1, :september)
  grams = game.orchard.trees[plot_of("B2")].apple_grams
  advance_to(edit game, 2, :march)
  (grams, game.orchard.trees[plot_of("B2")].blossoms())
}

test "thinning in August helps the apples' size, but only June's helps the buds" {
  (unthinned, late, early) = (after_thinning(none), after_thinning(:august), after_thinning(:june))
  expect unthinned.0 < late.0 < early.0
  expect unthinned.1 == 72 and late.1 == 72 and early.1 > 500
}

test "thinning shows whether it came in time for the buds" {
  var early = Session(1), late = Session(1)
  expect say(edit early, "next; thin b2").lines()[1].count("->") == 2
  expect say(edit late, "next august; thin b2").lines()[1].contains("-> 100%  still ")
}
