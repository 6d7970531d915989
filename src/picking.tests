// What picking pays, and what becomes of fruit that's left.
import ./helpers { advance_to, b2_top, game_at, limbs_of }
import ./sessions { Session }
import ./typing { say }

test "a limb is paid for once" {
  var game = game_at(1, year: 1, month: :june)
  for place in limbs_of("B2") { game.work(place, :thin(200)) }
  advance_to(edit game, 1, :september)
  profit = game.offer(b2_top).profit()
  game.work(b2_top, :pick)
  expect game.pence == 15_000 + profit
  expect game.work(b2_top, :pick) fails :nothing_to_pick
}

test "a harvest isn't skipped by accident" {
  var session = Session(1)
  expect say(edit session, "next; thin b2; next march").starts_with("== October, year 1")
  expect say(edit session, "next").starts_with("Apples worth")
  expect say(edit session, "next").starts_with("== March, year 2")
}
