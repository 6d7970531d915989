import ./games { Month }
import ./helpers { advance_to, game_at, limbs_of, plot_of }
import ./orders
import ./sessions { Session }
import ./typing { say }

test "the first graft that's suggested gets pollen, and wakes the barren corner" {
  var session = Session(2)
  expect session.opening().contains("graft D1.3 grieve")
  expect not say(edit session, "graft D1.3 grieve").contains("no pollen")
  expect say(edit session, "next").contains("A frost of -3°C on May 3 did no harm.")
  _ = say(edit session, "next october; pick all; next june")
  expect session.game.orchard.trees[plot_of("E1")].hanging() > 0
}

test "March's hint gives the price of just what's still in time" {
  year = each(1..13)
  hint = advice(game_at(1, year, :march))
  expect hint.contains("£10.00 a tree") and hint.contains("candles C4")
  expect hint.contains(each("hedge", "hedge 1", "£120.00 and 5 hours")) == (year <= 10)
  expect hint.contains(each("graft", "varieties", "£30.00 and 5 hours")) == (year <= 11)
}

test "March's hint offers a row that has no hedge yet" {
  var game = Game(1)
  game.buy(:hedge(0))
  expect advice(game).contains("hedge 2")
}

test "summer's hints offer hands, and the last June's promises no buds" {
  hint = advice(game_at(1, year: each(1, 12), month: each(Month.june, Month.august)))
  expect hint.contains("£150.00, £300.00 and £450.00") and hint.contains("hire")
  expect advice(game_at(1, year: 1, month: :june)).contains("buds")
  expect not advice(game_at(1, year: 12, month: :june)).contains("buds")
}

test "the summer hint urges thinning only while some tree needs it" {
  var session = Session(2)
  expect say(edit session, "next; thin all to 0; next october; pick all; next; next")
    .ends_with("\nTry: thin C1, thin all, hire, or next.")
  expect say(edit session, "thin all; next").ends_with("\n\nNo tree needs thinning. Try: next.")
}

// Whether a plain `thin` would take any apples from that tree.
fn would_thin(game: Game, plot: layout.Plot) -> Bool {
  var tried = game
  limbs = layout.all_places.filter(place => place.plot == plot)
  _ = orders.carry_out(edit tried, :thin(limbs, none))
  tried != game
}

fn expect_useful_summer_hint(game: Game) {
  hint = advice(game)
  if game.orchard.total(limb => limb.tally.hanging) == 0 {
    expect hint == "The trees are bare. Try: next march."
    return
  }

  var has_work = false
  for plot in 0..20 {
    if would_thin(game, plot) {
      has_work = true
    } else {
      expect not hint.contains(layout.plot_name(plot))
    }
  }

  if has_work {
    expect hint.contains("Try: thin ") and hint.contains("hire")
  } else {
    expect hint == "No tree needs thinning. Try: next."
  }
}

test "summer's hints offer thinning and hands just when they have work to do" {
  var game = Game(each(0..8))
  while not game.is_over() {
    if game.month is :june | :august { expect_useful_summer_hint(game) }
    _ = orders.carry_out(edit game, :thin(layout.all_places, none))
    game.advance()
  }
}

test "one apple more than a comfortable crop is work to do, though the map rounds it to 100%" {
  var game = Game(2)
  game.advance()
  for place in limbs_of("C1") { game.work(place, :thin(0)) }
  advance_to(edit game, 2, :june)

  // C1 suits 540 apples, and is now the only tree with a crop to speak of.
  extra = each(0, 1)
  for level, keep in [180, 180, 180 + extra] { game.work(limbs_of("C1")[level], :thin(keep)) }

  game.advance()
  expect_useful_summer_hint(game)
  expect advice(game).contains("thin C1") == (extra == 1)
}
