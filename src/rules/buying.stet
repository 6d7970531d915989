// When hands, candles and hedges can be bought, what they cost, and how long they last.
import ../games { Game, Purchase, Refusal }
import ../layout { Plot, Row }
import ../orchards { Orchard }
import ../trees { Tree }

// The only reasons for which a purchase may be refused.
pub spec fn refusal(game: Game, purchase: Purchase) -> Refusal? {
  match purchase {
    :hand if game.month is not :june | :august => :wrong_month
    :hand if game.hands >= 3 => :no_more_hands
    :candles(_) | :hedge(_) if game.month is not :march => :wrong_month
    :candles(plot) if game.orchard.trees[plot].has_candles => :has_candles
    :candles(plot) if has_no_buds(game.orchard.trees[plot]) => :no_buds
    :hedge(row) if game.orchard.hedges[row] is not :unplanted => :has_hedge
    :hedge(_) if game.pages.size >= 10 => :too_late_to_grow
    :hedge(_) if game.hours < 5 => :no_hours
    _ if game.pence < price(game, purchase) => :no_money
    else => none
  }
}

spec fn has_no_buds(tree: Tree) -> Bool {
  every level in 0..3 { tree.limbs[level].tally.blossoms == 0 }
}

spec fn price(game: Game, purchase: Purchase) -> Int {
  match purchase {
    :hand => 15_000 * (game.hands + 1)
    :candles(_) => 1000
    :hedge(_) => 12_000
  }
}

// Its price leaves the cash once, and is written down under its own heading.
pub spec fn is_paid_for(before: Game, after: Game, purchase: Purchase) -> Bool {
  pence = price(before, purchase)
  after.pence == before.pence - pence
    and after.spent.grafts == before.spent.grafts
    and after.spent.hands == before.spent.hands + (if purchase is :hand { pence } else { 0 })
    and after.spent.candles
      == before.spent.candles + (if purchase is :candles(_) { pence } else { 0 })
    and after.spent.hedges == before.spent.hedges + (if purchase is :hedge(_) { pence } else { 0 })
}

// The player gets that one thing, and nothing else in the orchard changes.
pub spec fn is_delivered(before: Game, after: Game, purchase: Purchase) -> Bool {
  hours_gained = match purchase {
    :hand => 40
    :candles(_) => 0
    :hedge(_) => -5
  }

  has_its_candles = every plot: Plot {
    was = before.orchard.trees[plot]
    after.orchard.trees[plot]
      == Tree { ..was, has_candles: was.has_candles or purchase == :candles(plot) }
  }

  has_its_hedge = every row: Row {
    after.orchard.hedges[row]
      == if purchase == :hedge(row) { :first_year } else { before.orchard.hedges[row] }
  }

  after.hours == before.hours + hours_gained
    and after.hands == before.hands + (if purchase is :hand { 1 } else { 0 })
    and has_its_candles
    and has_its_hedge
}

pub spec fn has_same_shelter(was: Orchard, now: Orchard) -> Bool {
  now.hedges == was.hedges
    and every plot: Plot { now.trees[plot].has_candles == was.trees[plot].has_candles }
}

// Candles are gone after one winter, and a hedge is grown after two.
pub spec fn has_wintered_shelter(was: Orchard, now: Orchard) -> Bool {
  has_no_candles = every plot: Plot { not now.trees[plot].has_candles }
  has_no_candles and every row: Row {
    match was.hedges[row] {
      :unplanted => now.hedges[row] is :unplanted
      :first_year => now.hedges[row] is :second_year
      :second_year | :grown => now.hedges[row] is :grown
    }
  }
}
