// What undo takes back, and what it must leave alone.
import ../games { Game }
import ./ledger

// A season ends when the player learns of the frost, or of the gale, or the year's page is
// finished.
pub spec fn seasons_seen(game: Game) -> Int {
  3 * game.pages.size + match game.month {
    :march => 0
    :june | :august | :september => 1
    :october => 2
  }
}

pub spec fn is_same_season(one: Game, other: Game) -> Bool {
  one.seed == other.seed and one.pages == other.pages and seasons_seen(one) == seasons_seen(other)
}

// A step into another month has no sale on either side, so taking it back can't touch one.
pub spec fn is_safe_step(before: Game, after: Game) -> Bool {
  before.month == after.month
    or ledger.has_no_sales(before.orchard) and ledger.has_no_sales(after.orchard)
}

pub spec fn records_the_step(had: [Game], before: Game, has: [Game], after: Game) -> Bool {
  if after == before { return has == had }
  if is_same_season(before, after) { has == had + [before] } else { has.is_empty() }
}

pub spec fn takes_back_a_step(had: [Game], before: Game, has: [Game], after: Game) -> Bool {
  if had.is_empty() { after == before and has.is_empty() } else { had == has + [after] }
}
