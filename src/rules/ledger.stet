// What's written in the harvest books, and that it stays written.
import ../games { Game, Month, Spending }
import ../layout { Level, Place, Plot, all_places }
import ../orchards { Orchard }
import ../trees { Limb }
import ../weather { Percent, Weather }
import ./jobs
import ./prices
import ./seasons

// A limb is picked whole, and every apple that's picked is in its sale.
spec fn is_written_down(limb: Limb) -> Bool {
  sale = limb.sale else return limb.tally.picked() == 0
  sale.apples == limb.tally.picked() and limb.tally.hanging == 0
}

pub spec fn records_every_picking(orchard: Orchard) -> Bool {
  every plot: Plot, level: Level { is_written_down(orchard.trees[plot].limbs[level]) }
}

pub spec fn has_no_sales(orchard: Orchard) -> Bool {
  every plot: Plot, level: Level { orchard.trees[plot].limbs[level].sale is none }
}

// No finished page has changed, and this year's sales are all still on this year's page, whether or
// not that has been finished since.
pub spec fn keeps_the_books(before: Game, after: Game) -> Bool {
  at = before.pages.size
  same_year = if at < after.pages.size { after.pages[at].orchard } else { after.orchard }
  before.pages.is_prefix_of(after.pages) and every plot: Plot, level: Level {
    sale = before.orchard.trees[plot].limbs[level].sale
    sale is none or same_year.trees[plot].limbs[level].sale == sale
  }
}

pub spec fn is_same_month(one: Game, other: Game) -> Bool {
  one.seed == other.seed and one.pages == other.pages and one.month == other.month
}

pub spec fn limb_earnings(orchard: Orchard, place: Place) -> Int {
  sale = orchard.trees[place.plot].limbs[place.level].sale else return 0
  jobs.cleared(sale)
}

// What one year's sales add up to.
pub spec fn earnings(orchard: Orchard) -> Int {
  opaque
  all_places.sum(place => limb_earnings(orchard, place))
}

// What one year's purchases add up to.
pub spec fn outlay(spent: Spending) -> Int {
  spent.grafts + spent.hands + spent.candles + spent.hedges
}

pub proof fn earnings_follow_sales(was: Orchard, now: Orchard) {
  claim if has_no_sales(now) { earnings(now) == 0 }
  claim if every plot: Plot, level: Level {
    now.trees[plot].limbs[level].sale == was.trees[plot].limbs[level].sale
  } {
    earnings(now) == earnings(was)
  }
}

pub proof fn time_leaves_sales_alone(month: Month, sky: Weather, was: Orchard, now: Orchard) {
  require seasons.has_passed(month, sky, was, now), records_every_picking(was)
  require month is not :march or has_no_sales(was)

  claim records_every_picking(now)
  claim if month is :october { has_no_sales(now) and earnings(now) == 0 }
  claim if month is not :october {
    earnings(now) == earnings(was) and every plot: Plot, level: Level {
      now.trees[plot].limbs[level].sale == was.trees[plot].limbs[level].sale
        and now.trees[plot].limbs[level].variety == was.trees[plot].limbs[level].variety
    }
  }

  earnings_follow_sales(was, now)
}

pub proof fn earnings_after_one_change(was: Orchard, now: Orchard, changed: Place) {
  require every place: Place {
    place == changed or limb_earnings(now, place) == limb_earnings(was, place)
  }

  claim earnings(now) - earnings(was) == limb_earnings(now, changed) - limb_earnings(was, changed)

  layout.every_limb_is_listed()
  sum_differs_at(
    all_places,
    3 * changed.plot + changed.level,
    place => limb_earnings(now, place),
    place => limb_earnings(was, place),
  )
}

pub proof fn sales_add_up(orchard: Orchard, places: [Place]) {
  claim places.filter_map(place => orchard.limb(place).sale).sum(sale => jobs.cleared(sale))
    == places.sum(place => limb_earnings(orchard, place))
}

pub proof fn no_sum_can_overflow(game: Game) {
  claim game.pence + outlay(game.spent) <= 100_000_000
  claim every plot: Plot { game.orchard.trees[plot].apple_grams <= 300 }

  earnings_have_a_limit(game.orchard, game.month, game.market.valley_crop)

  // The lease has twelve years, and the sap and the prices limit what each can earn.
  prove every page in game.pages { earnings(page.orchard) <= 7_000_000 } by {
    // A page is its year as it stood in October.
    earnings_have_a_limit(page.orchard, :october, page.market.valley_crop)
  }
}

proof fn earnings_have_a_limit(orchard: Orchard, month: Month, valley_crop: Percent) {
  require seasons.is_within_the_sap(orchard, month), prices.all_sold_at(valley_crop, orchard)

  claim earnings(orchard) <= 7_000_000

  prove every place: Place { limb_earnings(orchard, place) <= 110_000 } by {
    seasons.harvests_have_a_limit(orchard, month, place.plot, place.level)
    limb = orchard.trees[place.plot].limbs[place.level]
    prove if limb.sale is some(sale) { 0 <= sale.pence_per_kilo <= 450 }
  }
}
