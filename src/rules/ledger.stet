// What's written in the harvest books, and that it stays written.
import ../games { Game }
import ../layout { Level, Plot }
import ../orchards { Orchard }
import ../trees { Limb }

// A limb is picked whole, and every apple that's picked is in its sale.
spec fn is_written_down(limb: Limb) -> Bool {
  sale = limb.sale else return limb.tally.picked == 0
  sale.apples == limb.tally.picked and limb.tally.hanging == 0
}

pub spec fn records_every_picking(orchard: Orchard) -> Bool {
  every plot: Plot, level: Level { is_written_down(orchard.trees[plot].limbs[level]) }
}

pub spec fn has_no_sales(orchard: Orchard) -> Bool {
  every plot: Plot, level: Level { orchard.trees[plot].limbs[level].sale is none }
}

// No finished page has changed, and this year's sales are all still on this year's page, whether or
// not that has been finished since.
pub spec fn keeps_the_books(before: Game, after: Game) -> Bool {
  at = before.pages.size
  same_year = if at < after.pages.size { after.pages[at].orchard } else { after.orchard }
  before.pages.is_prefix_of(after.pages) and every plot: Plot, level: Level {
    sale = before.orchard.trees[plot].limbs[level].sale
    sale is none or same_year.trees[plot].limbs[level].sale == sale
  }
}
