// How the valley's crop follows the weather, and the prices follow that crop.
import ../games { Month, Page }
import ../layout { Level, Plot }
import ../orchards { Orchard }
import ../varieties { Variety }
import ../weather { Weather }

// The valley's Laxtons open on May 10, and stand high enough to be spared two degrees of frost.
pub spec fn valley_crop_after(last_crop: Int, sky: Weather) -> Int {
  blossom = max(100 - last_crop * 5 / 4, 15)
  quarters = if sky.frost is some(frost) and frost.night >= 10 { frost.degrees - 2 } else { 0 }
  blossom * (4 - min(max(quarters, 0), 4)) / 4 * sky.valley_set / 100
}

// The valley's crop in the last of those years. Frost took the one before the lease.
spec fn last_crop(pages: [Page]) -> Int {
  if pages.size == 0 { 0 } else { pages[pages.size - 1].market.valley_crop }
}

// The market is set by each year's own weather when the blossom is over, and stands until the next.
pub spec fn valley_crop_now(seed: Int, pages: [Page], month: Month) -> Int {
  if month is :march { return last_crop(pages) }
  valley_crop_after(last_crop(pages), weather.of_year(seed, pages.size + 1))
}

// Table fruit is from 105 g, and fancy fruit from 140 g.
pub spec fn per_kilo(valley_crop: Int, variety: Variety, grams: Int) -> Int {
  usual = if grams < 105 { 16 } else if grams < 140 { variety.pence } else { variety.pence * 3 / 2 }
  usual * (200 - valley_crop * 3 / 2) / 100
}

pub spec fn all_sold_at(valley_crop: Int, orchard: Orchard) -> Bool {
  every plot: Plot, level: Level {
    limb = orchard.trees[plot].limbs[level]
    if limb.sale is some(sale) {
      sale.pence_per_kilo == per_kilo(valley_crop, limb.variety, sale.grams_each)
    }
  }
}

// Each page has its own year's weather, the valley's crop in that weather, and that crop's prices.
pub spec fn are_on_every_page(seed: Int, pages: [Page]) -> Bool {
  every at, page in pages {
    page.year == at + 1
      and page.sky == weather.of_year(seed, page.year)
      and page.market.valley_crop == valley_crop_after(last_crop(pages[..at]), page.sky)
      and all_sold_at(page.market.valley_crop, page.orchard)
  }
}
