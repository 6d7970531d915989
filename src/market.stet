// What apples fetch. The price follows the whole valley's crop, which swings like any old tree's.
// All money is in pence.
import ./rules/jobs
import ./rules/prices
import ./varieties { Count, Variety }
import ./weather { Percent, Weather }

pub const fancy_grams = 140
pub const table_grams = 105
pub const wage_per_apple = 1
const cider_pence = 16

// The weight of one apple.
pub type Grams = Int where it >= 0

pub type Grade = cider | table | fancy

pub fn grade_of(grams: Grams) -> Grade {
  if grams >= fancy_grams { :fancy } else if grams >= table_grams { :table } else { :cider }
}

// `valley_crop` is a percentage of the most that the valley can bear.
pub data Market { valley_crop: Percent }

// The neighbors grow old Laxtons halfway up the slope, and never thin them.
pub fn Market.next_year(self, sky: Weather) -> Market {
  claim result.valley_crop == prices.valley_crop_after(@valley_crop, sky)

  blossom = max(100 - @valley_crop * 5 / 4, 15)
  unfrozen = blossom * (100 - sky.frost_loss(:laxton, height: 2, has_candles: false)) / 100
  Market { valley_crop: unfrozen * sky.valley_set / 100 }
}

// Prices, as a percentage of those in a middling year.
pub fn Market.price_level(self) -> Int { 200 - @valley_crop * 3 / 2 }

pub fn Market.pence_per_kilo(self, variety: Variety, grade: Grade) -> Int {
  usual = match grade {
    :cider => cider_pence
    :table => variety.pence
    :fancy => variety.pence * 3 / 2
  }

  usual * @price_level() / 100
}

// One limb's apples, at one price.
pub data Sale { apples: Count, grams_each: Grams, pence_per_kilo: Int }

pub fn Market.offer(self, variety: Variety, apples: Count, grams_each: Grams) -> Sale {
  claim result.pence_per_kilo == prices.per_kilo(@valley_crop, variety, grams_each)

  Sale { apples, grams_each, pence_per_kilo: @pence_per_kilo(variety, grade_of(grams_each)) }
}

pub fn Sale.grade(self) -> Grade { grade_of(@grams_each) }

pub fn Sale.grams(self) -> Int { @apples * @grams_each }

// The weight that's fit to eat, which is what counts toward restoring the orchard.
pub fn Sale.good_grams(self) -> Int {
  if @grade() is :cider { 0 } else { @grams() }
}

pub fn Sale.takings(self) -> Int { @grams() * @pence_per_kilo / 1000 }

pub fn Sale.wages(self) -> Int { @apples * wage_per_apple }

pub fn Sale.profit(self) -> Int {
  claim result == jobs.cleared(self)

  @takings() - @wages()
}

pub proof fn lean_years_pay_more(
  lean: Market,
  rich: Market,
  variety: Variety,
  apples: Count,
  grams: Grams,
) {
  require lean.valley_crop < rich.valley_crop

  claim lean.price_level() > rich.price_level()

  spec more = lean.offer(variety, apples, grams)
  spec less = rich.offer(variety, apples, grams)
  claim jobs.cleared(more) >= jobs.cleared(less)

  // Prices are in whole pence, so it can take 5 points of the valley's crop to show.
  claim if lean.valley_crop + 5 <= rich.valley_crop { more.pence_per_kilo > less.pence_per_kilo }
}

pub proof fn the_valley_swings(lean: Market, rich: Market, sky: Weather) {
  require lean.valley_crop <= rich.valley_crop

  claim lean.next_year(sky).valley_crop >= rich.next_year(sky).valley_crop
  claim if rich.valley_crop >= 70 { rich.next_year(sky).valley_crop <= 15 }
  claim if sky.frost == some(weather.black_frost) { lean.next_year(sky).valley_crop == 0 }
}
