// The lease: the round of the year, the work that each month allows, and the money.
import ./layout { Level, Place, Plot, Row, all_places }
import ./market { Market, Sale }
import ./orchards { Orchard }
import ./rules/buying
import ./rules/jobs
import ./rules/ledger
import ./rules/prices
import ./rules/seasons
import ./rules/springs
import ./tallies
import ./varieties { Count, Variety }
import ./weather { Weather }

pub const lease_years = 12
pub const good_year_kilos = 1300
pub const good_years_to_restore = 4
pub const starting_pence = 15_000
pub const graft_pence = 3000
pub const graft_hours = 5
pub const apples_thinned_per_hour = 50
pub const most_hands = 3
pub const hand_pence: [Int; most_hands] = [15_000, 30_000, 45_000]  // A month's first, and so on.
pub const hand_hours = 40
pub const candles_pence = 1000
pub const hedge_pence = 12_000
pub const hedge_hours = 5
pub const last_hedge_year = lease_years - 2  // A later one would never be grown.

// The months in which the player has something to decide. Pickers are hired, so take no hours.
pub table Month | title: Str  | hours: Size {
  march         | "March"     | 30
  june          | "June"      | 80
  august        | "August"    | 80
  september     | "September" | 0
  october       | "October"   | 0
}

// A job on one limb.
pub type Job = graft(Variety) | thin(keep: Count) | pick

// A job that isn't on any one limb.
pub type Purchase = hand | candles(Plot) | hedge(Row)

pub table Refusal   | message: Str {
  wrong_month       | "it's the wrong month for that"
  no_hours          | "you don't have the hours left this month"
  no_money          | "you can't afford it"
  same_variety      | "that variety grows there already"
  nothing_to_thin   | "there are no more apples there than that"
  nothing_to_pick   | "there's nothing there to pick"
  not_worth_picking | "the apples wouldn't pay for their picking"
  no_more_hands     | "there are only three to be had in a month"
  has_candles       | "there are candles there already"
  no_buds           | "there are no buds there to save"
  has_hedge         | "there's a hedge there already"
  too_late_to_grow  | "a hedge couldn't grow before the lease ends"
}

pub fn Month.allows(self, job: Job) -> Bool {
  match job {
    :graft(_) => self is :march
    :thin(_) => self is :june | :august
    :pick => self is :september | :october
  }
}

pub type Pence = Int where it >= 0

// What was paid for each kind of thing.
pub data Spending { grafts: Pence = 0, hands: Pence = 0, candles: Pence = 0, hedges: Pence = 0 }

// How far a page has been written. By October, its trees have had all their sap, and any gale.
pub type Stage = before_october | october | finished

// One year in the harvest books: the orchard as it stood at that stage, and what it met.
pub data Page {
  year: Int,
  stage: Stage,
  sky: Weather,
  market: Market,
  orchard: Orchard,
  spent: Spending,
}

pub fn Page.good_kilos(self) -> Int { @orchard.sales().sum(sale => sale.good_grams()) / 1000 }

pub fn Page.profit(self) -> Int {
  claim result == ledger.earnings(@orchard)

  @orchard.sales().sum(sale => sale.profit())
}

pub fn Page.is_good(self) -> Bool { @good_kilos() >= good_year_kilos }

pub type Game {
  pub readonly seed: Int,
  pub readonly month: Month = :march,
  pub readonly hours: Size = Month.march.hours,
  pub readonly hands: Size = 0,  // Those hired this month.
  pub readonly pence: Int = starting_pence,
  pub readonly spent: Spending = Spending {},  // This year's.
  pub readonly orchard: Orchard,
  pub readonly market: Market = Market { valley_crop: 0 },  // In March, it's still last year's.
  pub readonly pages: List<Page> = [],
}
  claim @pence >= 0
  claim @pages.size <= lease_years

  // A month has only its own hours, and those of the hands hired in it.
  claim @hands <= 3, @hours <= seasons.hours_in(@month) + 40 * @hands

  // The books account for every penny.
  claim @pence
    == 15_000
      + @pages.sum(page => ledger.earnings(page.orchard))
      + ledger.earnings(@orchard)
      - @pages.sum(page => ledger.outlay(page.spent))
      - ledger.outlay(@spent)

  // Every apple that's picked is in a sale, and each year begins with none.
  claim ledger.records_every_picking(@orchard)
  claim every page in @pages { ledger.records_every_picking(page.orchard) }
  claim @month is :september | :october or ledger.has_no_sales(@orchard)

  // No tree ever bears more than it has had the sap for.
  claim seasons.is_within_the_sap(@orchard, @month)
  claim every page in @pages { seasons.is_within_the_sap(page.orchard, :october) }

  // Prices follow that year's valley crop, which nothing that the player does can move.
  claim @market.valley_crop == prices.valley_crop_now(@seed, @pages, @month)
  claim prices.all_sold_at(@market.valley_crop, @orchard)
  claim prices.are_on_every_page(@seed, @pages)

  // The buds that the player meets are those that last year's crop left.
  claim if @pages.last() is some(page) { springs.follows(@orchard, page.orchard) }

  // There's no fruit before the bloom, or in the year of the black frost.
  claim if @month is :march { springs.has_set_nothing(@orchard) }
  claim if weather.of_year(@seed, @pages.size + 1).frost == some(weather.black_frost) {
    springs.has_set_nothing(@orchard)
  }

  // The year after it, every tree is in full bloom.
  claim if @pages.last() is some(page) and page.sky.frost == some(weather.black_frost) {
    springs.is_in_step(@orchard)
  }

  // A sale stays in the books, and a finished page never changes.
  claim every method { ledger.keeps_the_books(old self, self) }

pub fn Game.new(seed: Int) -> Game {
  // No hand, candle or hedge comes with the lease.
  claim result.hands == 0, result.spent == Spending {}
  claim every plot: Plot { not result.orchard.trees[plot].has_candles }
  claim every row: Row { result.orchard.hedges[row] is :unplanted }

  Game { seed, orchard: Orchard(seed) }
}

pub fn Game.year(self) -> Int { @pages.size + 1 }

pub fn Game.is_over(self) -> Bool { @pages.size >= lease_years }

// This is private, since the player mustn't see a frost or a gale coming.
fn Game.sky(self) -> Weather { weather.of_year(@seed, @year()) }

// The weather that has happened so far this year.
pub fn Game.sky_so_far(self) -> Weather {
  match @month {
    :march => weather.fair_spring
    :june | :august | :september => Weather { ..@sky(), has_gale: false }
    :october => @sky()
  }
}

// This year's page opens once its blossom is over.
pub fn Game.has_open_page(self) -> Bool { @month is not :march }

// This year's page, as far as it has been written.
pub fn Game.open_page(self) -> Page {
  Page {
    year: @year(),
    stage: if @month is :october { :october } else { :before_october },
    sky: @sky_so_far(),
    market: @market,
    orchard: @orchard,
    spent: @spent,
  }
}

// What a limb's apples would fetch today.
pub fn Game.offer(self, place: Place) -> Sale {
  spec tree = @orchard.trees[place.plot]
  claim result.apples == tree.limbs[place.level].tally.hanging
  claim result.grams_each == tree.apple_grams
  claim result.pence_per_kilo
    == prices.per_kilo(@market.valley_crop, tree.limbs[place.level].variety, tree.apple_grams)

  limb = @orchard.limb(place)
  @market.offer(limb.variety, limb.tally.hanging, @orchard.trees[place.plot].apple_grams)
}

// What's to be made by picking every limb that pays.
pub fn Game.profit_on_trees(self) -> Int { all_places.sum(place => max(@offer(place).profit(), 0)) }

pub fn Game.work(edit self, place: Place, job: Job) {
  // A job is either refused for a true reason, and changes nothing, or carried out as it was asked.
  claim if jobs.refusal(old self, place, job) is some(reason) { fails reason } else { succeeds }
  claim if fails { identical(self, old self) }
  claim if succeeds { jobs.is_carried_out(old self, self, place, job) }
  claim never panics

  // `is_carried_out` speaks only of the named limb, the hours and the cash, so the claims below are
  // the rules for the rest of the game. Work touches no other limb.
  claim every other: Place {
    other == place or @orchard.limb(other) == (old @orchard).limb(other)
  }

  // It takes no time, so it can't move the prices, the finished pages or the apples' weight.
  claim @seed == old @seed, @month == old @month, @market == old @market, @pages == old @pages
  claim every plot: Plot {
    @orchard.trees[plot].strength == (old @orchard).trees[plot].strength
      and @orchard.trees[plot].apple_grams == (old @orchard).trees[plot].apple_grams
  }

  // After June, it's too late to do anything for next year's buds. The claims above add up to this,
  // but it's the spec's own rule, and stays so that a slip in one of them can't lose it.
  claim if @month is not :march | :june {
    every plot: Plot {
      @orchard.trees[plot].has_same_spring_as((old @orchard).trees[plot])
    }
  }

  // Work neither brings nor loses a hand, a candle or a hedge.
  claim @hands == old @hands, buying.has_same_shelter(old @orchard, @orchard)

  // A graft is written down as a graft.
  claim @spent == Spending { ..old @spent, grafts: @spent.grafts }
  claim @spent.grafts == old @spent.grafts + if succeeds and job is :graft(_) { 3000 } else { 0 }

  proof ledger.no_sum_can_overflow(self)
  if not @month.allows(job) { fail Refusal.wrong_month }

  match job {
    :graft(variety) => @graft(place, variety)
    :thin(keep) => @thin(place, keep)
    :pick => @pick(place)
  }
}

fn Game.graft(edit self, place: Place, variety: Variety) {
  proved require @month is :march

  if @orchard.limb(place).variety == variety { fail Refusal.same_variety }
  if @hours < graft_hours { fail Refusal.no_hours }
  if @pence < graft_pence { fail Refusal.no_money }

  @hours -= graft_hours
  @pence -= graft_pence
  @spent.grafts += graft_pence
  @orchard.trees[place.plot].graft(place.level, variety)
  proof ledger.earnings_follow_sales(old @orchard, @orchard)
}

// If the month's hours run out partway, the limb is left with more than `keep`.
fn Game.thin(edit self, place: Place, keep: Count) {
  surplus = @orchard.limb(place).tally.hanging - keep
  if surplus <= 0 { fail Refusal.nothing_to_thin }
  if @hours == 0 { fail Refusal.no_hours }

  hours = min(surplus.ceil_div(apples_thinned_per_hour), @hours)
  apples = min(surplus, hours * apples_thinned_per_hour)
  fate: tallies.Fate = if @month is :june { :thinned_early } else { :thinned_late }
  @hours -= hours
  @orchard.trees[place.plot].limbs[place.level].tally.remove(apples, fate)
  proof ledger.earnings_follow_sales(old @orchard, @orchard)
}

fn Game.pick(edit self, place: Place) {
  proved require @month is :september | :october

  sale = @offer(place)
  if sale.apples == 0 { fail Refusal.nothing_to_pick }
  if sale.profit() <= 0 { fail Refusal.not_worth_picking }

  @pence += sale.profit()
  edit limb = @orchard.trees[place.plot].limbs[place.level]
  fate: tallies.Fate = if @month is :september { :picked_early } else { :picked_late }
  limb.tally.remove(sale.apples, fate)
  limb.sale = sale
  proof ledger.earnings_after_one_change(old @orchard, @orchard, place)
  proof seasons.work_stays_within_the_sap(@month, old @orchard, @orchard)
}

pub fn Game.buy(edit self, purchase: Purchase) {
  // It's either refused for a true reason, and costs nothing, or paid for once and delivered.
  claim if buying.refusal(old self, purchase) is some(reason) { fails reason } else { succeeds }
  claim if fails { identical(self, old self) }
  claim if succeeds { buying.is_paid_for(old self, self, purchase) }
  claim if succeeds { buying.is_delivered(old self, self, purchase) }
  claim never panics

  // It can't move the weather, the prices or the finished pages.
  claim @seed == old @seed, @month == old @month, @market == old @market, @pages == old @pages

  proof ledger.no_sum_can_overflow(self)
  match purchase {
    :hand => @hire()
    :candles(plot) => @set_candles(plot)
    :hedge(row) => @plant_hedge(row)
  }
}

fn Game.hire(edit self) {
  if @month is not :june | :august { fail Refusal.wrong_month }
  price = hand_pence.get(@hands) else fail Refusal.no_more_hands
  if @pence < price { fail Refusal.no_money }

  @pence -= price
  @spent.hands += price
  @hands += 1
  @hours += hand_hours
}

fn Game.set_candles(edit self, plot: Plot) {
  if @month is not :march { fail Refusal.wrong_month }
  if @orchard.trees[plot].has_candles { fail Refusal.has_candles }
  if @orchard.trees[plot].blossoms() == 0 { fail Refusal.no_buds }
  if @pence < candles_pence { fail Refusal.no_money }

  @pence -= candles_pence
  @spent.candles += candles_pence
  @orchard.trees[plot].has_candles = true
  proof ledger.earnings_follow_sales(old @orchard, @orchard)
}

fn Game.plant_hedge(edit self, row: Row) {
  if @month is not :march { fail Refusal.wrong_month }
  if @orchard.hedges[row] is not :unplanted { fail Refusal.has_hedge }
  if @year() > last_hedge_year { fail Refusal.too_late_to_grow }
  if @hours < hedge_hours { fail Refusal.no_hours }
  if @pence < hedge_pence { fail Refusal.no_money }

  @hours -= hedge_hours
  @pence -= hedge_pence
  @spent.hedges += hedge_pence
  @orchard.hedges[row] = :first_year
  proof ledger.earnings_follow_sales(old @orchard, @orchard)
}

// Lets time pass until the next month in which there's something to decide.
pub fn Game.advance(edit self) {
  require not @is_over()

  claim never panics
  claim @seed == old @seed, @pence == old @pence
  claim @spent == if old @month is :october { Spending {} } else { old @spent }
  claim @month == seasons.month_after(old @month), @hours == seasons.hours_in(@month)

  // This is the rule for the bloom, the sap, the gale and the winter.
  claim seasons.has_passed(old @month, (old self).sky(), old @orchard, @orchard)

  // Hands leave when the month ends, and only winter changes candles and hedges.
  claim @hands == 0
  claim if old @month is :october {
    buying.has_wintered_shelter(old @orchard, @orchard)
  } else {
    buying.has_same_shelter(old @orchard, @orchard)
  }

  // A page is finished only when October ends, and is the year just as it then stood.
  claim if old @month is :october {
    @pages
      == old @pages + [
        Page {
          year: (old @pages).size + 1,
          stage: :finished,
          sky: weather.of_year(@seed, (old @pages).size + 1),
          market: old @market,
          orchard: old @orchard,
          spent: old @spent,
        },
      ]
  } else {
    @pages == old @pages
  }

  // What's settled in June stands until the next spring. `has_passed` leads to this without saying
  // it. It stays as the other half of the spec's rule on `work`, that late thinning restores no
  // buds.
  claim if old @month is :june | :august | :september {
    every plot: Plot {
      @orchard.trees[plot].has_same_spring_as((old @orchard).trees[plot])
    }
  }

  sky = @sky()
  match @month {
    :march => {
      @orchard = @orchard.after_bloom(sky)
      @market = @market.next_year(sky)
      @month = :june
    }
    :june => {
      @orchard.swell(:midsummer)
      @month = :august
    }
    :august => {
      @orchard.swell(:late_summer)
      @month = :september
    }
    :september => {
      @orchard.swell(:autumn)
      @orchard.drop_windfalls(sky)
      @month = :october
    }
    :october => {
      @pages.push(Page { ..@open_page(), stage: :finished })
      @spent = Spending {}
      @orchard.pass_winter()
      @month = :march
    }
  }

  @hours = @month.hours
  @hands = 0
  proof {
    ledger.time_leaves_sales_alone(old @month, sky, old @orchard, @orchard)
    seasons.time_stays_within_the_sap(old @month, sky, old @orchard, @orchard)
    springs.time_keeps_the_buds(old @month, sky, old @orchard, @orchard)
  }
}

// How many good years in a row the pages end with.
pub fn good_run(pages: [Page]) -> Int {
  last_poor = pages.find_last_where(page => not page.is_good()) else return pages.size
  pages.size - 1 - last_poor
}

// The year in which the orchard was restored. A poor year afterward doesn't undo that.
pub fn Game.restored_in(self) -> Int? {
  for year in 1..=@pages.size {
    if good_run(@pages[..year]) >= good_years_to_restore { return year }
  }

  none
}
