// Each year's weather, which depends only on the game's seed and never on what the player does.
import random
import ./layout { Height }
import ./varieties { Day, Variety }

pub type Percent = Int where 0 <= it <= 100
pub type Degrees = Int where 1 <= it <= 9

// One cold night in May, in degrees below freezing.
pub data Frost { night: Day, degrees: Degrees }

// Every game has one of these, early on. It's too late and too hard for any limb to escape.
pub const black_frost = Frost { night: 19, degrees: 9 }

pub data Weather {
  frost: Frost? = none,
  has_gale: Bool = false,     // It blows between September's picking and October's.
  valley_set: Percent = 100,  // How much of the valley's blossom the bees get to.
}

// What's assumed wherever the game looks ahead to the bloom, since the year's real weather would
// give away its frost.
pub const fair_spring = Weather {}

pub fn of_year(seed: Int, year: Int) -> Weather {
  var rng = random.stream(seed, year)
  has_gale = rng.below(5) < 2
  valley_set = rng.between(85, 100)
  frost = if year == black_frost_year(seed) { some(black_frost) } else { common_frost(edit rng) }
  Weather { frost, has_gale, valley_set }
}

pub proof fn every_game_has_one_black_frost(seed: Int, year: Int) {
  claim 3 <= black_frost_year(seed) <= 5
  claim (of_year(seed, year).frost == some(black_frost)) == (year == black_frost_year(seed))
}

// Two throws from one stream give each other away. The trees have stream 0, which is `random.new`,
// and each year has the stream of its own number.
const black_frost_stream = 100

fn black_frost_year(seed: Int) -> Int {
  var rng = random.stream(seed, black_frost_stream)
  rng.between(3, 5)
}

fn common_frost(edit rng: random.Rng) -> Frost? {
  if rng.below(2) == 0 { return none }
  Frost { night: rng.between(1, 16), degrees: rng.between(2, 4) }
}

// How much milder candles make any frost but the black one.
const candle_degrees = 2

// The share of a limb's blossom that frost kills. Buds that haven't begun to open are safe.
pub fn Weather.frost_loss(self, variety: Variety, height: Height, has_candles: Bool) -> Percent {
  claim if @frost == some(black_frost) { result == 100 }

  frost = @frost else return 0
  if frost.night < variety.opens { return 0 }
  warmth = if has_candles and frost != black_frost { candle_degrees } else { 0 }
  ((frost.degrees - warmth - height) * 25).clamp(0, 100)
}

// The share of a limb's apples that blow down if they're left for October.
pub fn Weather.gale_loss(self, height: Height, has_hedge: Bool) -> Percent {
  usual = if @has_gale { 20 + 10 * height } else { 0 }
  if has_hedge { usual / 2 } else { usual }
}
