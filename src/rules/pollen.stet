// Which blossom lives, whose pollen reaches it, and how much fruit that sets.
import ../layout { Level, Plot }
import ../orchards { Orchard }
import ../trees { Limb }
import ../varieties { Variety }
import ../weather { Weather }

// No variety pollinates itself, Bramley pollinates nothing, and Cox and Laxton are kin.
pub spec fn suits(donor: Variety, variety: Variety) -> Bool {
  donor != variety
    and donor != :bramley
    and not (donor is :cox | :laxton and variety is :cox | :laxton)
}

// A tree is in reach of itself and of the eight around it.
spec fn are_in_reach(one: Int, other: Int) -> Bool {
  -1 <= one / 5 - other / 5 <= 1 and -1 <= one % 5 - other % 5 <= 1
}

// Each degree kills a quarter of the blossom, and each row or limb higher up spares a quarter.
pub spec fn killed_with(
  warmth: Int,
  orchard: Orchard,
  plot: Plot,
  level: Level,
  sky: Weather,
) -> Int {
  limb = orchard.trees[plot].limbs[level]
  frost = sky.frost else return 0
  quarters = frost.degrees - warmth - (3 - plot / 5) - level
  if frost.night < limb.variety.opens or quarters <= 0 { return 0 }
  limb.tally.blossoms * min(quarters, 4) / 4
}

// Candles warm their own tree by two degrees, except in the black frost.
pub spec fn killed(orchard: Orchard, plot: Plot, level: Level, sky: Weather) -> Int {
  is_warmed = orchard.trees[plot].has_candles and sky.frost != some(weather.black_frost)
  killed_with(if is_warmed { 2 } else { 0 }, orchard, plot, level, sky)
}

// A limb's blossoms that are open on a day in May, and that no frost has killed by then.
pub spec fn live(orchard: Orchard, plot: Plot, level: Level, day: Int, sky: Weather) -> Int {
  limb = orchard.trees[plot].limbs[level]
  if day < limb.variety.opens or day > limb.variety.closes { return 0 }
  has_frozen = sky.frost is some(frost) and frost.night <= day
  limb.tally.blossoms - if has_frozen { killed(orchard, plot, level, sky) } else { 0 }
}

pub spec fn has_pollen(
  orchard: Orchard,
  plot: Plot,
  variety: Variety,
  day: Int,
  sky: Weather,
) -> Bool {
  any donor: Plot, level: Level {
    are_in_reach(donor, plot)
      and suits(orchard.trees[donor].limbs[level].variety, variety)
      and live(orchard, donor, level, day, sky) >= 10
  }
}

// The spec's rule: a compatible variety blooms within reach at the same time.
pub spec fn has_partner(orchard: Orchard, plot: Plot, variety: Variety, sky: Weather) -> Bool {
  any day in variety.opens..variety.closes + 1 { has_pollen(orchard, plot, variety, day, sky) }
}

pub spec fn days_with_pollen(orchard: Orchard, plot: Plot, variety: Variety, sky: Weather) -> Int {
  range_list(variety.opens, variety.closes + 1)
    .count(day => has_pollen(orchard, plot, variety, day, sky))
}

// What the bloom makes of one limb. Its live blossom sets for the share of its days with pollen.
pub spec fn blooms_into(
  orchard: Orchard,
  plot: Plot,
  level: Level,
  sky: Weather,
  after: Limb,
) -> Bool {
  before = orchard.trees[plot].limbs[level]
  variety = before.variety
  percent =
    100 * days_with_pollen(orchard, plot, variety, sky) / (variety.closes - variety.opens + 1)
  after == Limb { ..before, tally: after.tally, saved_by_candles: after.saved_by_candles }
    and after.tally.blossoms == before.tally.blossoms
    and after.tally.unopened == 0
    and after.tally.frosted == killed(orchard, plot, level, sky)
    and after.saved_by_candles == killed_with(0, orchard, plot, level, sky) - after.tally.frosted
    and after.tally.hanging == (after.tally.blossoms - after.tally.frosted) * percent / 100
    and after.tally.fruit_set() == after.tally.hanging
}
