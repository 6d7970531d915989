// What happens to the trees as the months pass.
import ../games { Month }
import ../layout { Level, Plot }
import ../orchards { Orchard }
import ../tallies { Tally }
import ../trees { Limb, Tree }
import ../weather { Weather }
import ./ledger

pub spec fn month_after(month: Month) -> Month {
  match month {
    :march => :june
    :june => :august
    :august => :september
    :september => :october
    :october => :march
  }
}

pub spec fn hours_in(month: Month) -> Int {
  match month {
    :march => 30
    :june | :august => 80
    :september | :october => 0
  }
}

// The grams of sap that a tree has had by that month, for each point of its strength.
pub spec fn sap_by(month: Month) -> Int {
  match month {
    :march | :june => 0
    :august => 140
    :september => 270
    :october => 300
  }
}

// All that happens to the orchard between that month and the next. Each tree gets the sap of that
// spell and no other, so a year gives it each spell's once. Only a gale takes apples off it.
pub spec fn has_passed(month: Month, sky: Weather, was: Orchard, now: Orchard) -> Bool {
  opaque
  if month is :october {
    return every plot: Plot { now.trees[plot] == was.trees[plot].next_spring() }
  }

  sap = sap_by(month_after(month)) - sap_by(month)
  every plot: Plot, level: Level {
    limb = now.trees[plot].limbs[level]
    has_drunk(was.trees[plot], now.trees[plot], sap) and match month {
      :march => was.may_bloom_into(plot, level, sky, limb)
      :september => meets_the_gale(was, plot, level, sky, limb)
      else => limb == was.trees[plot].limbs[level]
    }
  }
}

spec fn apples_on(tree: Tree) -> Int {
  tree.limbs[0].tally.hanging + tree.limbs[1].tally.hanging + tree.limbs[2].tally.hanging
}

// The apples on all three limbs, whatever their variety, take equal shares with the tree's own
// wood.
pub spec fn has_drunk(was: Tree, now: Tree, sap: Int) -> Bool {
  now.strength == was.strength
    and now.apple_grams == was.apple_grams + sap * was.strength / (was.strength + apples_on(was))
}

spec fn grams_of(limb: Limb, apple_grams: Int) -> Int {
  sold = if limb.sale is some(sale) { sale.apples * sale.grams_each } else { 0 }
  sold + limb.tally.hanging * apple_grams
}

// What a tree has sold this year and what it still carries weigh no more than the sap it has had.
spec fn is_within_its_sap(tree: Tree, month: Month) -> Bool {
  grams = grams_of(tree.limbs[0], tree.apple_grams)
    + grams_of(tree.limbs[1], tree.apple_grams)
    + grams_of(tree.limbs[2], tree.apple_grams)
  tree.apple_grams <= sap_by(month) and grams <= sap_by(month) * tree.strength
}

pub spec fn is_within_the_sap(orchard: Orchard, month: Month) -> Bool {
  opaque
  every plot: Plot { is_within_its_sap(orchard.trees[plot], month) }
}

pub proof fn harvests_have_a_limit(orchard: Orchard, month: Month, plot: Plot, level: Level) {
  require is_within_the_sap(orchard, month)

  claim orchard.trees[plot].apple_grams <= 300
  claim if orchard.trees[plot].limbs[level].sale is some(sale) {
    sale.apples * sale.grams_each <= 300 * 750
  }
}

pub proof fn work_stays_within_the_sap(month: Month, was: Orchard, now: Orchard) {
  require is_within_the_sap(was, month)
  require every plot: Plot { is_no_heavier(was.trees[plot], now.trees[plot]) }

  claim is_within_the_sap(now, month)
}

spec fn is_no_heavier(was: Tree, now: Tree) -> Bool {
  now.strength == was.strength and now.apple_grams == was.apple_grams and every level in 0..3 {
    grams_of(now.limbs[level], now.apple_grams) <= grams_of(was.limbs[level], was.apple_grams)
  }
}

pub proof fn time_stays_within_the_sap(month: Month, sky: Weather, was: Orchard, now: Orchard) {
  require has_passed(month, sky, was, now), is_within_the_sap(was, month)
  require month is not :march or ledger.has_no_sales(was)

  claim is_within_the_sap(now, month_after(month))

  prove every plot: Plot { is_within_its_sap(now.trees[plot], month_after(month)) } by {
    if month is :june | :august | :september {
      drinking_stays_within_the_sap(was.trees[plot], now.trees[plot], month)
    }
  }
}

proof fn drinking_stays_within_the_sap(was: Tree, now: Tree, month: Month) {
  require month is :june | :august | :september, is_within_its_sap(was, month)

  spec sap = sap_by(month_after(month)) - sap_by(month)

  require has_drunk(was, now, sap)
  require every level: Level {
    now.limbs[level].sale == was.limbs[level].sale
      and now.limbs[level].tally.hanging <= was.limbs[level].tally.hanging
  }

  claim is_within_its_sap(now, month_after(month))

  gain = now.apple_grams - was.apple_grams

  // The apples together gain no more than the spell's sap.
  prove 0 <= gain <= sap and gain * apples_on(was) <= sap * was.strength

  // Apples that are sold stop growing, so a limb gains only on those that still hang.
  prove every level in 0..3 {
    grams_of(now.limbs[level], now.apple_grams)
      <= grams_of(was.limbs[level], was.apple_grams) + gain * was.limbs[level].tally.hanging
  }
}

// A gale takes 20% from the lowest limbs, and 10% more for each row or limb higher up.
pub spec fn gale_percent(plot: Plot, level: Level, sky: Weather) -> Int {
  if sky.has_gale { 20 + 10 * (3 - plot / 5 + level) } else { 0 }
}

// That share of a limb's apples has become windfalls, or half of it behind the row's grown hedge.
// The difference is written down, and nothing else about the limb has changed.
pub spec fn meets_the_gale(
  orchard: Orchard,
  plot: Plot,
  level: Level,
  sky: Weather,
  now: Limb,
) -> Bool {
  was = orchard.trees[plot].limbs[level]
  hundredths = was.tally.hanging * gale_percent(plot, level, sky)
  fallen = if orchard.hedges[plot / 5] is :grown { hundredths / 200 } else { hundredths / 100 }
  now == Limb { ..was, tally: now.tally, saved_by_hedge: now.saved_by_hedge }
    and now.saved_by_hedge == hundredths / 100 - fallen
    and is_same_bloom(was.tally, now.tally)
    and now.tally.hanging == was.tally.hanging - fallen
    and now.tally.thinned_early == was.tally.thinned_early
    and now.tally.thinned_late == was.tally.thinned_late
    and now.tally.picked_early == was.tally.picked_early
    and now.tally.picked_late == was.tally.picked_late
}

pub spec fn is_same_bloom(was: Tally, now: Tally) -> Bool {
  now.blossoms == was.blossoms
    and now.unopened == was.unopened
    and now.frosted == was.frosted
    and now.unpollinated == was.unpollinated
}
