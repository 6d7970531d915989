// What happens to the trees as the months pass.
import ../layout { Level, Plot }
import ../tallies { Tally }
import ../trees { Limb }
import ../weather { Weather }

// A gale takes 20% from the lowest limbs, and 10% more for each row or limb higher up.
pub spec fn gale_percent(plot: Plot, level: Level, sky: Weather) -> Int {
  if sky.has_gale { 20 + 10 * (3 - plot / 5 + level) } else { 0 }
}

// That share of a limb's apples has become windfalls, and nothing else about it has changed.
pub spec fn is_shaken(was: Limb, now: Limb, percent: Int) -> Bool {
  now == Limb { ..was, tally: now.tally }
    and is_same_bloom(was.tally, now.tally)
    and now.tally.hanging == was.tally.hanging - was.tally.hanging * percent / 100
    and now.tally.thinned_early == was.tally.thinned_early
    and now.tally.thinned_late == was.tally.thinned_late
    and now.tally.picked == was.tally.picked
}

pub spec fn is_same_bloom(was: Tally, now: Tally) -> Bool {
  now.blossoms == was.blossoms
    and now.unopened == was.unopened
    and now.frosted == was.frosted
    and now.unpollinated == was.unpollinated
}
