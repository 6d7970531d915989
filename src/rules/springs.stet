// What one year leaves for the next spring.
import ../games { Month }
import ../layout { Level, Plot }
import ../orchards { Orchard }
import ../trees { Limb, Tree }
import ../weather { Weather }
import ./seasons

// Unless it has been grafted since, a limb is last year's, with the buds that its tree's crop
// allowed.
spec fn grew_from(limb: Limb, last_year: Tree, level: Level) -> Bool {
  if limb.growth is :scion { return limb.tally.blossoms == 0 }

  was = last_year.limbs[level]
  limb.variety == was.variety
    and (limb.growth is :young) == (was.growth is :scion)
    and limb.tally.blossoms == last_year.next_buds(level)
}

pub spec fn follows(orchard: Orchard, last_year: Orchard) -> Bool {
  opaque
  every plot: Plot, level: Level {
    orchard.trees[plot].strength == last_year.trees[plot].strength
      and grew_from(orchard.trees[plot].limbs[level], last_year.trees[plot], level)
  }
}

pub spec fn has_set_nothing(orchard: Orchard) -> Bool {
  opaque
  every plot: Plot, level: Level {
    tally = orchard.trees[plot].limbs[level].tally
    tally.unopened + tally.frosted + tally.unpollinated == tally.blossoms
  }
}

// Every limb has all the buds that it's old enough for.
pub spec fn is_in_step(orchard: Orchard) -> Bool {
  opaque
  every plot: Plot, level: Level {
    limb = orchard.trees[plot].limbs[level]
    limb.tally.blossoms == match limb.growth {
      :scion => 0
      :young => limb.variety.full_buds / 2
      :grown => limb.variety.full_buds
    }
  }
}

pub proof fn time_keeps_the_buds(month: Month, sky: Weather, was: Orchard, now: Orchard) {
  require seasons.has_passed(month, sky, was, now)

  claim if month is :october { follows(now, was) and has_set_nothing(now) }
  claim if month is :october and has_set_nothing(was) { is_in_step(now) }
  claim if month is not :october and is_in_step(was) { is_in_step(now) }
  claim if month is not :october {
    every last_year: Orchard {
      if follows(was, last_year) { follows(now, last_year) }
    }
  }

  claim if sky.frost == some(weather.black_frost) and has_set_nothing(was) { has_set_nothing(now) }

  a_bare_year_leads_to_a_full_bloom(now, was)
  cases month
}

proof fn a_bare_year_leads_to_a_full_bloom(orchard: Orchard, last_year: Orchard) {
  claim if has_set_nothing(last_year) and follows(orchard, last_year) { is_in_step(orchard) }
}
