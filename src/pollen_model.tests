// The tests' own account of who pollinates whom. It's written from the spec's words, and repeats
// the game's logic on purpose, so that one slip can't change both.
import ./games { Page }
import ./layout { Place, all_places }
import ./orchards { Orchard }
import ./varieties { Variety }

fn suits(donor: Variety, variety: Variety) -> Bool {
  pair = [donor.name, variety.name].sorted()
  donor != variety and donor != :bramley and pair != ["cox", "laxton"]
}

fn are_neighbors(one: Place, other: Place) -> Bool {
  [0, 1].all(at => (Int(one.label()[at]) - Int(other.label()[at])).abs() <= 1)
}

pub fn has_partner(orchard: Orchard, place: Place, fewest_buds: Int) -> Bool {
  variety = orchard.limb(place).variety
  all_places.any(other => {
    donor = orchard.limb(other)
    suits(donor.variety, variety)
      and donor.tally.blossoms >= fewest_buds
      and max(donor.variety.opens, variety.opens) <= min(donor.variety.closes, variety.closes)
      and are_neighbors(place, other)
  })
}

fn live_blossoms(page: Page, place: Place, day: Int) -> Int {
  limb = page.orchard.limb(place)
  if day < limb.variety.opens or day > limb.variety.closes { return 0 }
  if page.sky.frost is some(frost) and day >= frost.night {
    return limb.tally.blossoms - limb.tally.frosted
  }

  limb.tally.blossoms
}

pub fn expected_set(page: Page, place: Place) -> Int {
  limb = page.orchard.limb(place)
  var days = 0, served = 0
  for day in limb.variety.opens..=limb.variety.closes {
    days += 1
    has_pollen = all_places.any(donor => {
      suits(page.orchard.limb(donor).variety, limb.variety)
        and live_blossoms(page, donor, day) >= 10
        and are_neighbors(place, donor)
    })

    if has_pollen { served += 1 }
  }

  (limb.tally.blossoms - limb.tally.frosted) * (100 * served / days) / 100
}
