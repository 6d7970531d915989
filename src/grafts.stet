// Which limbs an order for grafts leaves without pollen.
import ./layout { Place, all_places }
import ./orchards { Orchard }
import ./weather { fair_spring }

pub data PollenLosses {
  lasting: List<Place>,  // Other limbs that lose it even in a full bloom, as `pollen` shows it.
  this_year: List<Place>,  // Other limbs that lose it only for this year's buds, as `look` does.
  lonely_grafts: List<Place>,  // The grafts that will get none themselves.
}

pub fn pollen_losses(before: Orchard, after: Orchard, grafted: [Place]) -> PollenLosses {
  (blooming_before, blooming_after) = (before.in_full_bloom(), after.in_full_bloom())
  others = all_places.filter(place => not grafted.has(place))
  lasting = others.filter(place => loses_pollen(blooming_before, blooming_after, place))
  this_year = others.filter(place => {
    after.limb(place).tally.blossoms > 0
      and not lasting.has(place)
      and loses_pollen(before, after, place)
  })

  lonely_grafts = grafted.filter(place => not gets_pollen(blooming_after, place))
  PollenLosses { lasting, this_year, lonely_grafts }
}

fn gets_pollen(orchard: Orchard, place: Place) -> Bool {
  orchard.pollen_days(place.plot, orchard.limb(place).variety, fair_spring) > 0
}

fn loses_pollen(before: Orchard, after: Orchard, place: Place) -> Bool {
  not gets_pollen(after, place) and gets_pollen(before, place)
}
