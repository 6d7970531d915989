import ./helpers { plot_of }
import ./pollen_model { expected_set }
import ./random_play { play_at_random }
import ./weather { fair_spring }

fn all_of(variety: Variety) -> Orchard {
  Orchard { trees: List.filled(tree_count, Tree(variety, 600)) }
}

fn Orchard.bearing_trees(self) -> Text {
  bearing = all_places.filter(place => place.level == 0 and @trees[place.plot].hanging() > 0)
  bearing.map(place => layout.plot_name(place.plot)).join(" ")
}

test "an orchard of one variety sets nothing" (variety: Variety) {
  expect all_of(variety).after_bloom(fair_spring).bearing_trees() == ""
}

test "one pollinator serves only the trees around it" {
  var orchard = all_of(:bramley)
  orchard.trees[plot_of("E1")] = Tree(:miller, 600)
  expect orchard.after_bloom(fair_spring).bearing_trees() == "D1 D2 E2"
  expect orchard.donors(plot_of("D1"), :bramley, fair_spring).map(donor => donor.label())
    == ["E1.1", "E1.2", "E1.3"]
}

test "the set follows the days that two varieties share" {
  (partner, cover) = each((Variety.grieve, 75), (Variety.miller, 12), (Variety.cox, 0))
  expect all_of(partner).pollen_cover(plot_of("A1"), :russet, fair_spring) == cover
}

test "a frozen limb gives no more pollen" {
  var orchard = all_of(:ashmead)
  orchard.trees[plot_of("E4")].limbs[0] = Tree(:miller, 600).limbs[0]
  expect orchard.pollen_days(plot_of("E4"), :ashmead, fair_spring) == 3
  expect orchard.pollen_days(plot_of("E4"), :ashmead, Weather {
    frost: weather.Frost { night: 12, degrees: 4 },
  }) == 0
}

test "blossom that candles saved gives pollen to the trees around" {
  var orchard = all_of(:ashmead)
  orchard.trees[plot_of("E4")].limbs[0] = Tree(:miller, 600).limbs[0]
  frosty = Weather { frost: weather.Frost { night: 12, degrees: 4 } }
  expect orchard.after_bloom(frosty).bearing_trees() == ""

  orchard.trees[plot_of("E4")].has_candles = true
  expect orchard.after_bloom(frosty).bearing_trees() == "D3 E3 D4 E4"
}

test "three of the old trees are barren for want of pollen" (seed: Int) {
  expect Orchard(seed).after_bloom(fair_spring).bearing_trees()
    == "B1 C1 D1 A2 B2 C2 D2 A3 B3 C3 D3 E3 A4 B4 C4 D4 E4"
}

test "each limb sets exactly the fruit that its pollen allows" {
  for page in play_at_random(each(0..6), _ => {}).pages {
    for place in all_places {
      expect page.orchard.limb(place).tally.fruit_set() == expected_set(page, place)
    }
  }
}

test "one black frost puts staggered trees in step" {
  var orchard = Orchard(1).after_bloom(fair_spring)
  for edit tree in orchard.trees[plot_of("A3")..] {
    for edit limb in tree.limbs { limb.tally.remove(limb.tally.hanging, :thinned_early) }
  }

  orchard.pass_winter()
  expect (orchard.trees[plot_of("B2")].blossoms(), orchard.trees[plot_of("B4")].blossoms())
    == (72, 1800)

  orchard = orchard.after_bloom(Weather { frost: weather.black_frost })
  orchard.pass_winter()
  expect orchard.trees.all(tree => tree.blossoms() == 1800)
}

test "the March after the black frost finds every limb in full bud, whatever was done" {
  pages = play_at_random(each(0..20), _ => {}).pages
  frozen = pages.find_where(page => page.sky.frost?.degrees == 9) else panic("every game has one")
  expect pages[frozen].orchard.total(limb => limb.tally.fruit_set()) == 0

  for place in all_places {
    limb = pages[frozen + 1].orchard.limb(place)
    halves = [0, 1, 2][Int(limb.growth)]
    expect 2 * limb.tally.blossoms == halves * limb.variety.full_buds
  }
}
