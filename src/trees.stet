// One tree: how its limbs share its sap, and how its crop sets next year's buds.
import ./layout { Level, limbs_per_tree }
import ./market { Grams, Sale }
import ./tallies { Tally }
import ./varieties { Count, Variety }

// Even a spent limb makes this percentage of its buds.
const fewest_buds_percent = 4

// A graft doesn't flower in the year that it's made, and is half grown in the next.
pub table Growth | suffix: Str {
  scion          | " (new graft)"
  young          | " (half grown)"
  grown          | ""
}

pub data Limb { variety: Variety, growth: Growth = :grown, tally: Tally, sale: Sale? = none }

pub fn Limb.title(self) -> Text { "{@variety.title}{@growth.suffix}" }

// How many apples a tree can carry comfortably. That many is a load of 100%.
pub type Strength = Int where 450 <= it <= 750

// All of a tree's apples drink the same sap, so they're all the same weight.
pub data Tree { strength: Strength, limbs: [Limb; limbs_per_tree], apple_grams: Grams = 0 }

// The three spells in which apples swell. `sap` is in grams, for each point of a tree's strength.
pub table Spell | sap: Int {
  midsummer     | 140
  late_summer   | 130
  autumn        | 30
}

// An ungrafted tree that has had a year's rest.
pub fn Tree.new(variety: Variety, strength: Strength) -> Tree {
  Tree { strength, limbs: [Limb { variety, tally: Tally(variety.full_buds) }; limbs_per_tree] }
}

pub fn Tree.blossoms(self) -> Int { @limbs.sum(limb => limb.tally.blossoms) }

pub fn Tree.hanging(self) -> Int { @limbs.sum(limb => limb.tally.hanging) }

pub fn Tree.midsummer_crop(self) -> Int { @limbs.sum(limb => limb.tally.midsummer_crop()) }

// That many apples, as a percentage of a comfortable crop.
pub fn Tree.load_of(self, apples: Int) -> Int { apples * 100 / @strength }

// Saws off a limb, with its buds, and sets a scion on the stump.
pub fn Tree.graft(edit self, level: Level, variety: Variety) {
  @limbs[level] = Limb { variety, growth: :scion, tally: Tally(0) }
}

// Shares a spell's sap among the apples on all the limbs, and the tree's own wood, which drinks as
// much as a comfortable crop does.
pub fn Tree.swell(edit self, spell: Spell) {
  // The limbs together never get more than the one tree has to give.
  claim 0 <= (@apple_grams - old @apple_grams) * @hanging() <= spell.sap * @strength

  @apple_grams += spell.sap * @strength / (@strength + @hanging())
}

// The most apples that can be left on each limb without taking the tree past a load of 100%.
pub fn Tree.comfortable_share(self) -> Count {
  var share: Count = 600
  while @limbs.sum(limb => min(limb.tally.hanging, share)) > @strength { share -= 1 }
  share
}

// The buds that a limb will have next spring. It's the whole tree's crop that holds them back.
pub fn Tree.next_buds(self, level: Level) -> Count {
  limb = @limbs[level]
  buds = buds_after_load(limb.variety, @load_of(@midsummer_crop()))
  if limb.growth is :scion { buds / 2 } else { buds }
}

pub fn Tree.all_next_buds(self) -> Int { @next_buds(0) + @next_buds(1) + @next_buds(2) }

fn buds_after_load(variety: Variety, load: Size) -> Count {
  percent = max(100 - load * 100 / variety.spent_at, fewest_buds_percent)
  variety.full_buds * percent / 100
}

pub fn Tree.next_spring(self) -> Tree {
  claim every level: Level {
    result.limbs[level].variety == @limbs[level].variety
      and result.limbs[level].tally.blossoms == @next_buds(level)
      and result.limbs[level].tally.fruit_set() == 0
  }

  Tree { strength: @strength, limbs: [@wintered(0), @wintered(1), @wintered(2)] }
}

fn Tree.wintered(self, level: Level) -> Limb {
  limb = @limbs[level]
  growth: Growth = if limb.growth is :scion { :young } else { :grown }
  Limb { variety: limb.variety, growth, tally: Tally(@next_buds(level)) }
}

// Whether two trees agree on all that's settled by the end of June.
pub spec fn Tree.has_same_spring_as(self, other: Tree) -> Bool {
  @strength == other.strength and every level in 0..limbs_per_tree {
    @limbs[level].variety == other.limbs[level].variety
      and @limbs[level].growth == other.limbs[level].growth
      and @limbs[level].tally.fruit_set() == other.limbs[level].tally.fruit_set()
      and @limbs[level].tally.thinned_early == other.limbs[level].tally.thinned_early
  }
}

pub proof fn buds_are_settled_in_june(tree: Tree, later: Tree, level: Level) {
  require later.has_same_spring_as(tree)

  claim later.next_buds(level) == tree.next_buds(level)
}

pub proof fn heavier_crops_never_make_more_buds(light: Tree, heavy: Tree, level: Level) {
  require light.strength == heavy.strength
  require light.limbs[level].variety == heavy.limbs[level].variety
  require light.limbs[level].growth == heavy.limbs[level].growth
  require light.midsummer_crop() <= heavy.midsummer_crop()

  claim light.next_buds(level) >= heavy.next_buds(level)
}

pub proof fn no_crop_ruins_a_limb(tree: Tree, level: Level) { claim tree.next_buds(level) > 0 }

pub proof fn a_rested_tree_blooms_in_full(tree: Tree, level: Level) {
  require tree.midsummer_crop() == 0 and tree.limbs[level].growth is not :scion

  claim tree.next_buds(level) == tree.limbs[level].variety.full_buds
}
