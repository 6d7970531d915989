// One tree: how its limbs share its sap, and how its crop sets next year's buds.
import ./layout { Level, limbs_per_tree }
import ./market { Grams, Sale }
import ./tallies { Tally }
import ./varieties { Count, Variety, most_per_limb }

// Even a spent limb makes this percentage of its buds.
const fewest_buds_percent = 4

// A graft doesn't flower in the year that it's made, and is half grown in the next.
pub table Growth | suffix: Str {
  scion          | " (new graft)"
  young          | " (half grown)"
  grown          | ""
}

// What was saved is this year's loss without the shelter, less the loss with it.
pub data Limb {
  variety: Variety,
  growth: Growth = :grown,
  tally: Tally,
  sale: Sale? = none,
  saved_by_candles: Count = 0,
  saved_by_hedge: Count = 0,
}

pub fn Limb.title(self) -> Text { "{@variety.title}{@growth.suffix}" }

pub fn Limb.picked_grams(self) -> Int { @sale?.grams() else 0 }

// How many apples a tree can carry comfortably. That many is a load of 100%.
pub type Strength = Int where 450 <= it <= 750

// All of a tree's apples drink the same sap, so they're all the same weight.
pub data Tree {
  strength: Strength,
  limbs: [Limb; limbs_per_tree],
  apple_grams: Grams = 0,
  has_candles: Bool = false,  // For this spring alone.
}

// The three spells in which apples swell. `sap` is in grams, for each point of a tree's strength.
pub table Spell | sap: Int {
  midsummer     | 140
  late_summer   | 130
  autumn        | 30
}

// An ungrafted tree that has had a year's rest.
pub fn Tree.new(variety: Variety, strength: Strength) -> Tree {
  Tree { strength, limbs: [Limb { variety, tally: Tally(variety.full_buds) }; limbs_per_tree] }
}

pub fn Tree.blossoms(self) -> Int { @limbs.sum(limb => limb.tally.blossoms) }

pub fn Tree.hanging(self) -> Int { @limbs.sum(limb => limb.tally.hanging) }

pub fn Tree.midsummer_crop(self) -> Int {
  // Every limb's apples count, so a glut on the old limbs costs a graft its buds too.
  claim result
    == @limbs[0].tally.midsummer_crop()
      + @limbs[1].tally.midsummer_crop()
      + @limbs[2].tally.midsummer_crop()

  @limbs.sum(limb => limb.tally.midsummer_crop())
}

// That many apples, as a percentage of a comfortable crop.
pub fn Tree.load_of(self, apples: Int) -> Int { apples * 100 / @strength }

// The load of the apples that are hanging now.
pub fn Tree.load(self) -> Int { @load_of(@hanging()) }

// Saws off a limb, with its buds, and sets a scion on the stump.
pub fn Tree.graft(edit self, level: Level, variety: Variety) {
  @limbs[level] = Limb { variety, growth: :scion, tally: Tally(0) }
}

// Shares a spell's sap among the apples on all the limbs, and the tree's own wood, which drinks as
// much as a comfortable crop does.
pub fn Tree.swell(edit self, spell: Spell) {
  // The limbs together never get more than the one tree has to give.
  claim 0 <= (@apple_grams - old @apple_grams) * @hanging() <= spell.sap * @strength

  @apple_grams += spell.sap * @strength / (@strength + @hanging())
}

// The most apples that can be left on each limb without taking the tree past a load of 100%. If
// it's comfortable already, that's as many as any limb can hold.
pub fn Tree.comfortable_share(self) -> Count {
  var share: Count = most_per_limb
  while @limbs.sum(limb => min(limb.tally.hanging, share)) > @strength { share -= 1 }
  share
}

// The buds that a limb will have next spring. It's the whole tree's crop that holds them back.
pub fn Tree.next_buds(self, level: Level) -> Count {
  limb = @limbs[level]
  buds = buds_after_load(limb.variety, @load_of(@midsummer_crop()))
  if limb.growth is :scion { buds / 2 } else { buds }
}

pub fn Tree.all_next_buds(self) -> Int { @next_buds(0) + @next_buds(1) + @next_buds(2) }

fn buds_after_load(variety: Variety, load: Size) -> Count {
  percent = max(100 - load * 100 / variety.spent_at, fewest_buds_percent)
  variety.full_buds * percent / 100
}

pub fn Tree.next_spring(self) -> Tree {
  // `seasons.has_passed` calls this function, so it can't check it. This claim does.
  claim every level: Level {
    result.limbs[level].variety == @limbs[level].variety
      and result.limbs[level].tally.blossoms == @next_buds(level)
      and result.limbs[level].tally.fruit_set() == 0
  }

  Tree { strength: @strength, limbs: [@wintered(0), @wintered(1), @wintered(2)] }
}

fn Tree.wintered(self, level: Level) -> Limb {
  limb = @limbs[level]
  growth: Growth = if limb.growth is :scion { :young } else { :grown }
  Limb { variety: limb.variety, growth, tally: Tally(@next_buds(level)) }
}

// Whether two trees agree on all that's settled by the end of June.
pub spec fn Tree.has_same_spring_as(self, other: Tree) -> Bool {
  @strength == other.strength and every level in 0..limbs_per_tree {
    @limbs[level].variety == other.limbs[level].variety
      and @limbs[level].growth == other.limbs[level].growth
      and @limbs[level].tally.fruit_set() == other.limbs[level].tally.fruit_set()
      and @limbs[level].tally.thinned_early == other.limbs[level].tally.thinned_early
  }
}

pub proof fn buds_are_settled_in_june(tree: Tree, later: Tree, level: Level) {
  require later.has_same_spring_as(tree)

  claim later.next_buds(level) == tree.next_buds(level)
}

pub proof fn heavier_crops_never_make_more_buds(light: Tree, heavy: Tree, level: Level) {
  require light.strength == heavy.strength
  require light.limbs[level].variety == heavy.limbs[level].variety
  require light.limbs[level].growth == heavy.limbs[level].growth
  require light.midsummer_crop() <= heavy.midsummer_crop()

  claim light.next_buds(level) >= heavy.next_buds(level)

  buds_follow_loads(
    light.limbs[level].variety,
    light.load_of(light.midsummer_crop()),
    heavy.load_of(heavy.midsummer_crop()),
  )
}

// The buds that a limb would make after a year of rest.
pub spec fn Limb.most_next_buds(self) -> Int {
  if @growth is :scion { @variety.full_buds / 2 } else { @variety.full_buds }
}

// Loads are rounded, so it can take 3 points of load to show, which is at most 23 apples.
pub proof fn heavier_crops_make_fewer_buds(light: Tree, heavy: Tree, level: Level) {
  require light.strength == heavy.strength
  require light.limbs[level].variety == heavy.limbs[level].variety
  require light.limbs[level].growth == heavy.limbs[level].growth
  require light.midsummer_crop() + 23 <= heavy.midsummer_crop()

  // That goes on until the limb is down to its last 4%.
  claim heavy.next_buds(level) < light.next_buds(level)
    or 25 * light.next_buds(level) <= light.limbs[level].most_next_buds()

  buds_follow_loads(
    light.limbs[level].variety,
    light.load_of(light.midsummer_crop()),
    heavy.load_of(heavy.midsummer_crop()),
  )
}

proof fn buds_follow_loads(variety: Variety, light: Int, heavy: Int) {
  require 0 <= light <= heavy <= 400

  spec more = buds_after_load(variety, light)
  spec fewer = buds_after_load(variety, heavy)
  claim fewer <= more
  claim if light + 3 <= heavy { fewer + 2 <= more or 25 * more <= variety.full_buds }
}

pub proof fn a_heavy_crop_suppresses_buds(tree: Tree, level: Level) {
  spec crop = tree.midsummer_crop()
  spec limb = tree.limbs[level]

  // Twice a comfortable crop leaves even the steadiest variety about a third of its buds.
  claim if crop >= 2 * tree.strength { 100 * tree.next_buds(level) <= 34 * limb.most_next_buds() }

  // It leaves the old varieties almost none.
  claim if crop >= 2 * tree.strength and limb.variety is :miller | :bramley | :laxton {
    25 * tree.next_buds(level) <= limb.most_next_buds()
  }
}

pub proof fn a_comfortable_crop_spares_buds(tree: Tree, level: Level) {
  require tree.midsummer_crop() <= tree.strength

  claim 100 * tree.next_buds(level) >= 40 * tree.limbs[level].most_next_buds()
}

pub proof fn no_crop_ruins_a_limb(tree: Tree, level: Level) { claim tree.next_buds(level) > 0 }

pub proof fn a_rested_tree_blooms_in_full(tree: Tree, level: Level) {
  require tree.midsummer_crop() == 0 and tree.limbs[level].growth is not :scion

  claim tree.next_buds(level) == tree.limbs[level].variety.full_buds
}
