// The twenty trees together, and the pollen that passes between them.
import random
import ./layout { Level, Place, Plot, all_places, all_plots, tree_count }
import ./market { Sale }
import ./rules/buying
import ./rules/jobs
import ./rules/ledger
import ./rules/pollen
import ./rules/seasons
import ./tallies { Tally }
import ./trees { Limb, Strength, Tree }
import ./varieties { Variety }
import ./weather { Percent, Weather }

// The bees pass over a limb that has fewer blossoms than this.
pub const blossoms_for_bees = 10

// This is a List because an array this large takes the optimizer many minutes to compile.
pub type Trees = List<Tree> where it.size == tree_count

// A row's windbreak, which gives no shelter until it has stood for two winters.
pub type Hedge = unplanted | first_year | second_year | grown

table after_winter(hedge: Hedge) -> Hedge {
  :unplanted             => :unplanted
  :first_year            => :second_year
  :second_year or :grown => :grown
}

pub data Orchard { trees: Trees, hedges: [Hedge; layout.rows] = [Hedge.unplanted; layout.rows] }

// Whoever planted it left the Bramleys in the top right corner with no pollen in reach.
const planting: [[Variety; layout.columns]; layout.rows] = [
  [:laxton, :laxton, :miller, :bramley, :bramley],
  [:laxton, :laxton, :laxton, :bramley, :bramley],
  [:bramley, :miller, :laxton, :bramley, :bramley],
  [:laxton, :laxton, :miller, :miller, :laxton],
]

// The orchard as the player finds it, with every tree about to bloom in full.
pub fn Orchard.new(seed: Int) -> Orchard {
  var rng = random.new(seed), planted = List<Tree>()
  for plot in 0..tree_count {
    variety = planting[layout.row_of(plot)][layout.column_of(plot)]
    planted.push(Tree(variety, random_strength(edit rng)))
  }

  Orchard { trees: planted }
}

// An old tree has one of seven strengths, from 510 to 690 apples. Each divides evenly among three
// limbs, and is about a third of what they'd set in a full bloom.
const middling_strength = 600
const strength_step = 30

fn random_strength(edit rng: random.Rng) -> Strength {
  middling_strength + strength_step * rng.between(-3, 3)
}

pub fn Orchard.limb(self, place: Place) -> Limb { @trees[place.plot].limbs[place.level] }

pub fn Orchard.hedge_by(self, plot: Plot) -> Hedge { @hedges[layout.row_of(plot)] }

pub fn Orchard.has_hedges(self) -> Bool { @hedges.any(hedge => hedge is not :unplanted) }

pub fn Orchard.has_candles(self) -> Bool { @trees.any(tree => tree.has_candles) }

pub fn Orchard.total(self, measure: fn(Limb) -> Int) -> Int {
  @trees.sum(tree => tree.limbs.sum(measure))
}

// The tree with the heaviest load, of those that have more than a comfortable crop.
pub fn Orchard.most_overloaded(self) -> Plot? {
  overloaded = all_plots.filter(plot => @trees[plot].hanging() > @trees[plot].strength)
  overloaded.max_by(plot => @trees[plot].load())
}

pub fn Orchard.sales(self) -> List<Sale> {
  claim result.sum(sale => jobs.cleared(sale)) == ledger.earnings(self)

  proof ledger.sales_add_up(self, all_places)
  all_places.filter_map(place => @limb(place).sale)
}

fn Orchard.frost_loss(self, place: Place, sky: Weather) -> Percent {
  sky.frost_loss(@limb(place).variety, place.height(), @trees[place.plot].has_candles)
}

// Whether the bees visit a limb on that day in May.
pub fn Orchard.is_in_bloom(self, place: Place, day: Int, sky: Weather) -> Bool {
  claim result == (pollen.live(self, place.plot, place.level, day, sky) >= 10)

  limb = @limb(place)
  has_frozen = sky.frost is some(frost) and frost.night <= day
  loss = if has_frozen { @frost_loss(place, sky) } else { 0 }
  limb.variety.blooms_on(day) and tallies.survivors(limb.tally.blossoms, loss) >= blossoms_for_bees
}

fn Orchard.gives_pollen(
  self,
  donor: Place,
  plot: Plot,
  variety: Variety,
  day: Int,
  sky: Weather,
) -> Bool {
  layout.is_in_reach(plot, donor.plot)
    and variety.accepts(@limb(donor).variety)
    and @is_in_bloom(donor, day, sky)
}

// On how many days of its bloom a variety would get pollen, if it grew on that tree.
pub fn Orchard.pollen_days(self, plot: Plot, variety: Variety, sky: Weather) -> Int {
  claim 0 <= result <= variety.bloom_days()
  claim result == pollen.days_with_pollen(self, plot, variety, sky)

  // The count implies this, but it's the spec's own rule, and stays as a check on the count.
  claim (result > 0) == pollen.has_partner(self, plot, variety, sky)

  var days = 0
  for day in variety.opens..variety.closes + 1 {
    if @has_pollen(plot, variety, day, sky) { days += 1 }
  }

  days
}

fn Orchard.has_pollen(self, plot: Plot, variety: Variety, day: Int, sky: Weather) -> Bool {
  claim result == pollen.has_pollen(self, plot, variety, day, sky)

  all_places.any(donor => @gives_pollen(donor, plot, variety, day, sky))
}

pub fn Orchard.pollen_cover(self, plot: Plot, variety: Variety, sky: Weather) -> Percent {
  @pollen_days(plot, variety, sky) * 100 / variety.bloom_days()
}

// The limbs that its pollen would come from.
pub fn Orchard.donors(self, plot: Plot, variety: Variety, sky: Weather) -> List<Place> {
  days = List.filled_by(variety.bloom_days(), index => variety.opens + index)
  all_places.filter(donor => days.any(day => @gives_pollen(donor, plot, variety, day, sky)))
}

// The orchard as it would be with every limb in full bloom, for planning grafts.
pub fn Orchard.in_full_bloom(self) -> Orchard {
  var imagined = self
  for edit tree in imagined.trees {
    for edit limb in tree.limbs { limb.tally = Tally(limb.variety.full_buds) }
  }

  imagined
}

// What the bloom may make of one limb.
pub spec fn Orchard.may_bloom_into(
  self,
  plot: Plot,
  level: Level,
  sky: Weather,
  after: Limb,
) -> Bool {
  pollen.blooms_into(self, plot, level, sky, after)
    and (after.tally.fruit_set() == 0 or pollen.has_partner(self, plot, after.variety, sky))
    and (after.tally.fruit_set() == 0 or sky.frost != some(weather.black_frost))
}

fn Orchard.limb_after_bloom(self, plot: Plot, level: Level, sky: Weather) -> Limb {
  claim @may_bloom_into(plot, level, sky, result)

  limb = @trees[plot].limbs[level]
  place = Place { plot, level }
  cover = @pollen_cover(plot, limb.variety, sky)
  tally = Tally.after_bloom(limb.tally.blossoms, @frost_loss(place, sky), cover)
  unsheltered_loss = sky.frost_loss(limb.variety, place.height(), has_candles: false)
  unsheltered = limb.tally.blossoms * unsheltered_loss / 100
  Limb { ..limb, tally, saved_by_candles: unsheltered - tally.frosted }
}

fn Orchard.tree_after_bloom(self, plot: Plot, sky: Weather) -> Tree {
  claim every level: Level { @may_bloom_into(plot, level, sky, result.limbs[level]) }
  claim result == Tree { ..@trees[plot], limbs: result.limbs }

  limbs = [
    @limb_after_bloom(plot, 0, sky),
    @limb_after_bloom(plot, 1, sky),
    @limb_after_bloom(plot, 2, sky),
  ]
  Tree { ..@trees[plot], limbs }
}

pub fn Orchard.after_bloom(self, sky: Weather) -> Orchard {
  claim every plot: Plot, level: Level {
    @may_bloom_into(plot, level, sky, result.trees[plot].limbs[level])
  }

  claim every plot: Plot {
    result.trees[plot] == Tree { ..@trees[plot], limbs: result.trees[plot].limbs }
  }

  Orchard {
    trees: List.filled_by(tree_count, plot => @tree_after_bloom(plot, sky)),
    hedges: @hedges,
  }
}

pub fn Orchard.swell(edit self, spell: trees.Spell) {
  claim every plot: Plot { @trees[plot].limbs == (old @trees)[plot].limbs }
  claim every plot: Plot {
    seasons.has_drunk((old @trees)[plot], @trees[plot], spell.sap)
  }

  claim buying.has_same_shelter(old self, self)

  for edit tree in @trees { tree.swell(spell) }
}

pub fn Orchard.drop_windfalls(edit self, sky: Weather) {
  // These are steps toward `Game.advance`. Only the first says that a tree keeps its strength.
  claim every plot: Plot { @trees[plot].has_same_spring_as((old @trees)[plot]) }
  claim every plot: Plot { @trees[plot].apple_grams == (old @trees)[plot].apple_grams }
  claim every plot: Plot, level: Level {
    seasons.meets_the_gale(old self, plot, level, sky, @trees[plot].limbs[level])
  }

  claim buying.has_same_shelter(old self, self)

  proof layout.every_limb_is_listed()
  for at, place in all_places {
    invariant every plot: Plot, level: Level {
      if 3 * plot + level < at {
        seasons.meets_the_gale(old self, plot, level, sky, @trees[plot].limbs[level])
      } else {
        @trees[plot].limbs[level] == (old @trees)[plot].limbs[level]
      }
    }

    loss = sky.gale_loss(place.height(), has_hedge: @hedge_by(place.plot) is :grown)
    edit limb = @trees[place.plot].limbs[place.level]
    fallen = limb.tally.hanging * loss / 100
    unsheltered = limb.tally.hanging * sky.gale_loss(place.height(), has_hedge: false) / 100
    limb.tally.remove(fallen, :windfall)
    limb.saved_by_hedge = unsheltered - fallen
  }
}

pub fn Orchard.pass_winter(edit self) {
  claim every plot: Plot { @trees[plot] == (old @trees)[plot].next_spring() }
  claim buying.has_wintered_shelter(old self, self)

  for edit tree in @trees { tree = tree.next_spring() }
  for edit hedge in @hedges { hedge = after_winter(hedge) }
}

// Whatever state the trees were in, they're all set for a full bloom the next spring.
pub proof fn a_black_frost_puts_every_tree_in_step(orchard: Orchard, sky: Weather, place: Place) {
  require sky.frost == some(weather.black_frost)

  spec limb = orchard.limb(place)
  claim orchard.after_bloom(sky).trees[place.plot].next_buds(place.level)
    == if limb.growth is :scion { limb.variety.full_buds / 2 } else { limb.variety.full_buds }
}

// Whatever else differs between two orchards, a tree's candles never cost it a blossom, and another
// tree's never save it one.
pub proof fn candles_do_no_harm(bare: Orchard, other: Orchard, sky: Weather, place: Place) {
  require other.limb(place) == bare.limb(place), not bare.trees[place.plot].has_candles

  spec usual = bare.after_bloom(sky).limb(place).tally.frosted
  spec lost = other.after_bloom(sky).limb(place).tally.frosted
  claim if other.trees[place.plot].has_candles { lost <= usual } else { lost == usual }
}

// Nor does a hedge cost a limb an apple, and a young one or another row's never saves it one.
pub proof fn hedges_do_no_harm(bare: Orchard, other: Orchard, sky: Weather, place: Place) {
  require other.limb(place) == bare.limb(place), bare.hedges[place.plot / 5] is :unplanted

  spec usual = bare.after_gale(sky).limb(place).tally.windfalls
  spec lost = other.after_gale(sky).limb(place).tally.windfalls
  claim if other.hedges[place.plot / 5] is :grown { lost <= usual } else { lost == usual }
}

spec fn Orchard.after_gale(self, sky: Weather) -> Orchard {
  var shaken = self
  shaken.drop_windfalls(sky)
  shaken
}
