// What became of one limb's blossoms in one year. The harvest books print these numbers.
import ./varieties { Count }
import ./weather { Percent }

// The ways that an apple can leave its limb. Thinning is early in June and late in August, and
// picking is early in September and late in October.
pub type Fate = thinned_early | thinned_late | picked_early | windfall | picked_late

pub type Tally {
  pub readonly blossoms: Count,
  pub readonly unopened: Count,
  pub readonly frosted: Count = 0,
  pub readonly unpollinated: Count = 0,
  pub readonly thinned_early: Count = 0,
  pub readonly thinned_late: Count = 0,
  pub readonly picked_early: Count = 0,
  pub readonly windfalls: Count = 0,
  pub readonly picked_late: Count = 0,
  pub readonly hanging: Count = 0,
}
  // Every blossom is accounted for.
  claim @blossoms
    == @unopened
      + @frosted
      + @unpollinated
      + @thinned_early
      + @thinned_late
      + @picked_early
      + @windfalls
      + @picked_late
      + @hanging

pub fn Tally.new(buds: Count) -> Tally { Tally { blossoms: buds, unopened: buds } }

// Frost takes its share first. The rest set fruit for the share of the bloom that had pollen.
pub fn Tally.after_bloom(buds: Count, frost_loss: Percent, pollen_cover: Percent) -> Tally {
  claim result.blossoms == buds and result.fruit_set() == result.hanging
  claim if pollen_cover == 0 or frost_loss == 100 { result.fruit_set() == 0 }
  claim if pollen_cover == 100 and frost_loss == 0 { result.fruit_set() == buds }

  alive = survivors(buds, frost_loss)
  hanging = alive * pollen_cover / 100
  Tally {
    blossoms: buds,
    unopened: 0,
    frosted: buds - alive,
    unpollinated: alive - hanging,
    hanging,
  }
}

pub fn survivors(count: Count, loss: Percent) -> Count {
  claim result <= count

  count - count * loss / 100
}

pub fn Tally.remove(edit self, apples: Count, fate: Fate) {
  require apples <= @hanging

  @hanging -= apples
  match fate {
    :thinned_early => @thinned_early += apples
    :thinned_late => @thinned_late += apples
    :picked_early => @picked_early += apples
    :windfall => @windfalls += apples
    :picked_late => @picked_late += apples
  }
}

pub fn Tally.picked(self) -> Int { @picked_early + @picked_late }

pub fn Tally.fruit_set(self) -> Int {
  claim result == @blossoms - @unopened - @frosted - @unpollinated

  @thinned_early + @midsummer_crop()
}

// The apples that hang through July, while the tree forms next year's buds.
pub fn Tally.midsummer_crop(self) -> Int {
  claim result == @blossoms - @unopened - @frosted - @unpollinated - @thinned_early

  @thinned_late + @picked_early + @autumn_crop()
}

// The apples that September's picking leaves, to share the last of the sap and meet any gale.
pub fn Tally.autumn_crop(self) -> Int { @windfalls + @picked_late + @hanging }

test "each blossom ends up in one column" {
  var tally = Tally.after_bloom(600, 25, 80)
  expect (tally.frosted, tally.unpollinated, tally.hanging) == (150, 90, 360)

  tally.remove(100, :thinned_early)
  tally.remove(60, :thinned_late)
  tally.remove(50, :windfall)
  tally.remove(150, :picked_late)
  expect (tally.thinned_late, tally.windfalls, tally.picked(), tally.hanging) == (60, 50, 150, 0)
  expect tally.fruit_set() == 360 and tally.midsummer_crop() == 260
}
