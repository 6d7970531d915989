// The apple varieties, and whose pollen suits whom. The names are real, but the numbers are the
// game's.

// A day in May, when all blossom opens.
pub type Day = Int where 1 <= it <= 31

// No variety makes more buds on a limb than this.
pub const most_per_limb = 600

// A number of buds, blossoms or apples on one limb. One bud makes at most one apple.
pub type Count = Int where 0 <= it <= most_per_limb

// `full_buds` is what a grown limb makes after a year of rest. `spent_at` is the load on its tree,
// in percent, at which it makes almost none, so a low one swings hard. `pence` is the price of a
// kilo of table fruit in a middling year.
pub table Variety | title: Str | opens: Day | closes: Day | full_buds: Count | spent_at: Int
    | pence: Int {
  russet  | "Russet"  | 1  | 8  | 480 | 250 | 130
  grieve  | "Grieve"  | 3  | 16 | 440 | 300 | 70
  miller  | "Miller"  | 8  | 17 | 600 | 170 | 50
  cox     | "Cox"     | 9  | 14 | 520 | 200 | 150
  bramley | "Bramley" | 10 | 17 | 600 | 180 | 55
  laxton  | "Laxton"  | 10 | 19 | 600 | 170 | 60
  ashmead | "Ashmead" | 15 | 24 | 480 | 230 | 110
  pendu   | "Pendu"   | 19 | 25 | 460 | 260 | 90
}

// The letter that stands for it on the map.
pub fn Variety.initial(self) -> Str { @title.first_bytes(1) }

pub fn Variety.bloom_days(self) -> Int { @closes - @opens + 1 }

pub fn Variety.blooms_on(self, day: Int) -> Bool { @opens <= day <= @closes }

pub fn Variety.accepts(self, donor: Variety) -> Bool {
  // No variety pollinates itself, and Bramley pollinates nothing.
  claim if result { donor != self and donor != :bramley }

  donor != :bramley and donor != self and not are_kin(self, donor)
}

table are_kin(one: Variety, other: Variety) -> Bool {
  :cox    | :laxton => true
  :laxton | :cox    => true
  _       | _       => false
}

expect Variety.bramley.accepts(:cox)
expect not Variety.cox.accepts(each(Variety.cox, Variety.laxton, Variety.bramley))
expect not Variety.laxton.accepts(:cox)

test "each variety has its own letter on the map" {
  expect Set.of(Variety.all.map(variety => "{variety.initial()}")).size == Variety.all.size
}

test "each variety has a partner for most of its bloom" (variety: Variety) {
  expect Variety.all.any(donor => {
    shared_days = min(variety.closes, donor.closes) - max(variety.opens, donor.opens) + 1
    variety.accepts(donor) and 2 * shared_days > variety.bloom_days()
  })
}
