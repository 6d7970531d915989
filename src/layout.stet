// Where the trees stand. Columns A to E run across a slope, from row 1 on the ridge down to row 4
// in the hollow. Each tree has three limbs, from .1 at the bottom to .3 at the top.

pub const columns = 5
pub const rows = 4
pub const tree_count = 20
pub const limbs_per_tree = 3

// A tree's position, counted along each row in turn.
pub type Plot = Int where 0 <= it < tree_count
pub type Row = Int where 0 <= it < rows
pub type Level = Int where 0 <= it < limbs_per_tree

// How far a limb is above the lowest one in the orchard. Frost settles low, and gales blow high.
pub type Height = Int where 0 <= it <= 5

// One limb of one tree.
pub data Place { plot: Plot, level: Level }

pub const all_places: List<Place> = List.filled_by(tree_count * limbs_per_tree, index => {
  Place { plot: index / limbs_per_tree, level: index % limbs_per_tree }
})

pub const all_plots: List<Plot> = List.filled_by(tree_count, plot => plot)
pub const all_rows: [Row; rows] = [0, 1, 2, 3]

pub proof fn every_limb_is_listed() {
  claim all_places.size == 60
  claim every plot: Plot, level: Level { all_places[3 * plot + level] == Place { plot, level } }
}

pub fn row_of(plot: Plot) -> Row { plot / columns }

pub fn column_of(plot: Plot) -> Int { plot % columns }

pub fn column_name(column: Int) -> Str { "ABCDE"[column..column + 1] }

pub fn plot_name(plot: Plot) -> Text { "{column_name(column_of(plot))}{row_of(plot) + 1}" }

pub fn Place.label(self) -> Text { "{plot_name(@plot)}.{@level + 1}" }

pub fn Place.height(self) -> Height { rows - 1 - row_of(@plot) + @level }

// Bees carry pollen within a tree, and to the eight trees around it.
pub fn is_in_reach(one: Plot, other: Plot) -> Bool {
  (row_of(one) - row_of(other)).abs() <= 1 and (column_of(one) - column_of(other)).abs() <= 1
}

expect all_places[0].label() == "A1.1" and all_places[59].label() == "E4.3"
expect Place { plot: 0, level: 2 }.height() == 5 and Place { plot: 19, level: 0 }.height() == 0

test "pollen reaches the neighbors, and doesn't wrap around the edge" {
  reached = all_places.filter(place => place.level == 0 and is_in_reach(5, place.plot))
  expect reached.map(place => plot_name(place.plot)).join(" ") == "A1 B1 A2 B2 A3 B3"
}
