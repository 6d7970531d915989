// What the tests of several subjects share.
import ./layout { Place, Plot }

// The tree with a label such as "E3". This uses none of the game's code for labels, so that it can
// check that code.
pub fn plot_of(label: Str) -> Plot { 5 * Int(label[1] - '1') + Int(label[0] - 'A') }

// The limb with a label such as "E3.1".
pub fn place_of(label: Str) -> Place { Place { plot: plot_of(label), level: Int(label[3] - '1') } }

// A tree's three limbs, bottom to top.
pub fn limbs_of(tree: Str) -> List<Place> { [1, 2, 3].map(limb => place_of("{tree}.{limb}")) }

pub const b2_top = place_of("B2.3")
