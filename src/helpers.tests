// What the tests of several subjects share.
import ./games { Game, Month }
import ./layout { Place, Plot }
import ./varieties { Variety }

// The tree with a label such as "E3". This uses none of the game's code for labels, so that it can
// check that code.
pub fn plot_of(label: Str) -> Plot { 5 * Int(label[1] - '1') + Int(label[0] - 'A') }

// The limb with a label such as "E3.1".
pub fn place_of(label: Str) -> Place { Place { plot: plot_of(label), level: Int(label[3] - '1') } }

// A tree's three limbs, bottom to top.
pub fn limbs_of(tree: Str) -> List<Place> { [1, 2, 3].map(limb => place_of("{tree}.{limb}")) }

pub const b2_top = place_of("B2.3")

// The text on one line, with one space between its words.
pub fn unwrapped(text: Str) -> Text { text.words().list().join(" ") }

// Lets the months pass, with no work done in them.
pub fn advance_to(edit game: Game, year: Int, month: Month) {
  while game.year() != year or game.month != month { game.advance() }
}

// A game in which no work has been done.
pub fn game_at(seed: Int, year: Int, month: Month) -> Game {
  var game = Game(seed)
  advance_to(edit game, year, month)
  game
}

// The June in which grafts that were made in year 1 first flower.
pub fn june_after_grafting(seed: Int, labels: [Str], variety: Variety) -> Game {
  var game = Game(seed)
  for label in labels {
    game.work(place_of(label), :graft(variety)) catch :same_variety {}
  }

  advance_to(edit game, 2, :june)
  game
}
