// What the tests of several subjects share.
import ./books
import ./games { Game, Month }
import ./layout { Place, Plot }

// The tree with a label such as "E3". This uses none of the game's code for labels, so that it can
// check that code.
pub fn plot_of(label: Str) -> Plot { 5 * Int(label[1] - '1') + Int(label[0] - 'A') }

// The limb with a label such as "E3.1".
pub fn place_of(label: Str) -> Place { Place { plot: plot_of(label), level: Int(label[3] - '1') } }

// A tree's three limbs, bottom to top.
pub fn limbs_of(tree: Str) -> List<Place> { [1, 2, 3].map(limb => place_of("{tree}.{limb}")) }

pub const b2_top = place_of("B2.3")

// Lets the months pass, with no work done in them.
pub fn advance_to(edit game: Game, year: Int, month: Month) {
  while game.year() != year or game.month != month { game.advance() }
}

// A game in which no work has been done.
pub fn game_at(seed: Int, year: Int, month: Month) -> Game {
  var game = Game(seed)
  advance_to(edit game, year, month)
  game
}

// The text on one line, with one space between its words.
pub fn unwrapped(text: Str) -> Text { text.words().list().join(" ") }

pub fn story_of(game: Game, place: Place, year: Int) -> Text {
  unwrapped(books.look_up(game, :limbs([place], year)))
}

// The number that follows the first use of those words in a text.
pub fn number_after(words: Str, text: Str) -> Int? {
  rest = try text.cut_text(words).1
  rest.cut(' ').0.replace(",", "").trim_suffix(".").to_int()
}
