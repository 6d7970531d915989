// Games whose books the tests read.
import ../games { Game, Job }
import ../helpers { advance_to, limbs_of, place_of }
import ../varieties { Variety }

pub fn work_on_b2(edit game: Game, job: Job) {
  for place in limbs_of("B2") { game.work(place, job) }
}

// B2 is thinned, partly too late, in year 1. Year 2 has a gale, and year 3 the black frost.
pub fn three_years() -> Game {
  var game = Game(2)
  game.advance()
  work_on_b2(edit game, :thin(300))
  game.advance()
  work_on_b2(edit game, :thin(210))
  for year in [1, 2] {
    advance_to(edit game, year, :october)
    work_on_b2(edit game, :pick)
  }

  advance_to(edit game, 3, :june)
  game
}

// The June in which grafts that were made in year 1 first flower.
pub fn june_after_grafting(seed: Int, labels: [Str], variety: Variety) -> Game {
  var game = Game(seed)
  for label in labels {
    game.work(place_of(label), :graft(variety)) catch :same_variety {}
  }

  advance_to(edit game, 2, :june)
  game
}

// Two low grafts in their first bloom. They come after a glut, so with a frost or a poor overlap
// they give or get the very little pollen that random play seldom meets.
pub fn each_thin_bloom() -> Game {
  june_after_grafting(each(0..30), ["E3.1", "A4.1"], each(Variety.all))
}
