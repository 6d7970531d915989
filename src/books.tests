import ./helpers { advance_to, b2_top, game_at, june_after_grafting, limbs_of, place_of, unwrapped }
import ./varieties { Variety }

fn Game.work_on_b2(edit self, job: games.Job) {
  for place in limbs_of("B2") { @work(place, job) }
}

// B2 is thinned, partly too late, in year 1. Year 2 has a gale, and year 3 the black frost.
fn three_years() -> Game {
  var game = Game(2)
  game.advance()
  game.work_on_b2(:thin(300))
  game.advance()
  game.work_on_b2(:thin(210))
  for year in [1, 2] {
    advance_to(edit game, year, :october)
    game.work_on_b2(:pick)
  }

  advance_to(edit game, 3, :june)
  game
}

test "a limb's story runs from its buds to its sale" {
  expect look_up(three_years(), :limbs([b2_top], 1)) == """
    B2.3, Laxton, year 1: 28.7 kg picked
      It had 600 of a grown limb's 600 buds, after the tree's year of rest.
      It had pollen on 8 of its 10 days, from Miller (C1, B3). So 480 set, and 120
      didn't.
      You thinned 180 in June.
      The tree's sap suits 630 apples, and was shared among 900 until August's
      thinning left 630.
      You thinned 90 in August, too late for the next year's buds.
      You picked 210 apples of 137 g in October, sold as table fruit at 42p a kilo
      for £12.08, less £2.10 in wages.
    """
}

test "each cause of a poor yield is named" {
  game = three_years()
  expect look_up(game, :limbs([place_of("A1.1")], 1))
    .contains("no variety that suits it flowered in reach")
  expect look_up(game, :limbs([place_of("E4.1")], 1))
    .contains("of 83 g. Picking would have lost £0.42.")
  expect look_up(game, :limbs([b2_top], 2)).contains("a load of 142%.")
  expect look_up(game, :limbs([b2_top], 2)).contains("The gale brought down 48.")
  expect look_up(game, :limbs([b2_top], none)).contains("The frost of May 19 killed 468.")
  expect look_up(game, :limbs([b2_top], none)).ends_with("year by year: 28, 7, 0.")
}

test "a year's page gives each limb's main reason" {
  game = three_years()
  expect look_up(game, :year(1)).lines()[2].ends_with("L  0.0 kg no pollen")
  expect look_up(game, :year(1)).lines()[3].ends_with("L  0.0 kg unpicked")
  expect look_up(game, :year(1)).lines()[8].ends_with("L 28.7 kg table")
  expect look_up(game, :year(2)).lines()[8].ends_with("L  7.0 kg few buds")
  expect look_up(game, :year(3)).count("frosted") == 60
}

test "grafting a limb doesn't rewrite its past" {
  var game = three_years()
  before = look_up(game, :limbs([b2_top], 1))
  advance_to(edit game, 4, :march)
  game.work(b2_top, :graft(:cox))
  game.advance()
  expect look_up(game, :limbs([b2_top], 1)) == before
  expect look_up(game, :limbs([b2_top], 4))
    .starts_with("B2.3, Cox (new graft), year 4: 0.0 kg picked")
}

test "the summary has a line for each year" {
  expect summary(three_years()).lines()[1].words().list()
    == ["1", "frost", "26,280", "70%", "£29.94", "86", "|"]
  expect harvest_bar(1299) == "############ |" and harvest_bar(1400) == "#############|#"
}

test "a page that isn't written yet is refused" {
  expect each(
    summary(Game(1)),
    look_up(Game(1), :year(1)),
    look_up(Game(1), :limbs([b2_top], none)),
  ) == nothing_written
  year = each(Int.min_value(), 0, 4)
  expect each(look_up(three_years(), :year(year)), look_up(three_years(), :limbs([b2_top], year)))
    .starts_with("There's no page")
}

test "the accounts add up, even if one limb is grafted twice in a month" {
  var game = Game(2)
  game.work(place_of("A1.1"), :graft(:cox))
  game.work(place_of("A1.1"), :graft(:grieve))
  game.advance()
  game.work_on_b2(:thin(210))
  advance_to(edit game, 1, :september)
  game.work(b2_top, :pick)  // 210 apples of 135 g at 42p a kilo is £11.90, less £2.10.
  expect unwrapped(summary(game)).ends_with(
    "You began with £150.00, cleared £9.80 and spent £60.00 on grafts, £0.00 on hands, "
      + "£0.00 on candles and £0.00 on hedges, which leaves £99.80."
  )
}

test "a partner that flowered too thinly for the bees is named" {
  // The Ashmead has 9 blossoms. The Cox has 10, of which the frost leaves 8.
  (seed, partner) = each((13, Variety.ashmead), (11, Variety.cox))
  game = june_after_grafting(seed, ["E3.1"], partner)
  expect look_up(game, :limbs([place_of("E2.1")], 2))
    .contains("None set, as {partner.title} (E3) had too little live blossom for the bees")
}

test "apples that were left to rot aren't put down to the frost" {
  game = game_at(0, year: 2, month: :march)
  expect look_up(game, :limbs([place_of("A3.1")], 1)).contains("You left 210 apples")
  expect look_up(game, :year(1)).contains("A3    B  0.0 kg unpicked")
}

test "a limb that had a little pollen isn't marked as having none" {
  game = june_after_grafting(13, ["E3.1"], :russet)
  expect look_up(game, :limbs([place_of("E3.1")], 2)).contains("It had pollen on 1 of its 8 days")
  expect look_up(game, :year(2)).contains("E3    R  0.0 kg frosted")
}

test "a story tells of the sap that August's thinning freed on the tree's other limbs" {
  var game = game_at(2, year: 1, month: :august)
  for label in ["B2.1", "B2.2"] { game.work(place_of(label), :thin(0)) }
  game.advance()
  game.work(b2_top, :pick)
  told = unwrapped(look_up(game, :limbs([b2_top], 1)))
  expect told.contains("480 apples of 115 g")  // They're 81 g if the other limbs are left alone.
  expect told.contains("was shared among 1,440 until August's thinning left 480.")
}

test "a year's page has its own spending, and the totals count March's at once" {
  var game = Game(2)
  game.work(place_of("A1.1"), :graft(:cox))
  expect unwrapped(summary(game)).contains("spent £30.00 on grafts")

  advance_to(edit game, 2, :march)
  game.work_on_b2(:graft(:cox))
  expect unwrapped(summary(game)).contains("spent £120.00 on grafts")

  game.advance()
  expect look_up(game, :year(1)).contains("You spent £30.00 on grafts")
  expect look_up(game, :year(2)).contains("You spent £90.00 on grafts")
}
