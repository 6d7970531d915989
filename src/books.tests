import ./books/samples { june_after_grafting, three_years, work_on_b2 }
import ./helpers { advance_to, b2_top, game_at, place_of, unwrapped }

test "a year's page gives each limb's main reason" {
  game = three_years()
  expect look_up(game, :year(1)).lines()[2].ends_with("L  0.0 kg no pollen")
  expect look_up(game, :year(1)).lines()[3].ends_with("L  0.0 kg unpicked")
  expect look_up(game, :year(1)).lines()[8].ends_with("L 28.7 kg table")
  expect look_up(game, :year(2)).lines()[8].ends_with("L  7.0 kg few buds")
  expect look_up(game, :year(3)).count("frosted") == 60
}

test "grafting a limb doesn't rewrite its past" {
  var game = three_years()
  before = look_up(game, :limbs([b2_top], 1))
  advance_to(edit game, 4, :march)
  game.work(b2_top, :graft(:cox))
  game.advance()
  expect look_up(game, :limbs([b2_top], 1)) == before
  expect look_up(game, :limbs([b2_top], 4))
    .starts_with("B2.3, Cox (new graft), year 4: 0.0 kg picked")
}

test "the summary has a line for each year" {
  expect summary(three_years()).lines()[1].words().list()
    == ["1", "frost", "26,280", "70%", "£29.94", "86", "|"]
  expect harvest_bar(1299) == "############ |" and harvest_bar(1400) == "#############|#"
}

test "a page that isn't written yet is refused" {
  expect each(
    summary(Game(1)),
    look_up(Game(1), :year(1)),
    look_up(Game(1), :limbs([b2_top], none)),
  ) == nothing_written
  year = each(Int.min_value(), 0, 4)
  expect each(look_up(three_years(), :year(year)), look_up(three_years(), :limbs([b2_top], year)))
    .starts_with("There's no page")
}

test "the accounts add up, even if one limb is grafted twice in a month" {
  var game = Game(2)
  game.work(place_of("A1.1"), :graft(:cox))
  game.work(place_of("A1.1"), :graft(:grieve))
  game.advance()
  work_on_b2(edit game, :thin(210))
  advance_to(edit game, 1, :september)
  game.work(b2_top, :pick)  // 210 apples of 135 g at 42p a kilo is £11.90, less £2.10.
  expect unwrapped(summary(game)).ends_with(
    "You began with £150.00, cleared £9.80 and spent £60.00 on grafts, £0.00 on hands, "
      + "£0.00 on candles and £0.00 on hedges, which leaves £99.80."
  )
}

test "apples that were left to rot aren't put down to the frost" {
  game = game_at(0, year: 2, month: :march)
  expect look_up(game, :limbs([place_of("A3.1")], 1)).contains("You left 210 apples")
  expect look_up(game, :year(1)).contains("A3    B  0.0 kg unpicked")
}

test "a limb that had a little pollen isn't marked as having none" {
  game = june_after_grafting(13, ["E3.1"], :russet)
  expect look_up(game, :limbs([place_of("E3.1")], 2)).contains("It had pollen on 1 of its 8 days")
  expect look_up(game, :year(2)).contains("E3    R  0.0 kg frosted")
}

test "a year's page has its own spending, and the totals count March's at once" {
  var game = Game(2)
  game.work(place_of("A1.1"), :graft(:cox))
  expect unwrapped(summary(game)).contains("spent £30.00 on grafts")

  advance_to(edit game, 2, :march)
  work_on_b2(edit game, :graft(:cox))
  expect unwrapped(summary(game)).contains("spent £120.00 on grafts")

  game.advance()
  expect look_up(game, :year(1)).contains("You spent £30.00 on grafts")
  expect look_up(game, :year(2)).contains("You spent £90.00 on grafts")
}
