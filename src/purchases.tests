// Hands, candles and hedges, in that order, and then what holds for all three.
import ./games { Game, Month }
import ./helpers { limbs_of, number_after, plot_of, story_of, unwrapped }
import ./layout { Place, all_places }
import ./news
import ./orchards { Orchard }
import ./random_play { play_at_random }
import ./sessions { Session }
import ./typing { earn_until, hear, idle_until, pence_and_hours, say }

const six_trees = "B2 C2 B3 C3 D3 E3"

test "a hand hired in June thins in time for the buds" {
  var session = Session(2)
  expect say(edit session, "next; hire 2") == """
    Hired 1 hand for £150.00, which adds 40 hours to this month.
    Left 1 hand unhired: you can't afford it.
    == June, year 1 of 12: £0.00, 120 hours left ==
    """
  expect say(edit session, "thin {six_trees}").count("-> 100%") == 6
  expect session.game.hours == 0
  expect say(edit session, "next").starts_with("== August, year 1 of 12: £0.00, 80 hours left ==")

  idle_until(edit session, 2, :march)
  expect session.game.orchard.trees[plot_of("E3")].limbs.all(limb => limb.tally.blossoms == 270)
}

test "a hand hired in August is too late for the buds" {
  var session = Session(2)
  _ = say(edit session, "next august; hire; thin {six_trees}")
  expect pence_and_hours(session) == (0, 0)

  idle_until(edit session, 2, :march)
  expect session.game.orchard.trees[plot_of("E3")].limbs.all(limb => limb.tally.blossoms == 24)
}

test "a month has three hands, each dearer than the last, and their unused hours are lost" {
  var session = Session(each(0, 2, 8))
  earn_until(edit session, 10)
  pence = session.game.pence
  _ = say(edit session, "next; {each("hire 3", "hire; hire 2", "hire 2; hire 3")}")
  expect pence_and_hours(session) == (pence - 90_000, 200)
  expect say(edit session, "hire")
    == "Left 1 hand unhired: there are only three to be had in a month."

  _ = say(edit session, "next; hire")
  expect pence_and_hours(session) == (pence - 105_000, 120)
  expect say(edit session, "book 10").contains("£1,050.00 on hands")
}

// The apples on each of a tree's limbs, bottom to top.
fn Session.apples_on(self, tree: Str) -> List<Int> {
  limbs_of(tree).map(place => Int(@game.orchard.limb(place).tally.hanging))
}

test "candles are paid for once a tree, and shelter that tree alone, for one spring" {
  var session = Session(0)
  expect say(edit session, "candles C4.1 C4.2") == """
    Set candles under C4 for £10.00.
    == March, year 1 of 12: £140.00, 30 hours left ==
    """
  expect say(edit session, "candles C4") == "Left C4 alone: there are candles there already."
  expect say(edit session, "next").contains("A frost of -3°C on May 12")
  expect session.apples_on("C4") == [360, 480, 480] and session.apples_on("D4") == [120, 240, 360]

  idle_until(edit session, 2, :march)
  expect not session.game.orchard.trees.any(tree => tree.has_candles)
}

test "an order for candles goes as far as the cash, past any tree that has no buds" {
  var session = Session(0)
  expect say(edit session, "graft B4 cox; candles 4 3") == """
    Set candles under A4, C4, D4, E4, A3 and B3 for £60.00.
    Left B4 alone: there are no buds there to save.
    Left C3, D3 and E3 alone: you can't afford it.
    == March, year 1 of 12: £0.00, 15 hours left ==
    """
  _ = say(edit session, "undo; undo")
  expect session.game == Game(0)
}

test "grafting a tree gives no refund for its candles" {
  var session = Session(0)
  _ = say(edit session, "candles B4; graft B4 cox")
  expect session.game.pence == 5000 and session.game.orchard.trees[plot_of("B4")].has_candles
}

test "candles do nothing against the black frost" {
  var session = Session(2)
  for _ in 0..2 { _ = say(edit session, "next october; pick all; next") }
  expect session.game.pence == 39_800
  expect say(edit session, "candles all")
    .ends_with("== March, year 3 of 12: £198.00, 30 hours left ==")
  expect say(edit session, "next").contains("BLACK FROST")
  expect session.game.orchard.total(limb => limb.tally.blossoms - limb.tally.frosted) == 0
}

test "the news and a limb's story say what the candles saved" {
  var session = Session(0)
  expect hear(edit session, "candles C4; {each("next", "next august")}")
    .contains("killed 6,750 blossoms. The candles saved 750 blossoms.")
  expect hear(edit session, "book C4.1").contains("killed 150. The candles saved 300 blossoms.")
  expect not hear(edit session, "book D4.1").contains("candles")
}

test "June's news says so if candles met a harmless frost, none, or the black one" {
  (year, weather_news) = each((1, "did no harm."), (2, "without a frost."), (3, "in step."))
  var session = Session(2)
  idle_until(edit session, year, :march)
  expect hear(edit session, "candles A1; next")
    .contains("{weather_news} The candles saved nothing.")
  expect hear(edit session, "book A1.3").contains("The candles saved nothing.")
  expect session.game.pence == 14_000
}

test "a hedge shelters its own row, from the year after next" {
  var session = Session(8)
  expect say(edit session, "hedge 1 2") == """
    Hedged row 1 for £120.00, to give shelter from the year after next.
    Left row 2 alone: you can't afford it.
    == March, year 1 of 12: £30.00, 25 hours left ==
    """
  _ = say(edit session, "next october")
  expect session.apples_on("C1") == [240, 192, 144]

  _ = say(edit session, "pick all; next october; pick all; next september")
  expect session.game.year() == 3 and session.apples_on("C1") == [342, 456, 456]
  _ = say(edit session, "next")
  expect session.apples_on("C1") == [257, 320, 297] and session.apples_on("C2") == [137, 171, 183]
}

test "a row is hedged once, and no later than year 10" {
  var session = Session(each(0, 2, 8))
  earn_until(edit session, 10)
  expect say(edit session, "hedge 1").starts_with("Hedged row 1")
  expect say(edit session, "hedge 1") == "Left row 1 alone: there's a hedge there already."

  earn_until(edit session, each(11, 12))
  expect say(edit session, "hedge 2 1") == """
    Left row 2 alone: a hedge couldn't grow before the lease ends.
    Left row 1 alone: there's a hedge there already.
    """
}

test "hedges and grafts share March's hours, and undo gives back a whole order's" {
  var session = Session(2)
  earn_until(edit session, 10)
  _ = say(edit session, "graft A1 B1.1 cox")
  unhedged = session.game
  expect say(edit session, "hedge 4 all").lines()[..2] == [
    "Hedged row 4 and row 1 for £240.00, to give shelter from the year after next.",
    "Left row 2 and row 3 alone: you don't have the hours left this month.",
  ]
  _ = say(edit session, "undo")
  expect session.game == unhedged
}

test "the news and a limb's story say what a hedge saved, once the gale has come" {
  var session = Session(8)
  expect hear(edit session, "hedge 1; next october").contains("The young hedges saved nothing.")
  expect not hear(edit session, "pick all; next october; pick all; next september; book C1.3")
    .contains("hedge")

  // With no hedge, this gale brings down 7,076.
  expect hear(edit session, "next").contains("down 5,832 apples. The hedges saved 1,244 apples.")
  expect hear(edit session, "pick all; next; book C1.3 3")
    .contains("down 159. The hedge saved 160 apples.")
  expect hear(edit session, "book C1.3 1").contains("The young hedge saved nothing.")
  expect not hear(edit session, "book C2.3 3").contains("hedge")
}

test "a hedge saves nothing that was picked before the gale, which is told if October is skipped" {
  var session = Session(8)
  _ = say(edit session, "hedge 4")
  idle_until(edit session, 3, :june)
  told = hear(edit session, "thin 4; next september; pick all; next march")
  expect told.contains("The hedges saved nothing. == March, year 4")
}

// The next month, and what the orchard would have been by then with no candles or hedges.
fn with_and_without_shelter(game: Game) -> (Game, Orchard) {
  var later = game, bare = Orchard { trees: game.orchard.trees }
  later.advance()
  for edit tree in bare.trees { tree.has_candles = false }
  if game.month is :march { return (later, bare.after_bloom(later.sky_so_far())) }

  bare.drop_windfalls(later.sky_so_far())
  (later, bare)
}

fn lost_to_weather(orchard: Orchard, place: Place) -> Int {
  orchard.limb(place).tally.frosted + orchard.limb(place).tally.windfalls
}

test "what the news and stories say was saved is the loss without shelter, less the loss with it" {
  _ = play_at_random(each(0..4), game => {
    if game.month is not :march | :september { return }

    (later, bare) = with_and_without_shelter(game)
    words = if game.month is :march { "candles saved " } else { "hedge saved " }
    var total = 0
    for place in all_places {
      saved = lost_to_weather(bare, place) - lost_to_weather(later.orchard, place)
      expect saved >= 0
      expect (number_after(words, story_of(later, place, game.year())) else 0) == saved
      total += saved
    }

    expect (number_after(" saved ", unwrapped(news.of_month(later))) else 0) == total
  })
}

test "a purchase that makes no sense says why, and changes nothing" {
  (month, line, reason) = each(
    (Month.march, "hire", "wrong month"),
    (Month.june, "hire 0", "from 1 to 3"),
    (Month.june, "hire 4", "from 1 to 3"),
    (Month.june, "candles A1", "wrong month"),
    (Month.june, "hedge 1", "wrong month"),
    (Month.march, "candles", "Say which limbs"),
    (Month.march, "hedge", "Say which rows"),
    (Month.march, "hedge 5", "isn't a row"),
    (Month.march, "hedge B2", "isn't a row"),
  )
  var session = Session(2)
  idle_until(edit session, 1, month)
  before = session
  expect say(edit session, line).contains(reason)
  expect session == before
}

test "nothing can be bought once the lease is over" {
  var session = Session(2)
  idle_until(edit session, 13, :march)
  before = session
  expect say(edit session, each("hire", "candles A1", "hedge 1")).starts_with("The lease is over.")
  expect session == before
}

test "help gives each purchase and its prices, within 80 columns" {
  var session = Session(2)
  help = say(edit session, "help")
  expect help.contains(each("hire [N]", "candles LIMBS", "hedge ROWS"))
  for pence in games.hand_pence { expect help.contains("£{pence / 100}") }
  expect help.contains("£{each(games.candles_pence, games.hedge_pence) / 100} ")
  expect help.lines().all(line => line.char_count() <= 80)
}
