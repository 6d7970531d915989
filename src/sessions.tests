import random
import ./helpers { limbs_of, plot_of }
import ./random_play { random_order }
import ./typing { earn_until, hear, idle_until, pence_and_hours, say }

test "an order does what it can, and says what it left" {
  var session = Session(1)
  expect say(edit session, "graft a1 b1 cox") == """
    Grafted Cox onto A1.1, A1.2, A1.3, B1.1 and B1.2, to flower next year. As
    things stand, no pollen will reach A1.1, A1.2 and A1.3.
    Left 1 limb alone: you can't afford it.
    == March, year 1 of 12: £0.00, 5 hours left ==
    """
  expect say(edit session, "pick b2") == "Left 3 limbs alone: it's the wrong month for that."
}

test "thinning shows whether it came in time for the buds" {
  var early = Session(1), late = Session(1)
  expect say(edit early, "next; thin b2").lines()[1].count("->") == 2
  expect say(edit late, "next august; thin b2").lines()[1].contains("-> 100%  still ")
}

test "a harvest isn't skipped by accident" {
  var session = Session(1)
  expect say(edit session, "next; thin b2; next march").starts_with("== October, year 1")
  expect say(edit session, "next").starts_with("Apples worth")
  expect say(edit session, "next").starts_with("== March, year 2")
}

test "a black frost is reported even if June is skipped, and the lease ends" {
  var session = Session(1), told = ""
  while not session.game.is_over() { told += say(edit session, "next march") }
  expect told.count("BLACK FROST on May 19!") == 1
  expect say(edit session, each("next", "graft a1 cox", "undo", "map"))
    .starts_with("The lease is over.")
}

test "the first graft that's suggested gets pollen, and wakes the barren corner" {
  var session = Session(2)
  expect session.opening().contains("graft D1.3 grieve")
  expect not say(edit session, "graft D1.3 grieve").contains("no pollen")
  expect say(edit session, "next").contains("A frost of -3°C on May 3 did no harm.")
  _ = say(edit session, "next october; pick all; next june")
  expect session.game.orchard.trees[plot_of("E1")].hanging() > 0
}

test "limbs that needed nothing are mentioned only if no others were worked" {
  var session = Session(1)
  expect say(edit session, "next; thin a1").starts_with("Left 3 limbs alone")
  expect not say(edit session, "thin a1 b1").contains("Left")
}

test "a limb is thinned to the number that's typed, and that's early only in June" {
  var session = Session(2)
  _ = say(edit session, "next; thin b2.3 to 301; next; thin b2.3 to 150")
  tally = session.game.orchard.trees[plot_of("B2")].limbs[2].tally
  expect (tally.thinned_early, tally.thinned_late, tally.hanging) == (179, 151, 150)
  expect session.game.hours == 76
}

test "an order says so if the hours run out partway through a limb" {
  var session = Session(2)
  expect not say(edit session, "next; thin b2 c2 to 0; thin b3.1 to 0; thin b3.2 to 200")
    .contains("ran out")
  expect say(edit session, "thin b3.3 to 0")
    .contains("The hours ran out on B3.3, which still has 280 apples.")
}

// The proofs begin at a job, so this checks that typed lines become the right jobs.
test "typed orders and undo do just what their jobs would, for a whole lease" {
  seed = each(0..4)
  var session = Session(seed), model = Game(seed), past = List<Game>(), rng = random.new(seed)
  while not model.is_over() {
    for _ in 0..rng.below(30) {
      if rng.below(6) == 0 {
        _ = session.respond("undo")
        if past.pop() is some(earlier) { model = earlier }
      } else {
        plot = rng.below(20)
        (line, job) = random_order(edit rng, model, plot)
        _ = session.respond(line)
        before = model
        for level in 0..3 {
          model.work(Place { plot, level }, job) catch _ {}
        }

        if model != before { past.push(before) }
      }

      expect session.game == model
    }

    if session.respond("next").starts_with("Apples worth") { _ = session.respond("next") }
    if model.month is :june | :august { past.push(model) } else { past.clear() }
    model.advance()
    expect session.game == model
  }

  _ = say(edit session, "graft all cox; undo; next")
  expect session.game == model
}

const six_trees = "B2 C2 B3 C3 D3 E3"

test "a hand hired in June thins in time for the buds" {
  var session = Session(2)
  expect say(edit session, "next; hire 2") == """
    Hired 1 hand for £150.00, which adds 40 hours to this month.
    Left 1 hand unhired: you can't afford it.
    == June, year 1 of 12: £0.00, 120 hours left ==
    """
  expect say(edit session, "thin {six_trees}").count("-> 100%") == 6
  expect session.game.hours == 0
  expect say(edit session, "next").starts_with("== August, year 1 of 12: £0.00, 80 hours left ==")

  idle_until(edit session, 2, :march)
  expect session.game.orchard.trees[plot_of("E3")].limbs.all(limb => limb.tally.blossoms == 270)
}

test "a hand hired in August is too late for the buds" {
  var session = Session(2)
  _ = say(edit session, "next august; hire; thin {six_trees}")
  expect pence_and_hours(session) == (0, 0)

  idle_until(edit session, 2, :march)
  expect session.game.orchard.trees[plot_of("E3")].limbs.all(limb => limb.tally.blossoms == 24)
}

test "a month has three hands, each dearer than the last, and their unused hours are lost" {
  var session = Session(each(0, 2, 8))
  earn_until(edit session, 10)
  pence = session.game.pence
  _ = say(edit session, "next; {each("hire 3", "hire; hire 2", "hire 2; hire 3")}")
  expect pence_and_hours(session) == (pence - 90_000, 200)
  expect say(edit session, "hire")
    == "Left 1 hand unhired: there are only three to be had in a month."

  _ = say(edit session, "next; hire")
  expect pence_and_hours(session) == (pence - 105_000, 120)
  expect say(edit session, "book 10").contains("£1,050.00 on hands")
}

// The apples on each of a tree's limbs, bottom to top.
fn Session.apples_on(self, tree: Str) -> List<Int> {
  limbs_of(tree).map(place => Int(@game.orchard.limb(place).tally.hanging))
}

test "candles are paid for once a tree, and shelter that tree alone, for one spring" {
  var session = Session(0)
  expect say(edit session, "candles C4.1 C4.2") == """
    Set candles under C4 for £10.00.
    == March, year 1 of 12: £140.00, 30 hours left ==
    """
  expect say(edit session, "candles C4") == "Left C4 alone: there are candles there already."
  expect say(edit session, "next").contains("A frost of -3°C on May 12")
  expect session.apples_on("C4") == [360, 480, 480] and session.apples_on("D4") == [120, 240, 360]

  idle_until(edit session, 2, :march)
  expect not session.game.orchard.trees.any(tree => tree.has_candles)
}

test "an order for candles goes as far as the cash, past any tree that has no buds" {
  var session = Session(0)
  expect say(edit session, "graft B4 cox; candles 4 3") == """
    Set candles under A4, C4, D4, E4, A3 and B3 for £60.00.
    Left B4 alone: there are no buds there to save.
    Left C3, D3 and E3 alone: you can't afford it.
    == March, year 1 of 12: £0.00, 15 hours left ==
    """
  _ = say(edit session, "undo; undo")
  expect session.game == Game(0)
}

test "grafting a tree gives no refund for its candles" {
  var session = Session(0)
  _ = say(edit session, "candles B4; graft B4 cox")
  expect session.game.pence == 5000 and session.game.orchard.trees[plot_of("B4")].has_candles
}

test "candles do nothing against the black frost" {
  var session = Session(2)
  for _ in 0..2 { _ = say(edit session, "next october; pick all; next") }
  expect session.game.pence == 39_800
  expect say(edit session, "candles all")
    .ends_with("== March, year 3 of 12: £198.00, 30 hours left ==")
  expect say(edit session, "next").contains("BLACK FROST")
  expect session.game.orchard.total(limb => limb.tally.blossoms - limb.tally.frosted) == 0
}

test "a hedge shelters its own row, from the year after next" {
  var session = Session(8)
  expect say(edit session, "hedge 1 2") == """
    Hedged row 1 for £120.00, to give shelter from the year after next.
    Left row 2 alone: you can't afford it.
    == March, year 1 of 12: £30.00, 25 hours left ==
    """
  _ = say(edit session, "next october")
  expect session.apples_on("C1") == [240, 192, 144]

  _ = say(edit session, "pick all; next october; pick all; next september")
  expect session.game.year() == 3 and session.apples_on("C1") == [342, 456, 456]
  _ = say(edit session, "next")
  expect session.apples_on("C1") == [257, 320, 297] and session.apples_on("C2") == [137, 171, 183]
}

test "a row is hedged once, and no later than year 10" {
  var session = Session(each(0, 2, 8))
  earn_until(edit session, 10)
  expect say(edit session, "hedge 1").starts_with("Hedged row 1")
  expect say(edit session, "hedge 1") == "Left row 1 alone: there's a hedge there already."

  earn_until(edit session, each(11, 12))
  expect say(edit session, "hedge 2 1") == """
    Left row 2 alone: a hedge couldn't grow before the lease ends.
    Left row 1 alone: there's a hedge there already.
    """
}

test "hedges and grafts share March's hours, and undo gives back a whole order's" {
  var session = Session(2)
  earn_until(edit session, 10)
  _ = say(edit session, "graft A1 B1.1 cox")
  unhedged = session.game
  expect say(edit session, "hedge 4 all").lines()[..2] == [
    "Hedged row 4 and row 1 for £240.00, to give shelter from the year after next.",
    "Left row 2 and row 3 alone: you don't have the hours left this month.",
  ]
  _ = say(edit session, "undo")
  expect session.game == unhedged
}

test "a purchase that makes no sense says why, and changes nothing" {
  (month, line, reason) = each(
    (Month.march, "hire", "wrong month"),
    (Month.june, "hire 0", "from 1 to 3"),
    (Month.june, "hire 4", "from 1 to 3"),
    (Month.june, "candles A1", "wrong month"),
    (Month.june, "hedge 1", "wrong month"),
    (Month.march, "candles", "Say which limbs"),
    (Month.march, "hedge", "Say which rows"),
    (Month.march, "hedge 5", "isn't a row"),
    (Month.march, "hedge B2", "isn't a row"),
  )
  var session = Session(2)
  idle_until(edit session, 1, month)
  before = session
  expect say(edit session, line).contains(reason)
  expect session == before
}

test "nothing can be bought once the lease is over" {
  var session = Session(2)
  idle_until(edit session, 13, :march)
  before = session
  expect say(edit session, each("hire", "candles A1", "hedge 1")).starts_with("The lease is over.")
  expect session == before
}

test "the news and a limb's story say what the candles saved" {
  var session = Session(0)
  expect hear(edit session, "candles C4; {each("next", "next august")}")
    .contains("killed 6,750 blossoms. The candles saved 750 blossoms.")
  expect hear(edit session, "book C4.1").contains("killed 150. The candles saved 300 blossoms.")
  expect not hear(edit session, "book D4.1").contains("candles")
}

test "June's news says so if candles met a harmless frost, none, or the black one" {
  (year, weather_news) = each((1, "did no harm."), (2, "without a frost."), (3, "in step."))
  var session = Session(2)
  idle_until(edit session, year, :march)
  expect hear(edit session, "candles A1; next")
    .contains("{weather_news} The candles saved nothing.")
  expect hear(edit session, "book A1.3").contains("The candles saved nothing.")
  expect session.game.pence == 14_000
}

test "the news and a limb's story say what a hedge saved, once the gale has come" {
  var session = Session(8)
  expect hear(edit session, "hedge 1; next october").contains("The young hedges saved nothing.")
  expect not hear(edit session, "pick all; next october; pick all; next september; book C1.3")
    .contains("hedge")

  // With no hedge, this gale brings down 7,076.
  expect hear(edit session, "next").contains("down 5,832 apples. The hedges saved 1,244 apples.")
  expect hear(edit session, "pick all; next; book C1.3 3")
    .contains("down 159. The hedge saved 160 apples.")
  expect hear(edit session, "book C1.3 1").contains("The young hedge saved nothing.")
  expect not hear(edit session, "book C2.3 3").contains("hedge")
}

test "a hedge saves nothing that was picked before the gale, which is told if October is skipped" {
  var session = Session(8)
  _ = say(edit session, "hedge 4")
  idle_until(edit session, 3, :june)
  told = hear(edit session, "thin 4; next september; pick all; next march")
  expect told.contains("The hedges saved nothing. == March, year 4")
}

test "help gives each purchase and its prices, within 80 columns" {
  expect help.contains(each("hire [N]", "candles LIMBS", "hedge ROWS"))
  for pence in games.hand_pence { expect help.contains("£{pence / 100}") }
  expect help.contains("£{each(games.candles_pence, games.hedge_pence) / 100} ")
  expect help.lines().all(line => line.char_count() <= 80)
}

// The sums of money in a text, in pence.
fn sums_in(text: Str) -> List<Int> {
  text.split_text("£").list()[1..].map(rest => {
    digits = rest.cut(' ').0.replace(",", "").replace(".", "")
    digits.to_int() else panic("a number follows each pound sign")
  })
}

test "the printed books give just what each kind of order took from the cash" {
  seed = each(0..4)
  var session = Session(seed), rng = random.new(seed), paid = List.filled(12, [0; 4])
  while not session.game.is_over() {
    for _ in 0..rng.below(5) {
      kind = rng.below(4)
      row = rng.between(1, 4)
      lines = ["graft {row}.3 grieve", "hire {row}", "candles {row} B", "hedge {row} 1"]
      before = session.game
      _ = session.respond(lines[kind])
      if session.game != before and rng.below(3) == 0 {
        _ = session.respond("undo")
        expect session.game == before
      }

      paid[before.year() - 1][kind] += before.pence - session.game.pence
    }

    if hear(edit session, "book").cut_text("You began").1 is some(accounts) {
      [start, cleared, grafts, hands, candles, hedges, left] =
        sums_in(accounts) else panic("the accounts have seven sums")
      for kind, pence in [grafts, hands, candles, hedges] {
        expect pence == paid.sum(year => year[kind])
      }

      expect start + cleared - grafts - hands - candles - hedges == left == session.game.pence
    } else {
      expect session.game == Game(seed)
    }

    _ = say(edit session, "thin all; pick all; next")
  }

  for at, year in paid {
    expect sums_in(hear(edit session, "book {at + 1}")) == year[..]
  }
}

test "next june in June means next year's, unless there's fruit to stop for" {
  var session = Session(2)
  expect say(edit session, "next; next june").starts_with("== October, year 1")
  idle_until(edit session, 3, :june)
  expect say(edit session, "next june").contains("== June, year 4")
}

test "a variety in book means the limbs that have it today" {
  var session = Session(2)
  by_variety = say(edit session, "next october; pick all; next; graft B2 cox; book cox 1")
  expect by_variety.starts_with("B2.1, Laxton, year 1")
    and by_variety == say(edit session, "book B2 1")
}

test "a graft names the tree that it leaves without pollen for good" {
  var session = Session(2)
  expect say(edit session, "graft C1 bramley") == """
    Grafted Bramley onto C1.1, C1.2 and C1.3, to flower next year. That leaves B1
    with no pollen, and the loss lasts.
    == March, year 1 of 12: £60.00, 15 hours left ==
    """
}

test "a graft names the tree that it leaves without pollen for a year" {
  var session = Session(2)
  expect hear(edit session, "graft C1.1 C1.2 grieve").contains("to flower next year. == March")
  expect hear(edit session, "graft C1.3 grieve")
    .contains("next year. That leaves B1 with no pollen for this year only. == March")
}

test "a new graft has no use for this year's pollen, but is named if its loss lasts" {
  var session = Session(2)
  expect hear(edit session, "graft B1.3 cox; graft C1 grieve")
    .contains("next year. That leaves B1.1 and B1.2 with no pollen for this year only. == March")
  expect hear(edit session, "undo; graft C1 laxton")
    .contains("next year. That leaves B1 with no pollen, and the loss lasts. As things stand, no")
}

test "a graft that takes no limb's last pollen has no warning" {
  var session = Session(2)
  expect say(edit session, "graft D1.3 A2.3 grieve") == """
    Grafted Grieve onto D1.3 and A2.3, to flower next year.
    == March, year 1 of 12: £90.00, 20 hours left ==
    """
}

test "a graft in the last year is made, but isn't promised any blossom" {
  var session = Session(2)
  for _ in 0..10 { _ = say(edit session, "next october; pick all; next") }
  expect hear(edit session, "graft B2 cox").contains("to flower next year")
  expect say(edit session, "undo; next october; pick all; next")
    .starts_with("== March, year 12 of 12: £2,923.15,")

  reply = hear(edit session, "graft B2 cox")
  expect reply.contains("but the lease ends before the grafts can flower.")
  expect not reply.contains("next year") and pence_and_hours(session) == (283_315, 15)
  expect hear(edit session, "graft C2.1 cox")
    .contains("but the lease ends before the graft can flower.")
}

test "a half-grown limb's story puts half its buds down to age, and only the rest to the load" {
  (thinning, further_loss) = each(
    ("thin D1 to 1", ""),
    ("thin D1 to 0", ""),
    (
      "thin D1",
      " The June before left its tree with a load of 100%, which brought that down to 147.",
    ),
  )
  var session = Session(2)
  _ = say(edit session, "graft D1.3 grieve; next; {thinning}; next october; pick all; next; next")
  expect hear(edit session, "book D1.3")
    .contains("picked Its age halved a grown limb's 440 buds to 220.{further_loss} It had pollen")
}

test "a story tells of the sap that September's picking freed, if its own apples got any" {
  var session = Session(2)
  _ = say(edit session, "next; thin B2 to 400; next september; pick B2.1 B2.2")
  expect hear(edit session, "book B2.3")
    .ends_with("shared among 1,200. It still carries 400 apples.")

  story = hear(edit session, "next; pick B2; book B2.3")
  expect story.contains("shared among 1,200 until September's picking left 400.")
  expect story.contains("You picked 400 apples of 110 g in October,")
  expect hear(edit session, "book B2.1")
    .contains("among 1,200. You picked 400 apples of 92 g in September,")
}

test "a story leaves out September's picking if that took nothing from its tree" {
  var session = Session(2)
  expect hear(edit session, "next; thin B2 to 400; next september; next; pick B2; book B2.3")
    .contains("among 1,200. You picked 400 apples of 102 g in October,")
}

test "a story tells of August's thinning and September's picking in turn" {
  var session = Session(2)
  story =
    hear(edit session, "next; next; thin B2 to 200; next; pick B2.1; next; pick B2; book B2.3")
  expect story.contains(
    "among 1,440 until August's thinning left 600, and September's picking left 400."
  )
  expect story.contains("You picked 200 apples of 126 g in October,")
}

test "the books don't call a year kind until it has had its chance of a gale" {
  var session = Session(2)
  summary = hear(edit session, "next october; pick all; next; next september; book")
  expect summary.contains(" 1 frost 26,280") and summary.contains(" 2 kind so far ")
  expect hear(edit session, "book 2").contains("Weather: kind so far.")
  expect hear(edit session, "next; book").contains(" 2 gale ")
}

test "a year's frost is only its weather so far until October" {
  var session = Session(2)
  expect hear(edit session, "next; book").contains(" 1 frost so far 26,280")
  expect hear(edit session, "next october; book").contains(" 1 frost 26,280")
}

test "the summer hint urges thinning only while some tree needs it" {
  var session = Session(2)
  expect say(edit session, "next; thin all to 0; next october; pick all; next; next")
    .ends_with("\nTry: thin C1, thin all, hire, or next.")
  expect say(edit session, "thin all; next").ends_with("\n\nNo tree needs thinning. Try: next.")
}
