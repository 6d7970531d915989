import random
import ./helpers { plot_of }
import ./random_play { random_order }
import ./typing { hear, idle_until, say }

test "an order does what it can, and says what it left" {
  var session = Session(1)
  expect say(edit session, "graft a1 b1 cox") == """
    Grafted Cox onto A1.1, A1.2, A1.3, B1.1 and B1.2, to flower next year. As
    things stand, no pollen will reach A1.1, A1.2 and A1.3.
    Left 1 limb alone: you can't afford it.
    == March, year 1 of 12: £0.00, 5 hours left ==
    """
  expect say(edit session, "pick b2") == "Left 3 limbs alone: it's the wrong month for that."
}

test "thinning shows whether it came in time for the buds" {
  var early = Session(1), late = Session(1)
  expect say(edit early, "next; thin b2").lines()[1].count("->") == 2
  expect say(edit late, "next august; thin b2").lines()[1].contains("-> 100%  still ")
}

test "a harvest isn't skipped by accident" {
  var session = Session(1)
  expect say(edit session, "next; thin b2; next march").starts_with("== October, year 1")
  expect say(edit session, "next").starts_with("Apples worth")
  expect say(edit session, "next").starts_with("== March, year 2")
}

test "a black frost is reported even if June is skipped, and the lease ends" {
  var session = Session(1), told = ""
  while not session.game.is_over() { told += say(edit session, "next march") }
  expect told.count("BLACK FROST on May 19!") == 1
  expect say(edit session, each("next", "graft a1 cox", "undo", "map"))
    .starts_with("The lease is over.")
}

test "the first graft that's suggested gets pollen, and wakes the barren corner" {
  var session = Session(2)
  expect session.opening().contains("graft D1.3 grieve")
  expect not say(edit session, "graft D1.3 grieve").contains("no pollen")
  expect say(edit session, "next").contains("A frost of -3°C on May 3 did no harm.")
  _ = say(edit session, "next october; pick all; next june")
  expect session.game.orchard.trees[plot_of("E1")].hanging() > 0
}

test "limbs that needed nothing are mentioned only if no others were worked" {
  var session = Session(1)
  expect say(edit session, "next; thin a1").starts_with("Left 3 limbs alone")
  expect not say(edit session, "thin a1 b1").contains("Left")
}

test "a limb is thinned to the number that's typed, and that's early only in June" {
  var session = Session(2)
  _ = say(edit session, "next; thin b2.3 to 301; next; thin b2.3 to 150")
  tally = session.game.orchard.trees[plot_of("B2")].limbs[2].tally
  expect (tally.thinned_early, tally.thinned_late, tally.hanging) == (179, 151, 150)
  expect session.game.hours == 76
}

test "an order says so if the hours run out partway through a limb" {
  var session = Session(2)
  expect not say(edit session, "next; thin b2 c2 to 0; thin b3.1 to 0; thin b3.2 to 200")
    .contains("ran out")
  expect say(edit session, "thin b3.3 to 0")
    .contains("The hours ran out on B3.3, which still has 280 apples.")
}

// The proofs begin at a job, so this checks that typed lines become the right jobs.
test "typed orders and undo do just what their jobs would, for a whole lease" {
  seed = each(0..4)
  var session = Session(seed), model = Game(seed), past = List<Game>(), rng = random.new(seed)
  while not model.is_over() {
    for _ in 0..rng.below(30) {
      if rng.below(6) == 0 {
        _ = session.respond("undo")
        if past.pop() is some(earlier) { model = earlier }
      } else {
        plot = rng.below(20)
        (line, job) = random_order(edit rng, model, plot)
        _ = session.respond(line)
        before = model
        for level in 0..3 {
          model.work(Place { plot, level }, job) catch _ {}
        }

        if model != before { past.push(before) }
      }

      expect session.game == model
    }

    if session.respond("next").starts_with("Apples worth") { _ = session.respond("next") }
    if model.month is :june | :august { past.push(model) } else { past.clear() }
    model.advance()
    expect session.game == model
  }

  _ = say(edit session, "graft all cox; undo; next")
  expect session.game == model
}

// The sums of money in a text, in pence.
fn sums_in(text: Str) -> List<Int> {
  text.split_text("£").list()[1..].map(rest => {
    digits = rest.cut(' ').0.replace(",", "").replace(".", "")
    digits.to_int() else panic("a number follows each pound sign")
  })
}

test "the printed books give just what each kind of order took from the cash" {
  seed = each(0..4)
  var session = Session(seed), rng = random.new(seed), paid = List.filled(12, [0; 4])
  while not session.game.is_over() {
    for _ in 0..rng.below(5) {
      kind = rng.below(4)
      row = rng.between(1, 4)
      lines = ["graft {row}.3 grieve", "hire {row}", "candles {row} B", "hedge {row} 1"]
      before = session.game
      _ = session.respond(lines[kind])
      if session.game != before and rng.below(3) == 0 {
        _ = session.respond("undo")
        expect session.game == before
      }

      paid[before.year() - 1][kind] += before.pence - session.game.pence
    }

    if hear(edit session, "book").cut_text("You began").1 is some(accounts) {
      [start, cleared, grafts, hands, candles, hedges, left] =
        sums_in(accounts) else panic("the accounts have seven sums")
      for kind, pence in [grafts, hands, candles, hedges] {
        expect pence == paid.sum(year => year[kind])
      }

      expect start + cleared - grafts - hands - candles - hedges == left == session.game.pence
    } else {
      expect session.game == Game(seed)
    }

    _ = say(edit session, "thin all; pick all; next")
  }

  for at, year in paid {
    expect sums_in(hear(edit session, "book {at + 1}")) == year[..]
  }
}

test "next june in June means next year's, unless there's fruit to stop for" {
  var session = Session(2)
  expect say(edit session, "next; next june").starts_with("== October, year 1")
  idle_until(edit session, 3, :june)
  expect say(edit session, "next june").contains("== June, year 4")
}

test "a variety in book means the limbs that have it today" {
  var session = Session(2)
  by_variety = say(edit session, "next october; pick all; next; graft B2 cox; book cox 1")
  expect by_variety.starts_with("B2.1, Laxton, year 1")
    and by_variety == say(edit session, "book B2 1")
}

test "a half-grown limb's story puts half its buds down to age, and only the rest to the load" {
  (thinning, further_loss) = each(
    ("thin D1 to 1", ""),
    ("thin D1 to 0", ""),
    (
      "thin D1",
      " The June before left its tree with a load of 100%, which brought that down to 147.",
    ),
  )
  var session = Session(2)
  _ = say(edit session, "graft D1.3 grieve; next; {thinning}; next october; pick all; next; next")
  expect hear(edit session, "book D1.3")
    .contains("picked Its age halved a grown limb's 440 buds to 220.{further_loss} It had pollen")
}

test "a story tells of the sap that September's picking freed, if its own apples got any" {
  var session = Session(2)
  _ = say(edit session, "next; thin B2 to 400; next september; pick B2.1 B2.2")
  expect hear(edit session, "book B2.3")
    .ends_with("shared among 1,200. It still carries 400 apples.")

  story = hear(edit session, "next; pick B2; book B2.3")
  expect story.contains("shared among 1,200 until September's picking left 400.")
  expect story.contains("You picked 400 apples of 110 g in October,")
  expect hear(edit session, "book B2.1")
    .contains("among 1,200. You picked 400 apples of 92 g in September,")
}

test "a story leaves out September's picking if that took nothing from its tree" {
  var session = Session(2)
  expect hear(edit session, "next; thin B2 to 400; next september; next; pick B2; book B2.3")
    .contains("among 1,200. You picked 400 apples of 102 g in October,")
}

test "a story tells of August's thinning and September's picking in turn" {
  var session = Session(2)
  story =
    hear(edit session, "next; next; thin B2 to 200; next; pick B2.1; next; pick B2; book B2.3")
  expect story.contains(
    "among 1,440 until August's thinning left 600, and September's picking left 400."
  )
  expect story.contains("You picked 200 apples of 126 g in October,")
}

test "the books don't call a year kind until it has had its chance of a gale" {
  var session = Session(2)
  summary = hear(edit session, "next october; pick all; next; next september; book")
  expect summary.contains(" 1 frost 26,280") and summary.contains(" 2 kind so far ")
  expect hear(edit session, "book 2").contains("Weather: kind so far.")
  expect hear(edit session, "next; book").contains(" 2 gale ")
}

test "a year's frost is only its weather so far until October" {
  var session = Session(2)
  expect hear(edit session, "next; book").contains(" 1 frost so far 26,280")
  expect hear(edit session, "next october; book").contains(" 1 frost 26,280")
}

test "the summer hint urges thinning only while some tree needs it" {
  var session = Session(2)
  expect say(edit session, "next; thin all to 0; next october; pick all; next; next")
    .ends_with("\nTry: thin C1, thin all, hire, or next.")
  expect say(edit session, "thin all; next").ends_with("\n\nNo tree needs thinning. Try: next.")
}
