import random
import ../books
import ../helpers { advance_to, b2_top, place_of, unwrapped }
import ../layout { all_places }
import ../random_play { play_at_random }
import ../sessions { Session }
import ../typing { hear, say }
import ./samples { three_years, work_on_b2 }

test "the summary has a line for each year" {
  expect of_lease(three_years()).lines()[1].words().list()
    == ["1", "frost", "26,280", "70%", "£29.94", "86", "|"]
  expect harvest_bar(1299) == "############ |" and harvest_bar(1400) == "#############|#"
}

test "the accounts add up, even if one limb is grafted twice in a month" {
  var game = Game(2)
  game.work(place_of("A1.1"), :graft(:cox))
  game.work(place_of("A1.1"), :graft(:grieve))
  game.advance()
  work_on_b2(edit game, :thin(210))
  advance_to(edit game, 1, :september)
  game.work(b2_top, :pick)  // 210 apples of 135 g at 42p a kilo is £11.90, less £2.10.
  expect unwrapped(of_lease(game)).ends_with(
    "You began with £150.00, cleared £9.80 and spent £60.00 on grafts, £0.00 on hands, "
      + "£0.00 on candles and £0.00 on hedges, which leaves £99.80."
  )
}

test "a year's page has its own spending, and the totals count March's at once" {
  var game = Game(2)
  game.work(place_of("A1.1"), :graft(:cox))
  expect unwrapped(of_lease(game)).contains("spent £30.00 on grafts")

  advance_to(edit game, 2, :march)
  work_on_b2(edit game, :graft(:cox))
  expect unwrapped(of_lease(game)).contains("spent £120.00 on grafts")

  game.advance()
  expect books.look_up(game, :year(1)).contains("You spent £30.00 on grafts")
  expect books.look_up(game, :year(2)).contains("You spent £90.00 on grafts")
}

test "the books account for every penny, and every apple that was sold" {
  _ = play_at_random(each(0..20), game => {
    var pence = 15_000
    for page in game.pages + [game.open_page()] {
      pence -= page.spent.grafts + page.spent.hands + page.spent.candles + page.spent.hedges
      expect page.spent.candles == 1000 * page.orchard.trees.count(tree => tree.has_candles)
      expect page.spent.hedges == 12_000 * page.orchard.hedges.count(hedge => hedge is :first_year)
      for place in all_places {
        limb = page.orchard.limb(place)
        expect limb.tally.picked() == (limb.sale?.apples else 0)
        sale = limb.sale else continue
        pence += sale.apples * sale.grams_each * sale.pence_per_kilo / 1000 - sale.apples
      }
    }

    expect game.pence == pence
  })
}

// The sums of money in a text, in pence.
fn sums_in(text: Str) -> List<Int> {
  text.split_text("£").list()[1..].map(rest => {
    digits = rest.cut(' ').0.replace(",", "").replace(".", "")
    digits.to_int() else panic("a number follows each pound sign")
  })
}

test "the printed books give just what each kind of order took from the cash" {
  seed = each(0..4)
  var session = Session(seed), rng = random.new(seed), paid = List.filled(12, [0; 4])
  while not session.game.is_over() {
    for _ in 0..rng.below(5) {
      kind = rng.below(4)
      row = rng.between(1, 4)
      lines = ["graft {row}.3 grieve", "hire {row}", "candles {row} B", "hedge {row} 1"]
      before = session.game
      _ = session.respond(lines[kind])
      if session.game != before and rng.below(3) == 0 {
        _ = session.respond("undo")
        expect session.game == before
      }

      paid[before.year() - 1][kind] += before.pence - session.game.pence
    }

    if hear(edit session, "book").cut_text("You began").1 is some(accounts) {
      [start, cleared, grafts, hands, candles, hedges, left] =
        sums_in(accounts) else panic("the accounts have seven sums")
      for kind, pence in [grafts, hands, candles, hedges] {
        expect pence == paid.sum(year => year[kind])
      }

      expect start + cleared - grafts - hands - candles - hedges == left == session.game.pence
    } else {
      expect session.game == Game(seed)
    }

    _ = say(edit session, "thin all; pick all; next")
  }

  for at, year in paid {
    expect sums_in(hear(edit session, "book {at + 1}")) == year[..]
  }
}
