// What undo takes back, and where it stops.
import random
import ./games { Game, Month }
import ./helpers { plot_of, unwrapped }
import ./random_play { random_order }
import ./sessions { Session }
import ./typing { earn_until, hear, idle_until, pence_and_hours, say }

test "undo takes back whole orders, but not the spring" {
  var session = Session(1)
  _ = say(edit session, "graft a1 cox; thin all; graft b1.1 cox; undo; undo")
  expect session.game == Game(1)
  expect say(edit session, "graft a1 cox; next; undo") == """
    There's nothing to undo this month, and you can't go back now that you've seen
    May's weather.
    """
}

test "undo takes back a sale with its money, but not once the month is over" {
  var session = Session(2)
  unsold = say(edit session, "next; thin b2; next september; book")
  sold = say(edit session, "pick b2.3; book")
  expect unwrapped(sold).ends_with(
    "cleared £9.80 and spent £0.00 on grafts, £0.00 on hands, "
      + "£0.00 on candles and £0.00 on hedges, which leaves £159.80."
  )
  expect say(edit session, "undo; book") == unsold
  expect say(edit session, "pick b2.3; next; undo; book b2.3")
    .contains("You picked 210 apples of 135 g")
  expect session.game.pence == 15_980
}

test "undo takes back a hand, with the hours and the higher price of the next" {
  var session = Session(2)
  _ = say(edit session, "next; hire; thin B2; undo")
  expect pence_and_hours(session) == (0, 120)
  _ = say(edit session, "undo")
  expect pence_and_hours(session) == (15_000, 80)
  _ = say(edit session, "hire")
  expect pence_and_hours(session) == (0, 120)
}

test "undo takes back a next that was typed too soon, in time for the buds" {
  var session = Session(2)
  expect say(edit session, "next; next; undo")
    == "Undone.\n== June, year 1 of 12: £150.00, 80 hours left =="
  expect say(edit session, "thin B2").contains("11% -> 120%")
  expect session.game.hours == 62
}

fn Session.load_on_b2(self) -> Int { @game.orchard.trees[plot_of("B2")].load() }

test "undo returns to a month as it was left, and goes on through its orders" {
  var session = Session(2)
  expect say(edit session, "next; hire; thin B2; next; map; undo")
    == "Undone.\n== June, year 1 of 12: £0.00, 102 hours left =="
  expect session.load_on_b2() == 100
  _ = say(edit session, "undo")
  expect pence_and_hours(session) == (0, 120) and session.load_on_b2() == 228
  _ = say(edit session, "undo")
  expect pence_and_hours(session) == (15_000, 80)
}

test "one next is one step, however many months it skipped" {
  var session = Session(2)
  expect say(edit session, "next; next september; undo")
    == "Undone.\n== June, year 1 of 12: £150.00, 80 hours left =="
}

test "undo goes back from September's sale to June, a step at a time" {
  var session = Session(2)
  expect say(edit session, "next; next; hire; thin B2; next; pick B2")
    .ends_with("== September, year 1 of 12: £21.99 ==")
  for status in [
    "September, year 1 of 12: £0.00",
    "August, year 1 of 12: £0.00, 102 hours left",
    "August, year 1 of 12: £0.00, 120 hours left",
    "August, year 1 of 12: £150.00, 80 hours left",
    "June, year 1 of 12: £150.00, 80 hours left",
  ] {
    expect say(edit session, "undo") == "Undone.\n== {status} =="
  }
}

test "an August that was undone leaves no trace in the buds or the books" {
  var session = Session(2)
  expect say(edit session, "next; next; thin B2; undo; undo; thin B2; next october; pick all; next")
    .starts_with("== March, year 2 of 12: £203.88,")
  expect session.game.orchard.trees[plot_of("B2")].limbs.all(limb => limb.tally.blossoms == 252)

  story = hear(edit session, "book B2.1")
  expect story.contains("You thinned 270 in June") and story.contains("picked 210 apples of 150 g")
  expect not story.contains("August")
}

test "a month's hands are still hired when undo returns to it" {
  var session = Session(each(0, 2, 8))
  earn_until(edit session, 10)
  pence = session.game.pence
  _ = say(edit session, "next; hire; next; undo")
  expect pence_and_hours(session) == (pence - 15_000, 120)
  expect say(edit session, "hire").starts_with("Hired 1 hand for £300.00")
}

test "a screen, the books and a line that changed nothing aren't steps" {
  var session = Session(2)
  _ = say(edit session, "next; thin B2")
  june = session
  idle = each("map", "look B2", "help", "book", "book B2", "hedge 1", "thin B2", "next may", "nxt")
  _ = say(edit session, "{idle}; next; {idle}; undo")
  expect session == june
}

test "October's warning isn't a step, and is given afresh after an undo" {
  var session = Session(2)
  expect say(edit session, "next; thin B2 C2; next october; pick B2; next")
    .starts_with("Apples worth")
  expect say(edit session, "undo") == "Undone.\n== October, year 1 of 12: £150.00 =="
  expect say(edit session, "next").starts_with("Apples worth")
}

// In its first year, seed 2 has a frost and no gale, and seed 8 a gale. Seed 2's second has no
// frost.
test "undo says why it can't go back, and changes nothing" {
  (lines, reason) = each(
    ("map", "it's the first of the lease."),
    ("graft A1 cox; undo", "it's the first of the lease."),
    ("candles C4; next", "you've seen May's weather."),
    ("next august", "you've seen May's weather."),
    ("next september", "you've seen May's weather."),
    ("next; next; undo", "you've seen May's weather."),
    ("next october; pick all; next; next", "you've seen May's weather."),
    ("next; thin B2; next october", "you've seen the autumn's weather."),
    ("next september; pick B2; next", "you've seen the autumn's weather."),
    ("next october; next", "you've seen the autumn's weather."),
    ("next october; next; next", "last year's page in the books is finished."),
    ("next october; pick all; next", "last year's page in the books is finished."),
  )
  var session = Session(each(2, 8))
  _ = say(edit session, lines)
  before = session
  reply = hear(edit session, "undo")
  expect reply.starts_with("There's nothing to undo") and reply.ends_with(reason)
  expect session == before
}

test "undo as the game's first line has nothing to take back" {
  var session = Session(2)
  expect say(edit session, "undo")
    == "There's nothing to undo this month, and it's the first of the lease."
  expect session == Session(2)
}

// Seed 2's black frost is in year 3, and leaves no fruit to stop for in October.
test "a next that skips the end of the year can't be undone, wherever it arrives" {
  var session = Session(2)
  idle_until(edit session, 3, each(Month.june, Month.august, Month.september))
  arrival = each(Month.march, Month.june)
  _ = say(edit session, "next {arrival.name}")
  expect hear(edit session, "undo").contains("you can't go back")
  expect session.game.year() == 4 and session.game.month == arrival
}

test "undo takes no number" {
  var session = Session(2)
  expect say(edit session, "undo 2") == "Type undo by itself."
}

test "help says which next undo takes back" {
  var session = Session(2)
  told = hear(edit session, "help")
  expect told.contains("undo take back your last order or next")
  expect told.contains("A next that leaves or skips March, September or October is final")
}

// A line for any month, whether or not it makes sense there.
fn random_line(edit rng: random.Rng, game: Game) -> Text {
  row = rng.between(1, 4)
  match rng.below(8) {
    0 => "next"
    1 => "next {Month.all[rng.below(5)].name}"
    2 => ["hire", "candles {row}", "hedge {row}"][rng.below(3)]
    3 => ["map", "book", "nonsense"][rng.below(3)]
    4 => "pick {row}"
    else => random_order(edit rng, game, rng.below(20)).0
  }
}

// How many springs and autumns have shown the player their weather.
fn seasons_seen(game: Game) -> Int {
  2 * game.pages.size + [Month.june, Month.october].count(month => Int(game.month) >= Int(month))
}

test "a lease with undos goes just as one in which the undone lines were never typed" {
  seed = each(0..6)
  var session = Session(seed), rng = random.new(seed), kept = List<Text>(), nexts_undone = 0
  var past = List<Game>()
  while not session.game.is_over() {
    before = session.game
    if rng.below(3) > 0 {
      line = random_line(edit rng, before)
      _ = session.respond(line)
      if session.game != before {
        kept.push(line)
        past.push(before)
      }

      continue
    }

    // Only the weather or a finished page may stand in undo's way, and they always do.
    can_undo = past.last() is some(last)
      and last.pages == before.pages
      and seasons_seen(last) == seasons_seen(before)
    expect session.respond("undo").starts_with("Undone.") == can_undo
    expect some(session.game) == if can_undo { past.pop() } else { some(before) }
    if can_undo { _ = kept.pop() }
    if session.game.month != before.month { nexts_undone += 1 }
  }

  var careful = Session(seed)
  for line in kept {
    if careful.respond(line).starts_with("Apples worth") { _ = careful.respond(line) }
  }

  expect careful.game == session.game
  expect nexts_undone > 0
}
