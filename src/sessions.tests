import random
import ./typing { hear, idle_until, say }

test "a black frost is reported even if June is skipped, and the lease ends" {
  var session = Session(1), told = ""
  while not session.game.is_over() { told += say(edit session, "next march") }
  expect told.count("BLACK FROST on May 19!") == 1
  expect say(edit session, each("next", "graft a1 cox", "undo", "map"))
    .starts_with("The lease is over.")
}

// The sums of money in a text, in pence.
fn sums_in(text: Str) -> List<Int> {
  text.split_text("£").list()[1..].map(rest => {
    digits = rest.cut(' ').0.replace(",", "").replace(".", "")
    digits.to_int() else panic("a number follows each pound sign")
  })
}

test "the printed books give just what each kind of order took from the cash" {
  seed = each(0..4)
  var session = Session(seed), rng = random.new(seed), paid = List.filled(12, [0; 4])
  while not session.game.is_over() {
    for _ in 0..rng.below(5) {
      kind = rng.below(4)
      row = rng.between(1, 4)
      lines = ["graft {row}.3 grieve", "hire {row}", "candles {row} B", "hedge {row} 1"]
      before = session.game
      _ = session.respond(lines[kind])
      if session.game != before and rng.below(3) == 0 {
        _ = session.respond("undo")
        expect session.game == before
      }

      paid[before.year() - 1][kind] += before.pence - session.game.pence
    }

    if hear(edit session, "book").cut_text("You began").1 is some(accounts) {
      [start, cleared, grafts, hands, candles, hedges, left] =
        sums_in(accounts) else panic("the accounts have seven sums")
      for kind, pence in [grafts, hands, candles, hedges] {
        expect pence == paid.sum(year => year[kind])
      }

      expect start + cleared - grafts - hands - candles - hedges == left == session.game.pence
    } else {
      expect session.game == Game(seed)
    }

    _ = say(edit session, "thin all; pick all; next")
  }

  for at, year in paid {
    expect sums_in(hear(edit session, "book {at + 1}")) == year[..]
  }
}

test "next june in June means next year's, unless there's fruit to stop for" {
  var session = Session(2)
  expect say(edit session, "next; next june").starts_with("== October, year 1")
  idle_until(edit session, 3, :june)
  expect say(edit session, "next june").contains("== June, year 4")
}

test "a variety in book means the limbs that have it today" {
  var session = Session(2)
  by_variety = say(edit session, "next october; pick all; next; graft B2 cox; book cox 1")
  expect by_variety.starts_with("B2.1, Laxton, year 1")
    and by_variety == say(edit session, "book B2 1")
}

test "the books don't call a year kind until it has had its chance of a gale" {
  var session = Session(2)
  summary = hear(edit session, "next october; pick all; next; next september; book")
  expect summary.contains(" 1 frost 26,280") and summary.contains(" 2 kind so far ")
  expect hear(edit session, "book 2").contains("Weather: kind so far.")
  expect hear(edit session, "next; book").contains(" 2 gale ")
}

test "a year's frost is only its weather so far until October" {
  var session = Session(2)
  expect hear(edit session, "next; book").contains(" 1 frost so far 26,280")
  expect hear(edit session, "next october; book").contains(" 1 frost 26,280")
}

test "a command's other name gets the same reply" {
  (name, other_name) = each(("help", "?"), ("book", "books"))
  var session = Session(2)
  expect say(edit session, other_name) == say(edit session, name)
}
