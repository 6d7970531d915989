// What a graft costs, and what its reply says.
import random
import ./games { Game }
import ./helpers { unwrapped }
import ./orders
import ./pollen_model { has_partner }
import ./sessions { Session }
import ./typing { hear, pence_and_hours, say }
import ./varieties { Variety }

test "the first year's money buys five grafts" {
  var game = Game(1)
  for place in all_places[..5] { game.work(place, :graft(:grieve)) }
  expect (game.pence, game.hours) == (0, 5)
  expect game.work(all_places[0], :graft(:grieve)) fails :same_variety
  expect game.work(all_places[5], :graft(:grieve)) fails :no_money
}

test "March has the hours for six grafts" {
  var game = Game(1)
  while game.month != :march or game.pence < 7 * games.graft_pence {
    for place in all_places {
      game.work(place, :pick) catch _ {}
    }

    game.advance()
  }

  for place in all_places[..6] { game.work(place, :graft(:grieve)) }
  expect game.work(all_places[6], :graft(:grieve)) fails :no_hours
}

test "a graft that takes no limb's last pollen has no warning" {
  var session = Session(2)
  expect say(edit session, "graft D1.3 A2.3 grieve") == """
    Grafted Grieve onto D1.3 and A2.3, to flower next year.
    == March, year 1 of 12: £90.00, 20 hours left ==
    """
}

test "a graft names the tree that it leaves without pollen for good" {
  var session = Session(2)
  expect say(edit session, "graft C1 bramley") == """
    Grafted Bramley onto C1.1, C1.2 and C1.3, to flower next year. That leaves B1
    with no pollen, and the loss lasts.
    == March, year 1 of 12: £60.00, 15 hours left ==
    """
}

test "a graft names the tree that it leaves without pollen for a year" {
  var session = Session(2)
  expect hear(edit session, "graft C1.1 C1.2 grieve").contains("to flower next year. == March")
  expect hear(edit session, "graft C1.3 grieve")
    .contains("next year. That leaves B1 with no pollen for this year only. == March")
}

test "a new graft has no use for this year's pollen, but is named if its loss lasts" {
  var session = Session(2)
  expect hear(edit session, "graft B1.3 cox; graft C1 grieve")
    .contains("next year. That leaves B1.1 and B1.2 with no pollen for this year only. == March")
  expect hear(edit session, "undo; graft C1 laxton")
    .contains("next year. That leaves B1 with no pollen, and the loss lasts. As things stand, no")
}

test "a graft in the last year is made, but isn't promised any blossom" {
  var session = Session(2)
  for _ in 0..10 { _ = say(edit session, "next october; pick all; next") }
  expect hear(edit session, "graft B2 cox").contains("to flower next year")
  expect say(edit session, "undo; next october; pick all; next")
    .starts_with("== March, year 12 of 12: £2,923.15,")

  reply = hear(edit session, "graft B2 cox")
  expect reply.contains("but the lease ends before the grafts can flower.")
  expect not reply.contains("next year") and pence_and_hours(session) == (283_315, 15)
  expect hear(edit session, "graft C2.1 cox")
    .contains("but the lease ends before the graft can flower.")
}

// The limbs that a reply says are left that way, whether it names them or their whole tree.
fn limbs_left(plight: Str, reply: Str) -> List<Place> {
  sentence = reply.split_text(". ").first_where(each => each.contains(plight)) else return []
  unpunctuated = sentence.replace(",", "")
  names = unpunctuated.words().list()
  all_places.filter(place => names.has(place.label()) or names.has(place.label()[..2]))
}

// Grafts those limbs, and returns how many others lost their pollen for good, and for a year.
fn expect_honest_graft(edit game: Game, places: [Place], variety: Variety) -> (Int, Int) {
  before = game.orchard
  reply = unwrapped(orders.carry_out(edit game, :graft(places, variety)))
  after = game.orchard
  others = all_places.filter(place => after.limb(place) == before.limb(place))

  // `pollen` counts every partner, and `look` only those with 10 buds.
  lasting =
    others.filter(place => has_partner(before, place, 0) and not has_partner(after, place, 0))
  passing = others.filter(place => {
    after.limb(place).tally.blossoms > 0
      and has_partner(before, place, 10)
      and not has_partner(after, place, 10)
      and not lasting.has(place)
  })

  expect limbs_left("the loss lasts", reply) == lasting
  expect limbs_left("this year only", reply) == passing

  expect reply.contains("to flower next year") == (after != before and game.year() < 12)
  expect reply.contains("the lease ends") == (after != before and game.year() == 12)
  (lasting.size, passing.size)
}

test "a graft's reply tells of just the limbs that lose their last pollen, and for how long" {
  var lasting = 0, passing = 0
  for seed in 0..8 {
    var game = Game(seed), rng = random.new(seed)
    while not game.is_over() {
      if game.month is :march {
        for _ in 0..3 {
          // A few limbs of one variety are the likeliest to be some other's last partners.
          stock = game.orchard.limb(all_places[rng.below(60)]).variety
          places = all_places.filter(place => game.orchard.limb(place).variety == stock)
          scion = Variety.all[rng.below(Variety.all.size)]
          losses = expect_honest_graft(edit game, places.first_items(rng.between(1, 4)), scion)
          lasting += losses.0
          passing += losses.1
        }
      }

      // This pays for next year's grafts.
      _ = orders.carry_out(edit game, :thin(all_places, none))
      _ = orders.carry_out(edit game, :pick(all_places))
      game.advance()
    }
  }

  expect lasting > 20 and passing > 20
}
