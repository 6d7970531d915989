// What picking pays, and what becomes of fruit that's left.
import ./helpers { advance_to, b2_top, game_at, limbs_of }
import ./sessions { Session }
import ./typing { say }

test "a limb is paid for once" {
  var game = game_at(1, year: 1, month: :june)
  for place in limbs_of("B2") { game.work(place, :thin(200)) }
  advance_to(edit game, 1, :september)
  profit = game.offer(b2_top).profit()
  game.work(b2_top, :pick)
  expect game.pence == 15_000 + profit
  expect game.work(b2_top, :pick) fails :nothing_to_pick
}

test "a harvest isn't skipped by accident" {
  var session = Session(1)
  expect say(edit session, "next; thin b2; next march").starts_with("== October, year 1")
  expect say(edit session, "next").starts_with("Apples worth")
  expect say(edit session, "next").starts_with("== March, year 2")
}

test "a picking tells what it cleared, and of bare limbs only if it picked nothing" {
  var session = Session(2)
  expect say(edit session, "next; thin B2; next september; pick B2.3 E4.1 A1.1") == """
    Picked 28.3 kg from 1 limb, of which 28.3 kg is fit to eat. It cleared £9.80
    after wages.
    Left 1 limb alone: the apples wouldn't pay for their picking.
    == September, year 1 of 12: £159.80 ==
    """
  expect say(edit session, "pick A1") == "Left 3 limbs alone: there's nothing there to pick."
}

test "fruit that's left to rot counts for nothing, and the books say what it was worth" {
  var session = Session(2)
  expect say(edit session, "next; thin B2; next october").contains(
    "\nThe autumn has been still and golden. The apples on the trees would clear\n£53.88 today.\n"
  )
  expect say(edit session, "next; next").lines()[2]
    == "Year 1 gave 0 kg of eating apples. A good year takes 1,300 kg."
  expect say(edit session, "book B2.3 1")
    .ends_with("\n  You left 210 apples of 150 g. Picking would have cleared £17.74.")
}
