// What holds for any order on limbs. Each kind of order has a file of its own too.
import random
import ./games { Month }
import ./helpers { b2_top, game_at }
import ./random_play { random_order }
import ./sessions { Session }
import ./typing { say }

test "each job has its months" {
  (month, job) =
    each((Month.june, Job.graft(:cox)), (Month.september, Job.thin(0)), (Month.august, Job.pick))
  var game = game_at(1, year: 1, month: month)
  expect game.work(b2_top, job) fails :wrong_month
}

test "an order does what it can, and says what it left" {
  var session = Session(1)
  expect say(edit session, "graft a1 b1 cox") == """
    Grafted Cox onto A1.1, A1.2, A1.3, B1.1 and B1.2, to flower next year. As
    things stand, no pollen will reach A1.1, A1.2 and A1.3.
    Left 1 limb alone: you can't afford it.
    == March, year 1 of 12: £0.00, 5 hours left ==
    """
  expect say(edit session, "pick b2") == "Left 3 limbs alone: it's the wrong month for that."
}

test "limbs that needed nothing are mentioned only if no others were worked" {
  var session = Session(1)
  expect say(edit session, "next; thin a1").starts_with("Left 3 limbs alone")
  expect not say(edit session, "thin a1 b1").contains("Left")
}

test "refusals come in the order in which they first arose" {
  var session = Session(2), other = Session(2)
  expect say(edit session, "graft C1.1 A1 B1 miller") == """
    Grafted Miller onto A1.1, A1.2, A1.3, B1.1 and B1.2, to flower next year.
    Left 1 limb alone: that variety grows there already.
    Left 1 limb alone: you can't afford it.
    == March, year 1 of 12: £0.00, 5 hours left ==
    """
  expect say(edit other, "graft A1 B1 C1.1 miller").lines()[1..3] == [
    "Left 1 limb alone: you can't afford it.",
    "Left 1 limb alone: that variety grows there already.",
  ]
}

// The proofs begin at a job, so this checks that typed lines become the right jobs.
test "typed orders and undo do just what their jobs would, for a whole lease" {
  seed = each(0..4)
  var session = Session(seed), model = Game(seed), past = List<Game>(), rng = random.new(seed)
  while not model.is_over() {
    for _ in 0..rng.below(30) {
      if rng.below(6) == 0 {
        _ = session.respond("undo")
        if past.pop() is some(earlier) { model = earlier }
      } else {
        plot = rng.below(20)
        (line, job) = random_order(edit rng, model, plot)
        _ = session.respond(line)
        before = model
        for level in 0..3 {
          model.work(Place { plot, level }, job) catch _ {}
        }

        if model != before { past.push(before) }
      }

      expect session.game == model
    }

    if session.respond("next").starts_with("Apples worth") { _ = session.respond("next") }
    if model.month is :june | :august { past.push(model) } else { past.clear() }
    model.advance()
    expect session.game == model
  }

  _ = say(edit session, "graft all cox; undo; next")
  expect session.game == model
}
