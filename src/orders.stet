// Carries out an order, which is one kind of job or purchase over many limbs, hands, trees or rows.
import ./games { Game, Job, Purchase, Refusal }
import ./layout { Place, Plot, Row }
import ./orchards { Orchard }
import ./reports { Outcome }
import ./rules/ledger
import ./varieties { Count, Variety }

pub type Order =
  | graft(List<Place>, Variety)
  | thin(List<Place>, keep: Count?)
  | pick(List<Place>)
  | hire(hands: Size)
  | candles(List<Plot>)
  | hedge(List<Row>)

// Does as much of the order as can be done, and returns the report.
pub fn carry_out(edit game: Game, order: Order) -> Text {
  claim ledger.is_same_month(old game, game), ledger.keeps_the_books(old game, game)

  match order {
    :graft(places, variety) => graft(edit game, places, variety)
    :thin(places, keep) => thin(edit game, places, keep)
    :pick(places) => pick(edit game, places)
    :hire(count) => hire(edit game, count)
    :candles(plots) => reports.candles(try_each(edit game, plots, plot => :buy(:candles(plot))))
    :hedge(rows) => reports.hedging(try_each(edit game, rows, row => :buy(:hedge(row))))
  }
}

// The part of an order that the game either carries out or refuses.
type Step = work(Place, Job) | buy(Purchase)

// Takes the targets in turn, and skips any whose step is refused.
fn try_each<T: Copy>(edit game: Game, targets: [T], step_for: fn(T) -> Step) -> Outcome<T> {
  // This is a step toward the same claim on `carry_out`.
  claim ledger.is_same_month(old game, game), ledger.keeps_the_books(old game, game)

  pence_before = game.pence
  var done = List<T>(), refused = Map<Refusal, List<T>>()
  for target in targets {
    take_step(edit game, step_for(target)) catch refusal {
      edit left = refused.get_or_insert(refusal, [])
      if left.is_empty() { left.reserve(targets.size) }  // One reason often stops them all.
      left.push(target)
      continue
    }

    done.push(target)
  }

  Outcome { done, refused, cost: pence_before - game.pence }
}

fn take_step(edit game: Game, step: Step) {
  match step {
    :work(place, job) => game.work(place, job)
    :buy(purchase) => game.buy(purchase)
  }
}

fn graft(edit game: Game, places: [Place], variety: Variety) -> Text {
  before = game.orchard
  outcome = try_each(edit game, places, place => :work(place, :graft(variety)))
  reports.grafting(outcome, variety, before, game)
}

fn thin(edit game: Game, places: [Place], keep: Count?) -> Text {
  before = game.orchard
  outcome = try_each(edit game, places, place => :work(place, :thin(aim(before, place, keep))))

  // Only the last limb that was thinned can have been cut short by the hours.
  last = outcome.done.last()
  ran_out =
    last is some(place) and game.orchard.limb(place).tally.hanging > aim(before, place, keep)
  reports.thinning(outcome, if ran_out { last } else { none }, before, game.orchard)
}

// How many apples to leave. With no number, it's the limb's share of a comfortable crop as its tree
// stood before the order.
fn aim(before: Orchard, place: Place, keep: Count?) -> Count {
  keep else before.trees[place.plot].comfortable_share()
}

fn pick(edit game: Game, places: [Place]) -> Text {
  outcome = try_each(edit game, places, place => :work(place, :pick))
  reports.picking(outcome, game.orchard)
}

fn hire(edit game: Game, count: Size) -> Text {
  hands = List.filled(count, Purchase.hand)
  reports.hiring(try_each(edit game, hands, hand => :buy(hand)))
}
