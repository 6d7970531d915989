// Helpers that play at random, for the tests that check a rule over whole leases.
import random
import ./games { Game, Job, Purchase }
import ./layout { all_places }
import ./varieties { Count, Variety }

// Plays a whole lease, and calls `inspect` at the end of each month's work. A test that calls this
// runs both with and without hands, candles and hedges.
pub fn play_at_random(seed: Int, inspect: fn(Game)) -> Game {
  is_buying = each(false, true)
  var game = Game(seed), rng = random.new(seed)
  while not game.is_over() {
    if is_buying { buy_at_random(edit game, edit rng) }
    for _ in 0..rng.below(120) {
      variety = Variety.all[rng.below(Variety.all.size)]
      jobs = [Job.graft(variety), Job.thin(100 * rng.below(4)), Job.pick]
      game.work(all_places[rng.below(60)], jobs[rng.below(3)]) catch _ {}
    }

    inspect(game)
    game.advance()
  }

  game
}

fn buy_at_random(edit game: Game, edit rng: random.Rng) {
  for _ in 0..rng.below(12) {
    purchase: Purchase = match rng.below(8) {
      0 => :hand
      1 => :hedge(rng.below(4))
      else => :candles(rng.below(20))
    }

    game.buy(purchase) catch _ {}
  }
}

// A line that orders work on one tree, and the job that it stands for on each limb.
pub fn random_order(edit rng: random.Rng, game: Game, plot: Int) -> (Text, games.Job) {
  tree = "{Char(u8('a' + plot % 5))}{plot / 5 + 1}"
  variety = Variety.all[rng.below(Variety.all.size)]
  keep: Count = rng.below(400)
  match rng.below(4) {
    0 => ("graft {tree} {variety.name}", :graft(variety))
    1 => ("thin {tree} to {keep}", :thin(keep))
    2 => ("thin {tree}", :thin(comfortable(game, plot)))
    else => ("pick {tree}", :pick)
  }
}

// The most that can be left on each limb without the tree carrying more than its strength.
fn comfortable(game: Game, plot: Int) -> Count {
  tree = game.orchard.trees[plot]
  for share in reverse 1..=600 {
    if tree.limbs.sum(limb => min(limb.tally.hanging, share)) <= tree.strength { return share }
  }

  0
}
