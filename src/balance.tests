// Simple players, who check that the game rewards what it's meant to teach.
import ./games { Game, Month }
import ./layout { all_places }
import ./varieties { Variety }

data Player { grafts: Bool = false, thins_in: List<Month> = [] }

// Early bloomers go up the slope, and late ones in the hollow. A row lists a tree's limbs.
const grafting_plan: [[Variety; 3]; 4] = [
  [:grieve, :cox, :russet],
  [:ashmead, :grieve, :cox],
  [:pendu, :ashmead, :grieve],
  [:pendu, :ashmead, :ashmead],
]

fn Player.play(self, seed: Int) -> Game {
  var game = Game(seed)
  while not game.is_over() {
    // These players try every limb, and let the game refuse what can't be done.
    if @grafts {
      for place in all_places.sorted_by(each => -each.level) {
        game.work(place, :graft(grafting_plan[layout.row_of(place.plot)][place.level])) catch _ {}
      }
    }

    for place in all_places {
      if @thins_in.has(game.month) {
        game.work(place, :thin(game.orchard.trees[place.plot].comfortable_share())) catch _ {}
      }

      game.work(place, :pick) catch _ {}
    }

    game.advance()
  }

  game
}

const thorough = Player { grafts: true, thins_in: [:june, :august] }

fn Player.wins_in_twenty(self) -> Int {
  List.filled_by(20, seed => @play(seed)).count(game => game.restored_in() is not none)
}

test "grafting and thinning together usually restore the orchard" {
  expect thorough.wins_in_twenty() >= 12
}

test "neither grafting nor thinning is likely to do it alone" {
  player = each(Player { grafts: true }, Player { thins_in: [:june, :august] })
  expect player.wins_in_twenty() <= 3
}

test "neglect and late thinning never do" {
  expect each(Player {}, Player { thins_in: [:august] }).wins_in_twenty() == 0
}

test "better care earns more" {
  seed = each(1..4)
  players = [Player {}, Player { thins_in: [:august] }, Player { thins_in: [:june] }, thorough]
  expect players.map(player => player.play(seed).pence).is_sorted()
}

test "the orchard is restored by its first four harvests in a row of 1,300 kg" {
  game = thorough.play(each(0..8))
  marks = game.pages.map(page => if page.good_kilos() >= 1300 { "+" } else { "-" }).join("")
  expect game.restored_in() == marks.find_bytes("++++").map(at => at + 4)
}

// These figures are on record so that hands, candles and hedges can't touch a game that has none.
test "a player who buys only grafts has the same crops and cash as ever" {
  played = [0, 2, 8, 13].map(seed => thorough.play(seed))
  expect played.map(game => (game.pages.sum(page => page.good_kilos()), game.pence))
    == [(13_772, 1_608_863), (13_062, 1_579_397), (14_513, 1_525_285), (13_179, 1_401_698)]
}

test "a player who only picks has the same losses to frost and gale as ever" {
  losses = [0, 2, 8, 13].map(seed => {
    pages = Player {}.play(seed).pages
    frosted = pages.sum(page => page.orchard.total(limb => limb.tally.frosted))
    (frosted, pages.sum(page => page.orchard.total(limb => limb.tally.windfalls)))
  })

  expect losses == [(56_369, 8129), (49_975, 0), (45_753, 23_480), (34_500, 17_993)]
}
