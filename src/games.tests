import ./helpers { plot_of }
import ./random_play { play_at_random }

// This is for other files' tests, which can't set a game's fields.
pub fn with_hours_left(game: Game, hours: Size) -> Game { Game { ..game, hours } }

test "the lease runs for twelve years" {
  var game = Game(1)
  while not game.is_over() { game.advance() }
  expect game.pages.map(page => page.year) == [1, 2, 3, 4, 5, 6, 7, 8, 9, 10, 11, 12]
  expect game.restored_in() is none
}

test "a good year takes 1,300 kg, and one apple less won't do" {
  var page = Game(1).open_page()
  for edit tree in page.orchard.trees {
    tree.limbs[0].sale = Sale { apples: 500, grams_each: 130, pence_per_kilo: 50 }
  }

  expect page.is_good()

  edit limb = page.orchard.trees[plot_of("A1")].limbs[0]
  limb.sale = Sale { apples: 499, grams_each: 130, pence_per_kilo: 50 }
  expect not page.is_good()
}

test "a year's eating apples are those that were sold at 105 g or more" {
  for page in play_at_random(each(0..6), _ => {}).pages {
    var grams = 0
    for place in all_places {
      sale = page.orchard.limb(place).sale else continue
      if sale.grams_each >= 105 { grams += sale.apples * sale.grams_each }
    }

    expect page.good_kilos() == grams / 1000
  }
}
