import ../books
import ../games { Game }
import ../helpers { game_at, place_of }
import ../layout { all_places }
import ../random_play { play_at_random }
import ./samples { each_thin_bloom, june_after_grafting, three_years }

test "a year's page gives each limb's main reason" {
  game = three_years()
  expect books.look_up(game, :year(1)).lines()[2].ends_with("L  0.0 kg no pollen")
  expect books.look_up(game, :year(1)).lines()[3].ends_with("L  0.0 kg unpicked")
  expect books.look_up(game, :year(1)).lines()[8].ends_with("L 28.7 kg table")
  expect books.look_up(game, :year(2)).lines()[8].ends_with("L  7.0 kg few buds")
  expect books.look_up(game, :year(3)).count("frosted") == 60
}

test "apples that were left to rot aren't put down to the frost" {
  game = game_at(0, year: 2, month: :march)
  expect books.look_up(game, :limbs([place_of("A3.1")], 1)).contains("You left 210 apples")
  expect books.look_up(game, :year(1)).contains("A3    B  0.0 kg unpicked")
}

test "a limb that had a little pollen isn't marked as having none" {
  game = june_after_grafting(13, ["E3.1"], :russet)
  expect books.look_up(game, :limbs([place_of("E3.1")], 2))
    .contains("It had pollen on 1 of its 8 days")
  expect books.look_up(game, :year(2)).contains("E3    R  0.0 kg frosted")
}

// Whether a reason on a year's page is true of the limb, and could account for what it gave.
fn explains(reason: Str, page: Page, place: Place, is_open: Bool) -> Bool {
  limb = page.orchard.limb(place)
  tally = limb.tally
  if tally.fruit_set() > 0 and tally.picked() == 0 {
    if tally.hanging == 0 { return reason == "stripped" }
    return reason == if is_open { "hanging" } else { "unpicked" }
  }

  days = page.orchard.pollen_days(place.plot, limb.variety, page.sky)
  match reason {
    "new graft" => limb.growth is :scion
    "no pollen" => days == 0 and tally.unpollinated > 0
    "poor pollen" => days > 0 and tally.unpollinated > tally.picked()
    "frosted" => tally.frosted > 0 and tally.frosted >= tally.picked()
    "few buds" => 0 < 5 * tally.blossoms < limb.variety.full_buds
    "gale" => 2 * tally.windfalls > tally.picked()
    else => limb.sale is some(sale) and reason == sale.grade().name
  }
}

fn expect_true_reasons(game: Game, page: Page) {
  rows = books.look_up(game, :year(page.year)).lines()
  for place in all_places {
    cell = rows[2 + place.plot].split_text(" kg ").list()[1 + place.level]
    expect explains(cell.cut_text("  ").0, page, place, page.year == game.year())
  }
}

test "every reason on a finished year's page explains its limb's yield" {
  game = play_at_random(each(0..10), _ => {})
  for page in game.pages { expect_true_reasons(game, page) }
}

test "every reason on the page of a thin bloom explains its limb's yield" {
  game = each_thin_bloom()
  expect_true_reasons(game, game.open_page())
}
