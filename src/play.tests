// Whole games of random work, checked against the spec's words and not against the code's helpers.
import ./books
import ./books/samples { each_thin_bloom }
import ./games { Game, Page }
import ./layout { Place, all_places }
import ./random_play { play_at_random }
import ./weather

test "the books account for every penny, and every apple that was sold" {
  _ = play_at_random(each(0..20), game => {
    var pence = 15_000
    for page in game.pages + [game.open_page()] {
      pence -= page.spent.grafts + page.spent.hands + page.spent.candles + page.spent.hedges
      expect page.spent.candles == 1000 * page.orchard.trees.count(tree => tree.has_candles)
      expect page.spent.hedges == 12_000 * page.orchard.hedges.count(hedge => hedge is :first_year)
      for place in all_places {
        limb = page.orchard.limb(place)
        expect limb.tally.picked() == (limb.sale?.apples else 0)
        sale = limb.sale else continue
        pence += sale.apples * sale.grams_each * sale.pence_per_kilo / 1000 - sale.apples
      }
    }

    expect game.pence == pence
  })
}

test "a finished year reads the same for the rest of the game" {
  var first_printed = List<Text>()
  _ = play_at_random(each(0..2), game => {
    for year in 1..game.year() {
      printed =
        books.look_up(game, :year(year)) + books.look_up(game, :limbs(all_places[15..24], year))
      if year > first_printed.size { first_printed.push(printed) }
      expect printed == first_printed[year - 1]
    }
  })

  expect first_printed.size == 11
}

// Whether a reason on a year's page is true of the limb, and could account for what it gave.
fn explains(reason: Str, page: Page, place: Place, is_open: Bool) -> Bool {
  limb = page.orchard.limb(place)
  tally = limb.tally
  if tally.fruit_set() > 0 and tally.picked() == 0 {
    if tally.hanging == 0 { return reason == "stripped" }
    return reason == if is_open { "hanging" } else { "unpicked" }
  }

  days = page.orchard.pollen_days(place.plot, limb.variety, page.sky)
  match reason {
    "new graft" => limb.growth is :scion
    "no pollen" => days == 0 and tally.unpollinated > 0
    "poor pollen" => days > 0 and tally.unpollinated > tally.picked()
    "frosted" => tally.frosted > 0 and tally.frosted >= tally.picked()
    "few buds" => 0 < 5 * tally.blossoms < limb.variety.full_buds
    "gale" => 2 * tally.windfalls > tally.picked()
    else => limb.sale is some(sale) and reason == sale.grade().name
  }
}

fn expect_true_reasons(game: Game, page: Page) {
  rows = books.look_up(game, :year(page.year)).lines()
  for place in all_places {
    cell = rows[2 + place.plot].split_text(" kg ").list()[1 + place.level]
    expect explains(cell.cut_text("  ").0, page, place, page.year == game.year())
  }
}

test "every reason on a finished year's page explains its limb's yield" {
  game = play_at_random(each(0..10), _ => {})
  for page in game.pages { expect_true_reasons(game, page) }
}

test "every reason on the page of a thin bloom explains its limb's yield" {
  game = each_thin_bloom()
  expect_true_reasons(game, game.open_page())
}

// What a year's weather should be called. Before October, the gale makes no difference.
table weather_name(has_frost: Bool, has_gale: Bool, has_reached_october: Bool) -> Str {
  false | _     | false => "kind so far"
  true  | _     | false => "frost so far"
  false | false | true  => "kind"
  true  | false | true  => "frost"
  false | true  | true  => "gale"
  true  | true  | true  => "frost, gale"
}

test "in every month, the books say just what's known of each year's weather" {
  var game = Game(each(0..6))
  while not game.is_over() {
    game.advance()
    rows = books.summary(game).lines()
    for year in 1..=game.year() {
      if year == game.year() and game.month is :march { continue }

      sky = weather.of_year(game.seed, year)
      name = if sky.frost?.degrees == 9 {
        "BLACK FROST"
      } else {
        weather_name(
          sky.frost is not none,
          sky.has_gale,
          year < game.year() or game.month is :october,
        )
      }

      expect books.look_up(game, :year(year)).lines()[0].contains("Weather: {name}.")
      expect rows[year].contains("  {name}  ")
    }
  }
}
