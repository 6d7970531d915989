// Whole games of random work, checked against the spec's words and not against the code's helpers.
import ./books
import ./games { Game, Page }
import ./helpers { june_after_grafting, unwrapped }
import ./layout { Place, all_places }
import ./news
import ./orchards { Orchard }
import ./pollen_model { has_partner }
import ./random_play { play_at_random }
import ./varieties { Variety }
import ./weather

test "the books account for every penny, and every apple that was sold" {
  _ = play_at_random(each(0..20), game => {
    var pence = 15_000
    for page in game.pages + [game.open_page()] {
      pence -= page.spent.grafts + page.spent.hands + page.spent.candles + page.spent.hedges
      expect page.spent.candles == 1000 * page.orchard.trees.count(tree => tree.has_candles)
      expect page.spent.hedges == 12_000 * page.orchard.hedges.count(hedge => hedge is :first_year)
      for place in all_places {
        limb = page.orchard.limb(place)
        expect limb.tally.picked() == (limb.sale?.apples else 0)
        sale = limb.sale else continue
        pence += sale.apples * sale.grams_each * sale.pence_per_kilo / 1000 - sale.apples
      }
    }

    expect game.pence == pence
  })
}

test "a finished year reads the same for the rest of the game" {
  var first_printed = List<Text>()
  _ = play_at_random(each(0..2), game => {
    for year in 1..game.year() {
      printed =
        books.look_up(game, :year(year)) + books.look_up(game, :limbs(all_places[15..24], year))
      if year > first_printed.size { first_printed.push(printed) }
      expect printed == first_printed[year - 1]
    }
  })

  expect first_printed.size == 11
}

// Two low grafts in their first bloom. They come after a glut, so with a frost or a poor overlap
// they give or get the very little pollen that random play seldom meets.
fn each_thin_bloom() -> Game {
  june_after_grafting(each(0..30), ["E3.1", "A4.1"], each(Variety.all))
}

fn story_of(game: Game, place: Place, year: Int) -> Text {
  unwrapped(books.look_up(game, :limbs([place], year)))
}

test "the books blame the lack of a partner just when a limb's live blossom had none" {
  game = each_thin_bloom()
  page = game.open_page()
  for place in all_places {
    tally = page.orchard.limb(place).tally
    expect story_of(game, place, 2).contains("no variety that suits it flowered")
      == (tally.frosted < tally.blossoms and not has_partner(page.orchard, place, fewest_buds: 1))
  }
}

// Whether a reason on a year's page is true of the limb, and could account for what it gave.
fn explains(reason: Str, page: Page, place: Place, is_open: Bool) -> Bool {
  limb = page.orchard.limb(place)
  tally = limb.tally
  if tally.fruit_set() > 0 and tally.picked() == 0 {
    if tally.hanging == 0 { return reason == "stripped" }
    return reason == if is_open { "hanging" } else { "unpicked" }
  }

  days = page.orchard.pollen_days(place.plot, limb.variety, page.sky)
  match reason {
    "new graft" => limb.growth is :scion
    "no pollen" => days == 0 and tally.unpollinated > 0
    "poor pollen" => days > 0 and tally.unpollinated > tally.picked()
    "frosted" => tally.frosted > 0 and tally.frosted >= tally.picked()
    "few buds" => 0 < 5 * tally.blossoms < limb.variety.full_buds
    "gale" => 2 * tally.windfalls > tally.picked()
    else => limb.sale is some(sale) and reason == sale.grade().name
  }
}

fn expect_true_reasons(game: Game, page: Page) {
  rows = books.look_up(game, :year(page.year)).lines()
  for place in all_places {
    cell = rows[2 + place.plot].split_text(" kg ").list()[1 + place.level]
    expect explains(cell.cut_text("  ").0, page, place, page.year == game.year())
  }
}

test "every reason on a finished year's page explains its limb's yield" {
  game = play_at_random(each(0..10), _ => {})
  for page in game.pages { expect_true_reasons(game, page) }
}

test "every reason on the page of a thin bloom explains its limb's yield" {
  game = each_thin_bloom()
  expect_true_reasons(game, game.open_page())
}

fn number_after(words: Str, story: Str) -> Int? {
  rest = try story.cut_text(words).1
  rest.cut(' ').0.replace(",", "").trim_suffix(".").to_int()
}

// An apple's weight, worked out from nothing but its limb's story.
fn grams_by(story: Str) -> Int {
  strength = number_after("sap suits ", story) else panic("the story gives the tree's strength")
  early = number_after("shared among ", story) else panic("the story gives the tree's crop")
  late = number_after("thinning left ", story) else early
  by_september = 140 * strength / (strength + early) + 130 * strength / (strength + late)
  if story.contains(" g in September") { return by_september }

  autumn = number_after("picking left ", story) else late
  by_september + 30 * strength / (strength + autumn)
}

test "the sharing of sap that a story tells of accounts for the weight of its apples" {
  game = play_at_random(each(0..6), _ => {})
  for page in game.pages {
    for place in all_places {
      limb = page.orchard.limb(place)
      if limb.sale is none and limb.tally.hanging == 0 { continue }

      story = story_of(game, place, page.year)
      grams = limb.sale?.grams_each else page.orchard.trees[place.plot].apple_grams
      expect grams_by(story) == grams
      expect story.contains(" of {grams} g")
    }
  }
}

test "a story gives the month of its sale, and what September's picking left for the autumn" {
  var septembers = List<Orchard>()
  game = play_at_random(each(0..6), now => {
    if now.month is :september { septembers.push(now.orchard) }
  })

  for at, page in game.pages {
    for place in all_places {
      story = story_of(game, place, page.year)
      tree = septembers[at].trees[place.plot]
      limb = tree.limbs[place.level]
      expect story.contains(" g in September") == (limb.sale is not none)
      expect story.contains(" g in October") == (limb.sale != page.orchard.limb(place).sale)

      had_more_sap = limb.tally.hanging > 0 and tree.limbs.any(other => other.sale is not none)
      expect number_after("September's picking left ", story)
        == if had_more_sap { some(tree.hanging()) } else { none }
    }
  }
}

// The next month, and what the orchard would have been by then with no candles or hedges.
fn with_and_without_shelter(game: Game) -> (Game, Orchard) {
  var later = game, bare = Orchard { trees: game.orchard.trees }
  later.advance()
  for edit tree in bare.trees { tree.has_candles = false }
  if game.month is :march { return (later, bare.after_bloom(later.sky_so_far())) }

  bare.drop_windfalls(later.sky_so_far())
  (later, bare)
}

fn lost_to_weather(orchard: Orchard, place: Place) -> Int {
  orchard.limb(place).tally.frosted + orchard.limb(place).tally.windfalls
}

test "what the news and stories say was saved is the loss without shelter, less the loss with it" {
  _ = play_at_random(each(0..4), game => {
    if game.month is not :march | :september { return }

    (later, bare) = with_and_without_shelter(game)
    words = if game.month is :march { "candles saved " } else { "hedge saved " }
    var total = 0
    for place in all_places {
      saved = lost_to_weather(bare, place) - lost_to_weather(later.orchard, place)
      expect saved >= 0
      expect (number_after(words, story_of(later, place, game.year())) else 0) == saved
      total += saved
    }

    expect (number_after(" saved ", unwrapped(news.of_month(later))) else 0) == total
  })
}

test "the reasons that a story gives for a limb's buds are true, and account for them all" {
  game = play_at_random(each(0..6), _ => {})
  for at, page in game.pages {
    for place in all_places {
      limb = page.orchard.limb(place)
      if limb.growth is :scion { continue }

      story = story_of(game, place, page.year).replace("%", "")
      full = number_after("a grown limb's ", story) else panic("the story gives a full bloom")
      load = number_after("a load of ", story)
      if load is some(percent) {
        tree = game.pages[at - 1].orchard.trees[place.plot]
        expect percent == 100 * tree.midsummer_crop() / tree.strength
      }

      is_halved = story.contains("age halved")
      expect is_halved == (limb.growth is :young)

      grown = full * max(100 - (load else 0) * 100 / limb.variety.spent_at, 4) / 100
      buds = if is_halved { grown / 2 } else { grown }
      expect buds == limb.tally.blossoms
      if is_halved {
        expect number_after("buds to ", story) == full / 2
        expect (number_after("down to ", story) else (full / 2)) == buds
        expect (load is not none) == (buds < full / 2)
      } else {
        expect number_after("It had ", story) == buds
      }
    }
  }
}

// What a year's weather should be called. Before October, the gale makes no difference.
table weather_name(has_frost: Bool, has_gale: Bool, has_reached_october: Bool) -> Str {
  false | _     | false => "kind so far"
  true  | _     | false => "frost so far"
  false | false | true  => "kind"
  true  | false | true  => "frost"
  false | true  | true  => "gale"
  true  | true  | true  => "frost, gale"
}

test "in every month, the books say just what's known of each year's weather" {
  var game = Game(each(0..6))
  while not game.is_over() {
    game.advance()
    rows = books.summary(game).lines()
    for year in 1..=game.year() {
      if year == game.year() and game.month is :march { continue }

      sky = weather.of_year(game.seed, year)
      name = if sky.frost?.degrees == 9 {
        "BLACK FROST"
      } else {
        weather_name(
          sky.frost is not none,
          sky.has_gale,
          year < game.year() or game.month is :october,
        )
      }

      expect books.look_up(game, :year(year)).lines()[0].contains("Weather: {name}.")
      expect rows[year].contains("  {name}  ")
    }
  }
}
