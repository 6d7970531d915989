// The harvest books, which explain each limb's yield.
import ./books/stories
import ./commands { Chapter }
import ./games { Game, Page, Spending, good_year_kilos }
import ./layout { Place }
import ./weather
import ./wording { columns, kilos, listed, paragraph, pounds }

const kilos_per_mark = 100
const nothing_written = "The books are empty until the first blossom is over."

pub fn look_up(game: Game, chapter: Chapter) -> Text {
  chapter_text(game, chapter) catch missing { missing.message }
}

fn chapter_text(game: Game, chapter: Chapter) -> Text {
  match chapter {
    :summary => summary(game)
    :year(year) => year_page(find_page(game, year))
    :limbs(places, year) => {
      page = find_page(game, year else latest_year(game))
      earlier = game.pages[..page.year - 1]
      places.map(place => stories.of_limb(page, earlier, place)).join("\n\n")
    }
  }
}

// Why a page can't be shown, in words for the player.
data MissingPage { message: Text }

fn find_page(game: Game, year: Int) -> Page {
  latest = latest_year(game)
  if latest == 0 { fail MissingPage { message: nothing_written } }
  if year < 1 or year > latest {
    fail MissingPage {
      message: "There's no page for year {year}. The latest is for year {latest}.",
    }
  }

  if year == game.year() { game.open_page() } else { game.pages[year - 1] }
}

// This is 0 until the first page opens.
fn latest_year(game: Game) -> Int {
  if game.has_open_page() { game.year() } else { game.year() - 1 }
}

fn written_pages(game: Game) -> List<Page> {
  var pages = game.pages
  if game.has_open_page() { pages.push(game.open_page()) }
  pages
}

pub fn summary(game: Game) -> Text {
  pages = written_pages(game)
  if pages.is_empty() {
    if game.spent == Spending {} { return nothing_written }
    return "{nothing_written}\n{paragraph(accounts(game, pages))}"
  }

  var rows: List<List<Text>> = [["Year", "Weather", "Set", "Prices", "Cleared", "Eating kg"]]
  for page in pages {
    rows.push([
      "{page.year}",
      weather_words(page),
      page.orchard.total(limb => limb.tally.fruit_set()).with_commas(),
      "{page.market.price_level()}%",
      pounds(page.profit()),
      "{page.good_kilos().with_commas().pad_start(5)} {harvest_bar(page.good_kilos())}",
    ])
  }

  key = "The line marks a good year's {good_year_kilos.with_commas()} kg. It takes "
    + "{games.good_years_to_restore} in a row, and your run is {games.good_run(game.pages)}."
  "{columns(rows, "rlrrr")}\n{paragraph(key)}\n{paragraph(accounts(game, pages))}"
}

fn accounts(game: Game, pages: [Page]) -> Text {
  "You began with {pounds(games.starting_pence)}, cleared {pounds(pages.sum(page => page.profit()))} "
    + "and spent {spending_words(total_spent(game))}, which leaves {pounds(game.pence)}."
}

// This counts March's spending too, which comes before its year's page is written.
fn total_spent(game: Game) -> Spending {
  var total = game.spent
  for page in game.pages {
    total.grafts += page.spent.grafts
    total.hands += page.spent.hands
    total.candles += page.spent.candles
    total.hedges += page.spent.hedges
  }

  total
}

fn spending_words(spent: Spending) -> Text {
  listed([
    "{pounds(spent.grafts)} on grafts",
    "{pounds(spent.hands)} on hands",
    "{pounds(spent.candles)} on candles",
    "{pounds(spent.hedges)} on hedges",
  ])
}

fn weather_words(page: Page) -> Text {
  sky = page.sky
  if sky.frost == some(weather.black_frost) { return "BLACK FROST" }
  if page.stage is :before_october {
    return if sky.frost is none { "kind so far" } else { "frost so far" }
  }

  if sky.frost is none {
    return if sky.has_gale { "gale" } else { "kind" }
  }

  if sky.has_gale { "frost, gale" } else { "frost" }
}

fn harvest_bar(good_kilos: Int) -> Text {
  goal = good_year_kilos / kilos_per_mark
  marks = "#".repeat(good_kilos / kilos_per_mark).pad_end(goal)
  "{marks[..goal]}|{marks[goal..]}"
}

// Every limb's yield in one year, each with the main thing that decided it.
fn year_page(page: Page) -> Text {
  var rows: List<List<Text>> = [["Tree", "Bottom", "Middle", "Top"]]
  for plot, tree in page.orchard.trees {
    var row: List<Text> = [layout.plot_name(plot)]
    for level, limb in tree.limbs {
      weight = kilos(limb.picked_grams()).pad_start(8)
      reason = verdict(page, Place { plot, level })
      row.push("{limb.variety.initial()}{weight} {reason}")
    }

    rows.push(row)
  }

  heading =
    "Year {page.year}. Weather: {weather_words(page)}. Prices: {page.market.price_level()}%."
  spending = paragraph("You spent {spending_words(page.spent)}.")
  "{heading}\n{columns(rows)}\n{spending}\nFor a tree's whole story, try: book B2 {page.year}"
}

fn verdict(page: Page, place: Place) -> Text {
  limb = page.orchard.limb(place)
  tally = limb.tally
  if limb.growth is :scion { return "new graft" }

  // A poor spring can't be why a limb that set fruit gave none.
  if tally.hanging > 0 {
    return if page.stage is :finished { "unpicked" } else { "hanging" }
  }

  if tally.fruit_set() > 0 and tally.picked() == 0 { return "stripped" }
  if tally.unpollinated > 0 and page.orchard.pollen_days(place.plot, limb.variety, page.sky) == 0 {
    return "no pollen"
  }

  if 2 * tally.frosted >= tally.blossoms { return "frosted" }
  if 5 * tally.blossoms < limb.variety.full_buds { return "few buds" }
  if tally.unpollinated > tally.fruit_set() { return "poor pollen" }
  if 2 * tally.windfalls > tally.picked() { return "gale" }
  sale = limb.sale else panic("a limb that set nothing was frosted or short of pollen")
  sale.grade().name
}
