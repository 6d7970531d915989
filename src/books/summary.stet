// The lease so far: a line for each year, and the accounts.
import ../games { Game, Page, Spending, good_year_kilos }
import ../wording { columns, paragraph, pounds }
import ./phrases { nothing_written, spending_words, weather_words }

const kilos_per_mark = 100

pub fn of_lease(game: Game) -> Text {
  pages = written_pages(game)
  if pages.is_empty() {
    if game.spent == Spending {} { return nothing_written }
    return "{nothing_written}\n{paragraph(accounts(game, pages))}"
  }

  var rows: List<List<Text>> = [["Year", "Weather", "Set", "Prices", "Cleared", "Eating kg"]]
  for page in pages {
    rows.push([
      "{page.year}",
      weather_words(page),
      page.orchard.total(limb => limb.tally.fruit_set()).with_commas(),
      "{page.market.price_level()}%",
      pounds(page.profit()),
      "{page.good_kilos().with_commas().pad_start(5)} {harvest_bar(page.good_kilos())}",
    ])
  }

  key = "The line marks a good year's {good_year_kilos.with_commas()} kg. It takes "
    + "{games.good_years_to_restore} in a row, and your run is {games.good_run(game.pages)}."
  "{columns(rows, "rlrrr")}\n{paragraph(key)}\n{paragraph(accounts(game, pages))}"
}

fn written_pages(game: Game) -> List<Page> {
  var pages = game.pages
  if game.has_open_page() { pages.push(game.open_page()) }
  pages
}

fn harvest_bar(good_kilos: Int) -> Text {
  goal = good_year_kilos / kilos_per_mark
  marks = "#".repeat(good_kilos / kilos_per_mark).pad_end(goal)
  "{marks[..goal]}|{marks[goal..]}"
}

fn accounts(game: Game, pages: [Page]) -> Text {
  "You began with {pounds(games.starting_pence)}, cleared {pounds(pages.sum(page => page.profit()))} "
    + "and spent {spending_words(total_spent(game))}, which leaves {pounds(game.pence)}."
}

// This counts March's spending too, which comes before its year's page is written.
fn total_spent(game: Game) -> Spending {
  var total = game.spent
  for page in game.pages {
    total.grafts += page.spent.grafts
    total.hands += page.spent.hands
    total.candles += page.spent.candles
    total.hedges += page.spent.hedges
  }

  total
}
