// The harvest books. This finds what the player asks for, and the modules in books/ write it out.
import ./books/phrases { nothing_written }
import ./books/stories
import ./books/summary
import ./books/yields
import ./commands { Chapter }
import ./games { Game, Page }

pub fn look_up(game: Game, chapter: Chapter) -> Text {
  chapter_text(game, chapter) catch missing { missing.message }
}

fn chapter_text(game: Game, chapter: Chapter) -> Text {
  match chapter {
    :summary => summary.of_lease(game)
    :year(year) => yields.of_year(find_page(game, year))
    :limbs(places, year) => {
      page = find_page(game, year else latest_year(game))
      earlier = game.pages[..page.year - 1]
      places.map(place => stories.of_limb(page, earlier, place)).join("\n\n")
    }
  }
}

// Why a page can't be shown, in words for the player.
data MissingPage { message: Text }

fn find_page(game: Game, year: Int) -> Page {
  latest = latest_year(game)
  if latest == 0 { fail MissingPage { message: nothing_written } }
  if year < 1 or year > latest {
    fail MissingPage {
      message: "There's no page for year {year}. The latest is for year {latest}.",
    }
  }

  if year == game.year() { game.open_page() } else { game.pages[year - 1] }
}

// This is 0 until the first page opens.
fn latest_year(game: Game) -> Int {
  if game.has_open_page() { game.year() } else { game.year() - 1 }
}
