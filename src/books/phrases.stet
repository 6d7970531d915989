// The words that more than one part of the books uses.
import ../games { Page, Spending }
import ../weather
import ../wording { listed, pounds }

pub const nothing_written = "The books are empty until the first blossom is over."

pub fn spending_words(spent: Spending) -> Text {
  listed([
    "{pounds(spent.grafts)} on grafts",
    "{pounds(spent.hands)} on hands",
    "{pounds(spent.candles)} on candles",
    "{pounds(spent.hedges)} on hedges",
  ])
}

pub fn weather_words(page: Page) -> Text {
  sky = page.sky
  if sky.frost == some(weather.black_frost) { return "BLACK FROST" }
  if page.stage is :before_october {
    return if sky.frost is none { "kind so far" } else { "frost so far" }
  }

  if sky.frost is none {
    return if sky.has_gale { "gale" } else { "kind" }
  }

  if sky.has_gale { "frost, gale" } else { "frost" }
}
