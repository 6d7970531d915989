// A year's page: every limb's yield, each with the main thing that decided it.
import ../games { Page }
import ../layout { Place }
import ../wording { columns, kilos, paragraph }
import ./phrases { spending_words, weather_words }

pub fn of_year(page: Page) -> Text {
  var rows: List<List<Text>> = [["Tree", "Bottom", "Middle", "Top"]]
  for plot, tree in page.orchard.trees {
    var row: List<Text> = [layout.plot_name(plot)]
    for level, limb in tree.limbs {
      weight = kilos(limb.picked_grams()).pad_start(8)
      reason = verdict(page, Place { plot, level })
      row.push("{limb.variety.initial()}{weight} {reason}")
    }

    rows.push(row)
  }

  heading =
    "Year {page.year}. Weather: {weather_words(page)}. Prices: {page.market.price_level()}%."
  spending = paragraph("You spent {spending_words(page.spent)}.")
  "{heading}\n{columns(rows)}\n{spending}\nFor a tree's whole story, try: book B2 {page.year}"
}

fn verdict(page: Page, place: Place) -> Text {
  limb = page.orchard.limb(place)
  tally = limb.tally
  if limb.growth is :scion { return "new graft" }

  // A poor spring can't be why a limb that set fruit gave none.
  if tally.hanging > 0 {
    return if page.stage is :finished { "unpicked" } else { "hanging" }
  }

  if tally.fruit_set() > 0 and tally.picked() == 0 { return "stripped" }
  if tally.unpollinated > 0 and page.orchard.pollen_days(place.plot, limb.variety, page.sky) == 0 {
    return "no pollen"
  }

  if 2 * tally.frosted >= tally.blossoms { return "frosted" }
  if 5 * tally.blossoms < limb.variety.full_buds { return "few buds" }
  if tally.unpollinated > tally.fruit_set() { return "poor pollen" }
  if 2 * tally.windfalls > tally.picked() { return "gale" }
  sale = limb.sale else panic("a limb that set nothing was frosted or short of pollen")
  sale.grade().name
}
