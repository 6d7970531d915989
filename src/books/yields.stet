// A year's page: every limb's yield, each with the main thing that decided it.
import ../games { Page }
import ../layout { Place }
import ../wording { columns, kilos, paragraph }
import ./phrases { spending_words, weather_words }

pub fn of_year(page: Page) -> Text {
  var rows: List<List<Text>> = [["Tree", "Bottom", "Middle", "Top"]]
  for plot, tree in page.orchard.trees {
    var row: List<Text> = [layout.plot_name(plot)]
    for level, limb in tree.limbs {
      weight = kilos(limb.picked_grams()).pad_start(8)
      reason = verdict(page, Place { plot, level })
      row.push("{limb.variety.initial()}{weight} {reason}")
    }

    rows.push(row)
  }

  heading =
    "Year {page.year}. Weather: {weather_words(page)}. Prices: {page.market.price_level()}%."
  spending = paragraph("You spent {spending_words(page.spent)}.")
  "{heading}\n{columns(rows)}\n{spending}\nFor a tree's whole story, try: book B2 {page.year}"
}

fn verdict(page: Page, place: Place) -> Text {
  limb = page.orchard.limb(place)
  tally = limb.tally

  // This comes first, since a new graft has no blossom for a setback to be measured against.
  if limb.growth is :scion { return "new graft" }

  // A poor spring can't be why a limb that set fruit gave none.
  if tally.hanging > 0 {
    return if page.stage is :finished { "unpicked" } else { "hanging" }
  }

  if tally.fruit_set() > 0 and tally.picked() == 0 { return "stripped" }

  // Any other limb either was picked or set nothing, and one that set nothing always has a setback.
  if setback(page, place) is some(reason) { return reason }
  sale = limb.sale else panic("a limb that set nothing was frosted or short of pollen")
  sale.grade().name
}

// The loss that explains a limb's yield, if any does. Most limbs lose a little at every step, so a
// loss counts only if it's a large share of what the limb had by then.
//
// `verdict` needs an answer for every limb that set nothing. Such a limb either lost all its
// blossom to frost, which is "frosted", or had some go unpollinated, which is "poor pollen" if
// nothing else. Any new threshold for those two has to keep that so.
fn setback(page: Page, place: Place) -> Text? {
  limb = page.orchard.limb(place)
  tally = limb.tally

  // With no pollen at all, neither more buds nor a milder night on this limb would have helped.
  if tally.unpollinated > 0 and page.orchard.pollen_days(place.plot, limb.variety, page.sky) == 0 {
    return "no pollen"
  }

  // Frost killed at least half. This comes before the buds, so that a limb which lost them all, as
  // in the black frost, isn't put down to how few it had.
  if 2 * tally.frosted >= tally.blossoms { return "frosted" }

  // The rest go in the order in which they happen. A comfortable crop leaves even a half-grown limb
  // a fifth of a full bloom, so less than that means that its tree was overloaded the June before.
  if 5 * tally.blossoms < limb.variety.full_buds { return "few buds" }

  // More than half of the live blossom didn't set.
  if tally.unpollinated > tally.fruit_set() { return "poor pollen" }

  // More than a third of the autumn's apples fell.
  if 2 * tally.windfalls > tally.picked() { return "gale" }
  none
}
