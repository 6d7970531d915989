// One limb's year, from its buds to its sale.
import ../games { Month, Page }
import ../layout { Place }
import ../market { Sale }
import ../orchards { Orchard }
import ../trees { Limb, Tree }
import ../weather { fair_spring }
import ../wording { counted, kilos, listed, paragraph, pounds, saved }

// `earlier` has the pages of all the years before this one.
pub fn of_limb(page: Page, earlier: [Page], place: Place) -> Text {
  limb = page.orchard.limb(place)
  var lines: List<Text> = [budding(limb, last_june_load(earlier, place))]
  lines += flowering(page, place)
  lines += growing(page, place)
  lines += picking(page, place)
  if not earlier.is_empty() {
    over_the_years = earlier.map(past => past.orchard.limb(place)) + [limb]
    history = over_the_years.map(each => "{each.picked_grams() / 1000}")
    lines.push("Kilos picked, year by year: {history.join(", ")}.")
  }

  heading = "{place.label()}, {limb.title()}, year {page.year}: {kilos(limb.picked_grams())} picked"
  "{heading}\n{lines.map(line => paragraph(line, indent: 2)).join("\n")}"
}

fn budding(limb: Limb, last_load: Int?) -> Text {
  (buds, full) = (limb.tally.blossoms, limb.variety.full_buds)
  match limb.growth {
    :scion => "It was grafted that March, and spent the year growing."
    :young => {
      halved = "Its age halved a grown limb's {full} buds to {full / 2}."
      if last_load is some(load) and buds < full / 2 {
        return "{halved} The June before left its tree with a load of {load}%, which brought that "
          + "down to {buds}."
      }

      halved
    }
    :grown => {
      had = "It had {buds} of a grown limb's {full} buds"
      load = last_load else return "{had}, after the tree's year of rest."
      "{had}, as the June before left its tree with a load of {load}%."
    }
  }
}

// The load that the June before left on a limb's tree, or none if the tree rested.
fn last_june_load(earlier: [Page], place: Place) -> Int? {
  // Year 1 has no page before it, and every tree rested in the year before the lease.
  year_before = earlier.last() else return none
  tree = year_before.orchard.trees[place.plot]
  if tree.midsummer_crop() == 0 { return none }
  tree.load_of(tree.midsummer_crop())
}

fn flowering(page: Page, place: Place) -> List<Text> {
  limb = page.orchard.limb(place)
  var lines = List<Text>()
  if limb.tally.frosted > 0 and page.sky.frost is some(frost) {
    lines.push("The frost of May {frost.night} killed {limb.tally.frosted}.")
  }

  if page.orchard.trees[place.plot].has_candles {
    lines.push(saved("candles", limb.saved_by_candles, "blossom"))
  }

  if limb.tally.frosted == limb.tally.blossoms { return lines }

  variety = limb.variety
  days = page.orchard.pollen_days(place.plot, variety, page.sky)
  lines.push(
    if days == 0 {
      "None set, as {why_no_pollen(page.orchard, place)} on May {variety.opens}-{variety.closes}."
    } else {
      donors = donor_words(page.orchard, page.orchard.donors(place.plot, variety, page.sky))
      "It had pollen on {days} of its {variety.bloom_days()} days, from {donors}. "
        + "So {limb.tally.fruit_set()} set, and {limb.tally.unpollinated} didn't."
    }
  )
  lines
}

// A partner is a limb that would have served it in a full bloom with no frost, as `pollen` shows.
fn why_no_pollen(orchard: Orchard, place: Place) -> Text {
  partners = orchard.in_full_bloom().donors(place.plot, orchard.limb(place).variety, fair_spring)
  budded = partners.filter(partner => orchard.limb(partner).tally.blossoms > 0)
  if budded.is_empty() { return "no variety that suits it flowered in reach" }
  "{donor_words(orchard, budded)} had too little live blossom for the bees"
}

fn donor_words(orchard: Orchard, donors: [Place]) -> Text {
  var trees_by_variety = Map<Text, List<Text>>()
  for donor in donors {
    edit names = trees_by_variety.get_or_insert(orchard.limb(donor).variety.title, [])
    _ = names.push_unique(layout.plot_name(donor.plot))
  }

  listed(trees_by_variety.map((title, names) => "{title} ({names.join(", ")})"))
}

fn growing(page: Page, place: Place) -> List<Text> {
  tree = page.orchard.trees[place.plot]
  tally = tree.limbs[place.level].tally
  var lines = List<Text>()
  if tally.thinned_early > 0 { lines.push("You thinned {tally.thinned_early} in June.") }
  if tally.midsummer_crop() > 0 {
    had_autumn_sap = page.stage is not :before_october and tally.autumn_crop() > 0
    lines.push(sap_words(tree, had_autumn_sap))
  }

  if tally.thinned_late > 0 {
    lines.push("You thinned {tally.thinned_late} in August, too late for the next year's buds.")
  }

  if tally.windfalls > 0 { lines.push("The gale brought down {tally.windfalls}.") }
  hedge = page.orchard.hedge_by(place.plot)
  if page.sky.has_gale and hedge is not :unplanted {
    shelter = if hedge is :grown { "hedge" } else { "young hedge" }
    lines.push(saved(shelter, tree.limbs[place.level].saved_by_hedge, "apple"))
  }

  lines
}

// September's picking matters only to a limb whose apples stayed on for the autumn's sap.
fn sap_words(tree: Tree, had_autumn_sap: Bool) -> Text {
  crop = tree.midsummer_crop()
  sharing = "The tree's sap suits {tree.strength} apples, and was shared among {crop.with_commas()}"
  thinned = tree.limbs.sum(limb => limb.tally.thinned_late)
  picked = tree.limbs.sum(limb => limb.tally.picked_early)
  var changes = List<Text>()
  if thinned > 0 {
    changes.push("August's thinning left {(crop - thinned).with_commas()}")
  }

  if picked > 0 and had_autumn_sap {
    changes.push("September's picking left {(crop - thinned - picked).with_commas()}")
  }

  if changes.is_empty() { "{sharing}." } else { "{sharing} until {changes.join(", and ")}." }
}

fn picking(page: Page, place: Place) -> List<Text> {
  limb = page.orchard.limb(place)
  if limb.sale is some(sale) {
    return [sale_words(sale, if limb.tally.picked_early > 0 { :september } else { :october })]
  }

  left = limb.tally.hanging
  if left == 0 { return [] }
  if page.stage is not :finished { return ["It still carries {counted(left, "apple")}."] }

  offer = page.market.offer(limb.variety, left, page.orchard.trees[place.plot].apple_grams)
  outcome = if offer.profit() > 0 { "cleared" } else { "lost" }
  [
    "You left {counted(left, "apple")} of {offer.grams_each} g. Picking would have {outcome} {pounds(offer.profit().abs())}.",
  ]
}

fn sale_words(sale: Sale, month: Month) -> Text {
  "You picked {counted(sale.apples, "apple")} of {sale.grams_each} g in {month.title}, sold as "
    + "{sale.grade().name} fruit at {sale.pence_per_kilo}p a kilo for {pounds(sale.takings())}, "
    + "less {pounds(sale.wages())} in wages."
}
