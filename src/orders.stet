// Carries out an order on many limbs, and reports what came of it.
import ./commands { Order }
import ./games { Game, Job, Refusal }
import ./grafts { PollenLosses, pollen_losses }
import ./layout { Place }
import ./orchards { Orchard }
import ./rules/ledger
import ./trees
import ./varieties { Variety }
import ./wording { columns, counted, kilos, listed, paragraph, pounds }

// Takes the limbs in turn. One that's refused is skipped, and the report says why, unless that limb
// just needed nothing done.
pub fn carry_out(edit game: Game, places: [Place], order: Order) -> Text {
  claim ledger.is_same_month(old game, game), ledger.keeps_the_books(old game, game)

  before = game.orchard
  var done = List<Place>(), refusals = Map<Refusal, Int>()
  for place in places {
    game.work(place, job_for(order, before.trees[place.plot])) catch refusal {
      refusals.increment(refusal)
      continue
    }

    done.push(place)
  }

  var report = List<Text>()
  if not done.is_empty() {
    report.push(match order {
      :graft(variety) => grafting_report(before, game, done, variety)
      :thin(_) => thinning_report(before, game.orchard)
      :pick => picking_report(game.orchard, done)
    })
  }

  if done.last() is some(place) and job_for(order, before.trees[place.plot]) is :thin(keep) {
    left = game.orchard.limb(place).tally.hanging
    if left > keep {
      report.push("The hours ran out on {place.label()}, which still has {counted(left, "apple")}.")
    }
  }

  for refusal, count in refusals {
    if refusal is :nothing_to_thin | :nothing_to_pick and not done.is_empty() { continue }
    report.push("Left {counted(count, "limb")} alone: {refusal.message}.")
  }

  report.join("\n")
}

fn job_for(order: Order, tree: trees.Tree) -> Job {
  match order {
    :graft(variety) => :graft(variety)
    :thin(keep) => :thin(keep else tree.comfortable_share())
    :pick => :pick
  }
}

fn grafting_report(before: Orchard, game: Game, grafted: [Place], variety: Variety) -> Text {
  noun = if grafted.size == 1 { "graft" } else { "grafts" }
  outlook = if game.year() < games.lease_years {
    "to flower next year"
  } else {
    "but the lease ends before the {noun} can flower"
  }

  var report: List<Text> = ["Grafted {variety.title} onto {labels(grafted)}, {outlook}."]
  report += pollen_warnings(pollen_losses(before, game.orchard, grafted))
  paragraph(report.join(" "))
}

fn pollen_warnings(losses: PollenLosses) -> List<Text> {
  var warnings = List<Text>()
  if not losses.lasting.is_empty() {
    names = trees_or_limbs(losses.lasting)
    warnings.push("That leaves {names} with no pollen, and the loss lasts.")
  }

  if not losses.this_year.is_empty() {
    names = trees_or_limbs(losses.this_year)
    warnings.push("That leaves {names} with no pollen for this year only.")
  }

  if not losses.lonely_grafts.is_empty() {
    warnings.push("As things stand, no pollen will reach {labels(losses.lonely_grafts)}.")
  }

  warnings
}

fn labels(places: [Place]) -> Text { listed(places.map(place => place.label())) }

// A tree's name alone stands for all three of its limbs.
fn trees_or_limbs(places: [Place]) -> Text {
  var names = List<Text>()
  for place in places {
    is_whole = places.count(other => other.plot == place.plot) == layout.limbs_per_tree
    _ = names.push_unique(if is_whole { layout.plot_name(place.plot) } else { place.label() })
  }

  listed(names)
}

fn thinning_report(before: Orchard, after: Orchard) -> Text {
  var rows: List<List<Text>> = [["Tree", "Thinned", "Load", "Next year's buds"]]
  for plot, now in after.trees {
    was = before.trees[plot]
    if now == was { continue }
    rows.push([
      layout.plot_name(plot),
      (was.hanging() - now.hanging()).with_commas(),
      change(was.load_of(was.hanging()), now.load_of(now.hanging())),
      change(was.load_of(was.all_next_buds()), now.load_of(now.all_next_buds())),
    ])
  }

  columns(rows, "lr")
}

fn change(from: Int, to: Int) -> Text {
  if from == to { "still {to}%" } else { "{from}% -> {to}%" }
}

fn picking_report(orchard: Orchard, places: [Place]) -> Text {
  sales = places.filter_map(place => orchard.limb(place).sale)
  paragraph(
    "Picked {kilos(sales.sum(sale => sale.grams()))} from {counted(sales.size, "limb")}, of which "
      + "{kilos(sales.sum(sale => sale.good_grams()))} is fit to eat. It cleared "
      + "{pounds(sales.sum(sale => sale.profit()))} after wages."
  )
}
