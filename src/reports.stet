// Tells the player what came of an order: first what was done, and then what was left, and why.
import ./games { Game, Purchase, Refusal }
import ./grafts { PollenLosses }
import ./layout { Place, Plot, Row }
import ./orchards { Orchard }
import ./varieties { Variety }
import ./wording { columns, counted, kilos, listed, paragraph, pounds }

// What came of trying each of an order's limbs, hands, trees or rows.
pub data Outcome<T> {
  done: List<T>,
  refused: Map<Refusal, List<T>>,  // The reasons are in the order in which they first arose.
  cost: Int,                       // In pence. A picking's is negative.
}

fn report<T>(
  outcome: Outcome<T>,
  done_words: fn([T]) -> Text,
  left_words: fn([T], Refusal) -> Text,
) -> Text {
  did_some = not outcome.done.is_empty()
  var lines = List<Text>()
  if did_some { lines.push(done_words(outcome.done)) }
  for refusal, left in outcome.refused {
    // A limb that just needed nothing done is news only if no other was worked.
    if did_some and refusal is :nothing_to_thin | :nothing_to_pick { continue }
    lines.push(left_words(left, refusal))
  }

  lines.join("\n")
}

fn limbs_left(places: [Place], refusal: Refusal) -> Text {
  "Left {counted(places.size, "limb")} alone: {refusal.message}."
}

// Trees and rows are named and not counted, so this can take more than a line.
fn sites_left(names: Str, refusal: Refusal) -> Text {
  paragraph("Left {names} alone: {refusal.message}.")
}

pub fn grafting(outcome: Outcome<Place>, variety: Variety, before: Orchard, game: Game) -> Text {
  report(outcome, grafted => graft_words(grafted, variety, before, game), limbs_left)
}

fn graft_words(grafted: [Place], variety: Variety, before: Orchard, game: Game) -> Text {
  noun = if grafted.size == 1 { "graft" } else { "grafts" }
  outlook = if game.year() < games.lease_years {
    "to flower next year"
  } else {
    "but the lease ends before the {noun} can flower"
  }

  var sentences: List<Text> = ["Grafted {variety.title} onto {labels(grafted)}, {outlook}."]
  sentences += pollen_warnings(grafts.pollen_losses(before, game.orchard, grafted))
  paragraph(sentences.join(" "))
}

fn pollen_warnings(losses: PollenLosses) -> List<Text> {
  var warnings = List<Text>()
  if not losses.lasting.is_empty() {
    names = trees_or_limbs(losses.lasting)
    warnings.push("That leaves {names} with no pollen, and the loss lasts.")
  }

  if not losses.this_year.is_empty() {
    names = trees_or_limbs(losses.this_year)
    warnings.push("That leaves {names} with no pollen for this year only.")
  }

  if not losses.lonely_grafts.is_empty() {
    warnings.push("As things stand, no pollen will reach {labels(losses.lonely_grafts)}.")
  }

  warnings
}

fn labels(places: [Place]) -> Text { listed(places.map(place => place.label())) }

// A tree's name alone stands for all three of its limbs.
fn trees_or_limbs(places: [Place]) -> Text {
  var names = List<Text>()
  for place in places {
    is_whole = places.count(other => other.plot == place.plot) == layout.limbs_per_tree
    _ = names.push_unique(if is_whole { layout.plot_name(place.plot) } else { place.label() })
  }

  listed(names)
}

// `unfinished` is the limb on which the hours ran out, if they did.
pub fn thinning(
  outcome: Outcome<Place>,
  unfinished: Place?,
  before: Orchard,
  after: Orchard,
) -> Text {
  report(outcome, _ => thinning_words(unfinished, before, after), limbs_left)
}

fn thinning_words(unfinished: Place?, before: Orchard, after: Orchard) -> Text {
  loads = thinned_trees(before, after)
  place = unfinished else return loads
  left = counted(after.limb(place).tally.hanging, "apple")
  "{loads}\nThe hours ran out on {place.label()}, which still has {left}."
}

fn thinned_trees(before: Orchard, after: Orchard) -> Text {
  var rows: List<List<Text>> = [["Tree", "Thinned", "Load", "Next year's buds"]]
  for plot, now in after.trees {
    was = before.trees[plot]
    if now == was { continue }
    rows.push([
      layout.plot_name(plot),
      (was.hanging() - now.hanging()).with_commas(),
      change(was.load(), now.load()),
      change(was.load_of(was.all_next_buds()), now.load_of(now.all_next_buds())),
    ])
  }

  columns(rows, "lr")
}

fn change(from: Int, to: Int) -> Text {
  if from == to { "still {to}%" } else { "{from}% -> {to}%" }
}

pub fn picking(outcome: Outcome<Place>, orchard: Orchard) -> Text {
  report(outcome, picked => sales_words(orchard, picked), limbs_left)
}

fn sales_words(orchard: Orchard, places: [Place]) -> Text {
  sales = places.filter_map(place => orchard.limb(place).sale)
  paragraph(
    "Picked {kilos(sales.sum(sale => sale.grams()))} from {counted(sales.size, "limb")}, of which "
      + "{kilos(sales.sum(sale => sale.good_grams()))} is fit to eat. It cleared "
      + "{pounds(sales.sum(sale => sale.profit()))} after wages."
  )
}

pub fn hiring(outcome: Outcome<Purchase>) -> Text {
  report(
    outcome,
    hired => paragraph(
      "Hired {counted(hired.size, "hand")} for {pounds(outcome.cost)}, which adds "
        + "{hired.size * games.hand_hours} hours to this month."
    ),
    (left, refusal) => "Left {counted(left.size, "hand")} unhired: {refusal.message}.",
  )
}

pub fn candles(outcome: Outcome<Plot>) -> Text {
  report(
    outcome,
    plots => paragraph("Set candles under {tree_names(plots)} for {pounds(outcome.cost)}."),
    (left, refusal) => sites_left(tree_names(left), refusal),
  )
}

fn tree_names(plots: [Plot]) -> Text { listed(plots.map(layout.plot_name)) }

pub fn hedging(outcome: Outcome<Row>) -> Text {
  report(
    outcome,
    rows => paragraph(
      "Hedged {row_names(rows)} for {pounds(outcome.cost)}, "
        + "to give shelter from the year after next."
    ),
    (left, refusal) => sites_left(row_names(left), refusal),
  )
}

fn row_names(rows: [Row]) -> Text { listed(rows.map(row => "row {row + 1}")) }
