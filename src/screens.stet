// The screens that show the orchard as it is now.
import ./games { Game }
import ./layout { Place, Plot, Row }
import ./market
import ./orchards { Hedge, Orchard }
import ./trees { Tree }
import ./varieties { Variety }
import ./weather { fair_spring }
import ./wording { columns, counted, paragraph, pounds }

pub fn status(game: Game) -> Text {
  hours = if game.month.hours > 0 { ", {counted(game.hours, "hour")} left" } else { "" }
  "== {game.month.title}, year {game.year()} of {games.lease_years}: {pounds(game.pence)}{hours} =="
}

pub fn map(game: Game) -> Text {
  key = match game.month {
    :march => "the load if every bud sets. A tree is comfortable at 100%, and # is too much"
    :june | :august => "the load. A tree is comfortable at 100%, and # is too much"
    :september | :october => "an apple's weight. + is table fruit, and ++ is fancy"
  }

  trees = grid(
    row => hedge_mark(game.orchard.hedges[row]),
    plot => tree_cell(game.orchard.trees[plot], game.month),
  )
  var legend = "Each tree shows its limbs' varieties, bottom to top, and {key}."
  if game.orchard.has_candles() { legend += " * marks this spring's candles." }
  if game.orchard.has_hedges() { legend += " A row's h is a young hedge, and H a grown one." }
  "{trees}\n{paragraph(legend)}"
}

table hedge_mark(hedge: Hedge) -> Str {
  :unplanted                  => ""
  :first_year or :second_year => " h"
  :grown                      => " H"
}

fn grid(row_mark: fn(Row) -> Text, cell: fn(Plot) -> Text) -> Text {
  var heading: List<Text> = [""]
  for column in 0..layout.columns { heading.push(layout.column_name(column)) }

  var rows: List<List<Text>> = [heading]
  for row in 0..layout.rows {
    var cells: List<Text> = ["{row + 1}{row_mark(row)}"]
    for column in 0..layout.columns { cells.push(cell(row * layout.columns + column).pad_end(13)) }
    rows.push(cells)
  }

  columns(rows).lines().map(line => line.trim_end()).join("\n")
}

fn initials(tree: Tree) -> Text { tree.limbs.map(limb => "{limb.variety.initial()}").join("") }

fn tree_cell(tree: Tree, month: games.Month) -> Text {
  detail = match month {
    :march => load_gauge(tree.load_of(tree.blossoms()))
    _ if tree.hanging() == 0 => "   -"
    :june | :august => load_gauge(tree.load())
    :september | :october => {
      "{tree.apple_grams}g ".pad_start(5) + "+".repeat(Int(market.grade_of(tree.apple_grams)))
    }
  }

  "{initials(tree)}{if tree.has_candles { "*" } else { " " }}{detail}"
}

fn load_gauge(load: Int) -> Text { "{load}% ".pad_start(5) + load_bar(load) }

table load_bar(load: Int) -> Str {
  0..=39    => ""
  40..=79   => "="
  80..=119  => "=="
  120..=179 => "==#"
  else      => "==##"
}

pub fn look(game: Game, places: [Place]) -> Text {
  headings: List<Text> = match game.month {
    :march => ["Limb", "Variety", "Buds", "Days with pollen, barring frost"]
    :june | :august => ["Limb", "Variety", "Apples", "Comfortable", "Next year's buds"]
    :september | :october => ["Limb", "Variety", "Apples", "Weight", "Grade", "After wages"]
  }

  var rows: List<List<Text>> = [headings]
  for place in places {
    name: List<Text> = [place.label(), game.orchard.limb(place).title()]
    rows.push(name + limb_details(game, place))
  }

  columns(rows, "llrrrr")
}

fn limb_details(game: Game, place: Place) -> List<Text> {
  tree = game.orchard.trees[place.plot]
  limb = game.orchard.limb(place)
  match game.month {
    :march => {
      days = game.orchard.pollen_days(place.plot, limb.variety, fair_spring)
      ["{limb.tally.blossoms}", "{days} of {limb.variety.bloom_days()}"]
    }
    :june | :august => {
      [
        "{limb.tally.hanging}",
        "{min(tree.comfortable_share(), limb.tally.hanging)}",
        "{tree.next_buds(place.level)}",
      ]
    }
    :september | :october => {
      sale = game.offer(place)
      if sale.apples == 0 { return ["0"] }
      ["{sale.apples}", wording.kilos(sale.grams()), sale.grade().name, pounds(sale.profit())]
    }
  }
}

// With no variety, this shows how well the limbs that are there already are served.
pub fn pollen(orchard: Orchard, variety: Variety?) -> Text {
  blooming = orchard.in_full_bloom()
  covers = grid(
    _ => "",
    plot => {
      cover = if variety is some(scion) {
        best_graft_cover(blooming, plot, scion)
      } else {
        worst_limb_cover(blooming, plot)
      }

      initials(blooming.trees[plot]) + "{cover}%".pad_start(5)
    },
  )

  subject = if variety is some(chosen) {
    "{chosen.title} on each tree's best-served limb"
  } else {
    "each tree's worst-served limb"
  }

  key = "How much of its bloom {subject} would have pollen for, if every limb flowers. Bees fly "
    + "within a tree and to the eight around it."
  "{covers}\n{paragraph(key)}"
}

fn worst_limb_cover(orchard: Orchard, plot: Plot) -> Int {
  var worst = 100
  for limb in orchard.trees[plot].limbs {
    worst = min(worst, orchard.pollen_cover(plot, limb.variety, fair_spring))
  }

  worst
}

// A graft gets no pollen from the limb that it replaces.
fn best_graft_cover(orchard: Orchard, plot: Plot, scion: Variety) -> Int {
  var best = 0
  for level in 0..layout.limbs_per_tree {
    var grafted = copy orchard
    grafted.trees[plot].graft(level, scion)
    best = max(best, grafted.pollen_cover(plot, scion, fair_spring))
  }

  best
}

pub fn catalog() -> Text {
  var rows: List<List<Text>> = [
    ["Variety", "May 5    10   15   20   25", "A kilo", "Swing", "No pollen from"],
  ]
  for variety in Variety.all {
    calendar = List.filled_by(26, index => if variety.blooms_on(index + 1) { "*" } else { "." })
    refused = Variety.all.filter(donor => not variety.accepts(donor))
    rows.push([
      variety.title,
      calendar.join(""),
      "{variety.pence}p",
      swing(variety.spent_at),
      refused.map(donor => donor.title).join(", "),
    ])
  }

  key = "A blossom sets only on days when a variety that suits it is out too, on the same tree or "
    + "the next. Early blossom meets more frost, which is worst on low limbs and in the hollow. A "
    + "variety with a hard swing loses more of its buds to a heavy crop."
  "{columns(rows, "llr")}\n{paragraph(key)}"
}

table swing(spent_at: Int) -> Str {
  0..=189   => "wild"
  190..=239 => "hard"
  else      => "mild"
}

pub fn prices(game: Game) -> Text {
  if game.month is :march {
    fair = game.market.next_year(fair_spring)
    return paragraph(
      "Prices are set once the blossom is over. The valley has the buds for {fair.valley_crop}% of a "
        + "full crop, so expect {fair.price_level()}% of the usual prices, or more after a poor spring."
    )
  }

  var rows: List<List<Text>> = [
    ["A kilo", "Cider", "Table, from {market.table_grams} g", "Fancy, from {market.fancy_grams} g"],
  ]
  for variety in Variety.all {
    var row: List<Text> = [variety.title]
    for grade in market.Grade.all { row.push("{game.market.pence_per_kilo(variety, grade)}p") }
    rows.push(row)
  }

  key = "{valley(game.market)} Pickers take {market.wage_per_apple}p an apple, however small."
  "{columns(rows, "lrrr")}\n{paragraph(key)}"
}

pub fn valley(trade: market.Market) -> Text {
  "The valley has {trade.valley_crop}% of a full crop, so prices are {trade.price_level()}% of the usual."
}
