// The screens that show the orchard as it is now.
import ./games { Game }
import ./layout { Plot }
import ./market
import ./trees { Tree }
import ./wording { columns, counted, paragraph, pounds }

pub fn status(game: Game) -> Text {
  hours = if game.month.hours > 0 { ", {counted(game.hours, "hour")} left" } else { "" }
  "== {game.month.title}, year {game.year()} of {games.lease_years}: {pounds(game.pence)}{hours} =="
}

pub fn map(game: Game) -> Text {
  key = match game.month {
    :march => "the load if every bud sets. A tree is comfortable at 100%, and # is too much"
    :june | :august => "the load. A tree is comfortable at 100%, and # is too much"
    :september | :october => "an apple's weight. + is table fruit, and ++ is fancy"
  }

  trees = grid(plot => tree_cell(game.orchard.trees[plot], game.month))
  "{trees}\n{paragraph("Each tree shows its limbs' varieties, bottom to top, and {key}.")}"
}

fn grid(cell: fn(Plot) -> Text) -> Text {
  var heading: List<Text> = [""]
  for column in 0..layout.columns { heading.push(layout.column_name(column)) }

  var rows: List<List<Text>> = [heading]
  for row in 0..layout.rows {
    var cells: List<Text> = ["{row + 1}"]
    for column in 0..layout.columns { cells.push(cell(row * layout.columns + column).pad_end(13)) }
    rows.push(cells)
  }

  columns(rows).lines().map(line => line.trim_end()).join("\n")
}

fn initials(tree: Tree) -> Text { tree.limbs.map(limb => "{limb.variety.initial()}").join("") }

fn tree_cell(tree: Tree, month: games.Month) -> Text {
  detail = match month {
    :march => load_gauge(tree.load_of(tree.blossoms()))
    _ if tree.hanging() == 0 => "   -"
    :june | :august => load_gauge(tree.load_of(tree.hanging()))
    :september | :october => {
      "{tree.apple_grams}g ".pad_start(5) + "+".repeat(Int(market.grade_of(tree.apple_grams)))
    }
  }

  "{initials(tree)} {detail}"
}

fn load_gauge(load: Int) -> Text { "{load}% ".pad_start(5) + load_bar(load) }

table load_bar(load: Int) -> Str {
  0..=39    => ""
  40..=79   => "="
  80..=119  => "=="
  120..=179 => "==#"
  else      => "==##"
}
