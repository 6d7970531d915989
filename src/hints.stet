// What the player is advised to try in each month.
import ./games { Game }
import ./layout
import ./wording { listed, pounds }

pub fn advice(game: Game) -> Text {
  match game.month {
    :march => spring_advice(game)
    _ if game.orchard.total(limb => limb.tally.hanging) == 0 =>
      "The trees are bare. Try: next march."
    :june if game.year() == games.lease_years => summer_advice(game, "Thin now, for bigger apples.")
    :june => summer_advice(game, "Thin now, for bigger apples and for buds next year.")
    :august => summer_advice(game, "Thinning now only helps the apples' size.")
    :september => "Apples left until October grow heavier, but risk a gale, most of all on the "
      + "ridge. Try: pick 1, pick all, or next."
    :october => "What you leave now is lost. Try: pick all, and then next."
  }
}

// This offers only what can still pay before the lease ends.
fn spring_advice(game: Game) -> Text {
  year = game.year()
  var prices = List<Text>(), tries = List<Text>()
  if year > 1 { tries.push("book, book {year - 1}") }
  if year < games.lease_years {
    prices.push("A graft takes {pounds(games.graft_pence)} and {games.graft_hours} hours.")
    tries.push(
      if year == 1 { "varieties, pollen, graft D1.3 grieve" } else { "varieties, pollen cox" }
    )
  }

  prices.push("Frost candles take {pounds(games.candles_pence)} a tree.")
  tries.push("candles C4")
  if year <= games.last_hedge_year and game.orchard.hedges.find(:unplanted) is some(row) {
    prices.push(
      "A hedge against gales takes {pounds(games.hedge_pence)} and {games.hedge_hours} hours a row."
    )
    tries.push("hedge {row + 1}")
  }

  "{prices.join(" ")}\nTry: {tries.join(", ")}, or next."
}

fn summer_advice(game: Game, why_thin: Str) -> Text {
  plot = game.orchard.most_overloaded() else return "No tree needs thinning. Try: next."
  prices = listed(games.hand_pence.map(pence => pounds(pence)))
  "{why_thin} Hands add {games.hand_hours} hours each, for {prices} in turn.\n"
    + "Try: thin {layout.plot_name(plot)}, thin all, hire, or next."
}
