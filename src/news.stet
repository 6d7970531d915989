// What the player is told at the start of the game, of each month, and at the end.
import ./books/summary
import ./games { Game, good_year_kilos, good_years_to_restore }
import ./hints { advice }
import ./screens
import ./weather
import ./wording { counted, paragraph, pounds, saved }

pub fn welcome(seed: Int) -> Text {
  story = "You have leased twenty old apple trees, on a slope from a windy ridge (row 1) down to a "
    + "frosty hollow (row 4). They bear far too much one year, and almost nothing the next. To "
    + "restore the orchard, pick {good_year_kilos.with_commas()} kg of apples big enough to eat, "
    + "{good_years_to_restore} years running. Type help for the commands."
  "THE GRAFTED ORCHARD (seed {seed})\n\n{paragraph(story)}"
}

pub fn of_month(game: Game) -> Text {
  if game.is_over() { return ending(game) }
  [screens.status(game), paragraph(events(game)), screens.map(game), paragraph(advice(game))].join(
    "\n\n"
  )
}

// What mustn't be missed in a month that the player skips.
pub fn in_passing(game: Game) -> Text {
  match game.month {
    :march | :june => "{paragraph(events(game))}\n\n"
    :october if game.sky_so_far().has_gale and game.orchard.has_hedges() =>
      "{paragraph(gale(game))}\n\n"
    else => ""
  }
}

fn events(game: Game) -> Text {
  match game.month {
    :march => last_harvest(game)
    :june => "{frost(game)}{candles(game)} {pollination(game)} {screens.valley(game.market)}"
    :august => "The trees have formed next year's buds, and nothing will add to them now."
    :september => "The pickers are here. {worth(game)}"
    :october => "{gale(game)} {worth(game)}"
  }
}

fn last_harvest(game: Game) -> Text {
  page =
    game.pages.last() else return "Frost took last year's crop, and every tree is thick with buds."
  run = games.good_run(game.pages)
  verdict = if game.restored_in() == page.year {
    "That's {run} good years running.\n\nTHE ORCHARD IS RESTORED! Now see what it can earn."
  } else if run > 0 {
    "That's {counted(run, "good year")} running."
  } else {
    "A good year takes {good_year_kilos.with_commas()} kg."
  }

  "Year {page.year} gave {page.good_kilos().with_commas()} kg of eating apples. {verdict}"
}

fn frost(game: Game) -> Text {
  cold = game.sky_so_far().frost else return "May passed without a frost."
  if cold == weather.black_frost {
    return "BLACK FROST on May {cold.night}! Every blossom in the valley is dead. With nothing to "
      + "carry, all the trees will bloom in full next year, in step."
  }

  killed = game.orchard.total(limb => limb.tally.frosted)
  harm = if killed == 0 { "did no harm" } else { "killed {counted(killed, "blossom")}" }
  "A frost of -{cold.degrees}°C on May {cold.night} {harm}."
}

fn candles(game: Game) -> Text {
  if not game.orchard.has_candles() { return "" }
  " {saved("candles", game.orchard.total(limb => limb.saved_by_candles), "blossom")}"
}

fn pollination(game: Game) -> Text {
  missed = game.orchard.total(limb => limb.tally.unpollinated)
  set = counted(game.orchard.total(limb => limb.tally.fruit_set()), "apple")
  if missed == 0 { return "The trees set {set}." }
  "The trees set {set}, and {counted(missed, "blossom")} got no pollen."
}

fn gale(game: Game) -> Text {
  if not game.sky_so_far().has_gale { return "The autumn has been still and golden." }
  fallen = game.orchard.total(limb => limb.tally.windfalls)
  "A gale brought down {counted(fallen, "apple")}.{hedges(game)}"
}

fn hedges(game: Game) -> Text {
  if not game.orchard.has_hedges() { return "" }
  shelter = if game.orchard.hedges.has(:grown) { "hedges" } else { "young hedges" }
  " {saved(shelter, game.orchard.total(limb => limb.saved_by_hedge), "apple")}"
}

fn worth(game: Game) -> Text {
  profit = game.profit_on_trees()
  if profit == 0 { return "Nothing on the trees would pay for its picking." }
  "The apples on the trees would clear {pounds(profit)} today."
}

fn ending(game: Game) -> Text {
  verdict = if game.restored_in() is some(year) {
    "You restored the orchard in year {year}, and leave with {pounds(game.pence)}."
  } else {
    "The orchard was never restored. You leave with {pounds(game.pence)}."
  }

  "== The lease is over ==\n\n{summary.of_lease(game)}\n\n{verdict}"
}
