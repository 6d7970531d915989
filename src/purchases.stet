// Carries out an order for hands, candles or hedges, and reports what came of it.
import ./games { Game, Purchase, Refusal }
import ./layout
import ./rules/ledger
import ./wording { counted, listed, paragraph, pounds }

// Takes the purchases, which are all of one kind, in turn. One that's refused is skipped, and the
// report says why.
pub fn carry_out(edit game: Game, wanted: [Purchase]) -> Text {
  claim ledger.is_same_month(old game, game), ledger.keeps_the_books(old game, game)

  pence_before = game.pence
  var bought = List<Purchase>(), refusals = Map<Refusal, List<Purchase>>()
  for purchase in wanted {
    game.buy(purchase) catch refusal {
      refusals.get_or_insert(refusal, []).push(purchase)
      continue
    }

    bought.push(purchase)
  }

  var report = List<Text>()
  if not bought.is_empty() { report.push(receipt(bought, pence_before - game.pence)) }
  for refusal, refused in refusals {
    report.push("Left {left_undone(refused)}: {refusal.message}.")
  }

  report.map(line => paragraph(line)).join("\n")
}

fn receipt(bought: [Purchase], pence: Int) -> Text {
  match bought[0] {
    :hand => "Hired {counted(bought.size, "hand")} for {pounds(pence)}, which adds "
      + "{bought.size * games.hand_hours} hours to this month."
    :candles(_) => "Set candles under {sites(bought)} for {pounds(pence)}."
    :hedge(_) =>
      "Hedged {sites(bought)} for {pounds(pence)}, to give shelter from the year after next."
  }
}

fn left_undone(refused: [Purchase]) -> Text {
  match refused[0] {
    :hand => "{counted(refused.size, "hand")} unhired"
    :candles(_) | :hedge(_) => "{sites(refused)} alone"
  }
}

fn sites(purchases: [Purchase]) -> Text { listed(purchases.filter_map(site)) }

fn site(purchase: Purchase) -> Text? {
  match purchase {
    :hand => none
    :candles(plot) => layout.plot_name(plot)
    :hedge(row) => "row {row + 1}"
  }
}
