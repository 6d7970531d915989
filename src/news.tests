// Everything that's announced to a player who does no work.
fn idle_game_news() -> Text {
  var game = Game(1), told = welcome(1)
  while not game.is_over() {
    told += "\n{of_month(game)}"
    game.advance()
  }

  "{told}\n{of_month(game)}"
}

test "the weather and the ending are announced" {
  told = idle_game_news()
  expect told.count("BLACK FROST on May 19!") == 1
  expect told.contains("A frost of -") and told.contains("A gale brought down")
  expect told.ends_with("The orchard was never restored. You leave with £150.00.")
}

fn advice_in(year: Int, month: games.Month) -> Text {
  var game = Game(1)
  while game.year() < year or game.month != month { game.advance() }
  advice(game)
}

test "March's hint gives the price of just what's still in time" {
  year = each(1..13)
  hint = advice_in(year, :march)
  expect hint.contains("£10.00 a tree") and hint.contains("candles C4")
  expect hint.contains(each("hedge", "hedge 1", "£120.00 and 5 hours")) == (year <= 10)
  expect hint.contains(each("graft", "varieties", "£30.00 and 5 hours")) == (year <= 11)
}

test "March's hint offers a row that has no hedge yet" {
  var game = Game(1)
  game.buy(:hedge(0))
  expect advice(game).contains("hedge 2")
}

test "summer's hints offer hands, and the last June's promises no buds" {
  hint = advice_in(each(1, 12), each(games.Month.june, games.Month.august))
  expect hint.contains("£150.00, £300.00 and £450.00") and hint.contains("hire")
  expect advice_in(1, :june).contains("buds") and not advice_in(12, :june).contains("buds")
}
