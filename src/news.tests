// Everything that's announced to a player who does no work.
fn idle_game_news() -> Text {
  var game = Game(1), told = welcome(1)
  while not game.is_over() {
    told += "\n{of_month(game)}"
    game.advance()
  }

  "{told}\n{of_month(game)}"
}

test "the weather and the ending are announced" {
  told = idle_game_news()
  expect told.count("BLACK FROST on May 19!") == 1
  expect told.contains("A frost of -") and told.contains("A gale brought down")
  expect told.ends_with("The orchard was never restored. You leave with £150.00.")
}
