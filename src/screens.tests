test "the map shows each limb's variety and each tree's load" {
  var game = Game(1)
  game.work(layout.Place { plot: 4, level: 2 }, :graft(:grieve))
  expect status(game) == "== March, year 1 of 12: £120.00, 25 hours left =="
  expect map(game).lines()[1].contains("BBG")

  game.advance()
  expect map(game).lines()[1].starts_with("1  LLL    -       LLL ")
}
