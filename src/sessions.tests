import ./typing { idle_until, say }

test "a black frost is reported even if June is skipped, and the lease ends" {
  var session = Session(1), told = ""
  while not session.game.is_over() { told += say(edit session, "next march") }
  expect told.count("BLACK FROST on May 19!") == 1
  expect say(edit session, each("next", "graft a1 cox", "undo", "map"))
    .starts_with("The lease is over.")
}

test "next june in June means next year's, unless there's fruit to stop for" {
  var session = Session(2)
  expect say(edit session, "next; next june").starts_with("== October, year 1")
  idle_until(edit session, 3, :june)
  expect say(edit session, "next june").contains("== June, year 4")
}

test "a command's other name gets the same reply" {
  (name, other_name) = each(("help", "?"), ("book", "books"))
  var session = Session(2)
  expect say(edit session, other_name) == say(edit session, name)
}
