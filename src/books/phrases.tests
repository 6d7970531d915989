import ../books
import ../games { Game }
import ../sessions { Session }
import ../typing { hear }

test "the books don't call a year kind until it has had its chance of a gale" {
  var session = Session(2)
  summary = hear(edit session, "next october; pick all; next; next september; book")
  expect summary.contains(" 1 frost 26,280") and summary.contains(" 2 kind so far ")
  expect hear(edit session, "book 2").contains("Weather: kind so far.")
  expect hear(edit session, "next; book").contains(" 2 gale ")
}

test "a year's frost is only its weather so far until October" {
  var session = Session(2)
  expect hear(edit session, "next; book").contains(" 1 frost so far 26,280")
  expect hear(edit session, "next october; book").contains(" 1 frost 26,280")
}

// What a year's weather should be called. Before October, the gale makes no difference.
table weather_name(has_frost: Bool, has_gale: Bool, has_reached_october: Bool) -> Str {
  false | _     | false => "kind so far"
  true  | _     | false => "frost so far"
  false | false | true  => "kind"
  true  | false | true  => "frost"
  false | true  | true  => "gale"
  true  | true  | true  => "frost, gale"
}

test "in every month, the books say just what's known of each year's weather" {
  var game = Game(each(0..6))
  while not game.is_over() {
    game.advance()
    rows = books.look_up(game, :summary).lines()
    for year in 1..=game.year() {
      if year == game.year() and game.month is :march { continue }

      sky = weather.of_year(game.seed, year)
      name = if sky.frost?.degrees == 9 {
        "BLACK FROST"
      } else {
        weather_name(
          sky.frost is not none,
          sky.has_gale,
          year < game.year() or game.month is :october,
        )
      }

      expect books.look_up(game, :year(year)).lines()[0].contains("Weather: {name}.")
      expect rows[year].contains("  {name}  ")
    }
  }
}
