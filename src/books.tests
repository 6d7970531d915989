import ./books/samples { three_years }
import ./helpers { advance_to, b2_top, limbs_of }
import ./random_play { play_at_random }
import ./sessions { Session }
import ./typing { say }

test "a page that isn't written yet is refused" {
  expect each(
    look_up(Game(1), :summary),
    look_up(Game(1), :year(1)),
    look_up(Game(1), :limbs([b2_top], none)),
  ) == nothing_written
  year = each(Int.min_value(), 0, 4)
  expect each(look_up(three_years(), :year(year)), look_up(three_years(), :limbs([b2_top], year)))
    .starts_with("There's no page")
}

test "a variety in book means the limbs that have it today" {
  var session = Session(2)
  by_variety = say(edit session, "next october; pick all; next; graft B2 cox; book cox 1")
  expect by_variety.starts_with("B2.1, Laxton, year 1")
    and by_variety == say(edit session, "book B2 1")
}

test "grafting a limb doesn't rewrite its past" {
  var game = three_years()
  before = look_up(game, :limbs([b2_top], 1))
  advance_to(edit game, 4, :march)
  game.work(b2_top, :graft(:cox))
  game.advance()
  expect look_up(game, :limbs([b2_top], 1)) == before
  expect look_up(game, :limbs([b2_top], 4))
    .starts_with("B2.3, Cox (new graft), year 4: 0.0 kg picked")
}

test "a finished year reads the same for the rest of the game" {
  places = limbs_of("A2") + limbs_of("B2") + limbs_of("C2")
  var first_printed = List<Text>()
  _ = play_at_random(each(0..2), game => {
    for year in 1..game.year() {
      printed = look_up(game, :year(year)) + look_up(game, :limbs(places, year))
      if year > first_printed.size { first_printed.push(printed) }
      expect printed == first_printed[year - 1]
    }
  })

  expect first_printed.size == 11
}
