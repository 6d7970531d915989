import ./books
import ./helpers { advance_to, limbs_of, place_of, plot_of }
import ./layout { all_places }
import ./news
import ./random_play { play_at_random }
import ./sessions { Session }
import ./typing { say }

test "the map shows each limb's variety and each tree's load" {
  var game = Game(1)
  game.work(place_of("E1.3"), :graft(:grieve))
  expect status(game) == "== March, year 1 of 12: £120.00, 25 hours left =="
  expect map(game).lines()[1].contains("BBG")

  game.advance()
  expect map(game).lines()[1].starts_with("1  LLL    -       LLL ")
}

test "the map marks this spring's candles, and hedges as they grow" {
  var game = Game(0)
  game.buy(:hedge(0))
  game.buy(:candles(plot_of("C4")))
  expect map(game) == """
         A              B              C              D              E
    1 h  LLL 285% ==##  LLL 272% ==##  MMM 352% ==##  BBB 315% ==##  BBB 272% ==##
    2    LLL 260% ==##  LLL 315% ==##  LLL 300% ==##  BBB 272% ==##  BBB 260% ==##
    3    BBB 352% ==##  MMM 352% ==##  LLL 352% ==##  BBB 285% ==##  BBB 300% ==##
    4    LLL 315% ==##  LLL 285% ==##  MMM*333% ==##  MMM 300% ==##  LLL 352% ==##
    Each tree shows its limbs' varieties, bottom to top, and the load if every bud
    sets. A tree is comfortable at 100%, and # is too much. * marks this spring's
    candles. A row's h is a young hedge, and H a grown one.
    """

  advance_to(edit game, 2, :march)
  expect map(game).contains("\n1 h  ") and not map(game).contains("*")
  advance_to(edit game, 3, :march)
  expect map(game).contains("\n1 H  ")
}

test "in autumn, the map and look give the apples' weight and grade" {
  var session = Session(2)
  rows = say(edit session, "next; thin B2; next september; map").lines()
  expect rows[4] == "2  LLL  73g       LLL 135g +     LLL  73g       BBB  69g       BBB    -"
  expect rows[6] == "4  LLL  70g       LLL  81g       MMM  84g       MMM  75g       LLL  75g"
  expect say(edit session, "look B2.3 E4.1 A1.1") == """
    Limb  Variety  Apples   Weight  Grade  After wages
    B2.3  Laxton      210  28.3 kg  table        £9.80
    E4.1  Laxton      480  36.0 kg  cider       -£0.84
    A1.1  Laxton        0
    """
}

test "in summer, look gives a limb's apples, its comfortable share and next year's buds" {
  var session = Session(2)
  expect say(edit session, "next; look B2.1") == """
    Limb  Variety  Apples  Comfortable  Next year's buds
    B2.1  Laxton      480          210                24
    """
  expect say(edit session, "thin B2.1 to 100; look B2") == """
    Limb  Variety  Apples  Comfortable  Next year's buds
    B2.1  Laxton      100          100                24
    B2.2  Laxton      480          265                24
    B2.3  Laxton      480          265                24
    """
}

test "the pollen map counts on a graft before it flowers, but this year's outlook doesn't" {
  var game = Game(1)
  expect pollen(game.orchard, none).lines()[2].ends_with("BBB   0%")

  game.work(place_of("E1.3"), :graft(:grieve))
  expect pollen(game.orchard, none).lines()[2].ends_with("BBB  87%")
  expect pollen(game.orchard, :russet).lines()[2].ends_with("BBB  75%")
  expect look(game, [place_of("E2.1")]).ends_with(" 0 of 8")
}

test "the pollen map doesn't count on the limb that a graft would replace" {
  var game = Game(2)
  for level, variety in [Variety.russet, Variety.cox, Variety.ashmead] {
    game.work(limbs_of("E1")[level], :graft(variety))
  }

  // It takes all three to cover Grieve's 14 days. Without the Ashmead, 12 are left.
  expect pollen(game.orchard, :grieve).lines()[1].ends_with("RCA  85%")
}

// Only Bramleys stand around E1, so all its pollen comes from its own limbs.
test "the pollen map shows what the best graft on a tree really gets" {
  var orchard = Orchard(1)
  orchard.trees[plot_of("E1")].graft(0, each(Variety.all))
  orchard.trees[plot_of("E1")].graft(1, each(Variety.all))
  orchard.trees[plot_of("E1")].graft(2, each(Variety.all))
  for scion in Variety.all {
    var best = 0
    for level in 0..3 {
      var later = copy orchard
      later.trees[plot_of("E1")].graft(level, scion)
      later.pass_winter()
      best = max(best, later.pollen_cover(plot_of("E1"), scion, fair_spring))
    }

    expect pollen(orchard, scion).lines()[1].ends_with(" {best}%")
  }
}

test "the catalog draws each bloom under its days" {
  lines = catalog().lines()
  expect lines[0].starts_with("Variety  May 5    10   15   20   25  ")
  expect lines[4] == "Cox      ........******............    150p  hard   Cox, Bramley, Laxton"
}

test "the market gives only an outlook until the blossom is over" {
  var game = Game(2)
  expect prices(game).contains("expect 50%")
  game.advance()
  expect prices(game).lines()[4].words().list() == ["Cox", "11p", "105p", "157p"]
}

test "varieties, pollen and market each bring up their screen" {
  var session = Session(2)
  expect say(edit session, "varieties").lines()[4]
    == "Cox      ........******............    150p  hard   Cox, Bramley, Laxton"
  expect say(edit session, "pollen").lines()[1]
    == "1  LLL   0%       LLL  80%       MMM  80%       BBB 100%       BBB   0%"
  expect say(edit session, "pollen cox").lines()[1]
    == "1  LLL   0%       LLL 100%       MMM 100%       BBB 100%       BBB   0%"
  expect say(edit session, "market") == """
    Prices are set once the blossom is over. The valley has the buds for 100% of a
    full crop, so expect 50% of the usual prices, or more after a poor spring.
    """

  lines = say(edit session, "next; market").lines()
  expect lines[6] == "Laxton     11p                42p                63p"
  expect lines[9].starts_with("The valley has 87% of a full crop, so prices are 70% of the usual.")
}

test "every screen fits in 80 columns, in every month" {
  last = play_at_random(each(0..3), game => {
    shown = [
      news.of_month(game),
      look(game, all_places),
      pollen(game.orchard, none),
      prices(game),
      catalog(),
      books.look_up(game, :summary),
      books.look_up(game, :year(game.year())),
      books.look_up(game, :limbs(all_places, none)),
    ]
    for line in shown.join("\n").lines() { expect line.char_count() <= 80 }
  })

  expect news.of_month(last).lines().all(line => line.char_count() <= 80)
}
