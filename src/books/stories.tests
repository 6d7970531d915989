import ../books
import ../helpers { b2_top, game_at, number_after, place_of, story_of }
import ../layout { all_places }
import ../pollen_model { has_partner }
import ../random_play { play_at_random }
import ../sessions { Session }
import ../typing { hear, say }
import ../varieties { Variety }
import ./samples { each_thin_bloom, june_after_grafting, three_years }

test "a limb's story runs from its buds to its sale" {
  expect books.look_up(three_years(), :limbs([b2_top], 1)) == """
    B2.3, Laxton, year 1: 28.7 kg picked
      It had 600 of a grown limb's 600 buds, after the tree's year of rest.
      It had pollen on 8 of its 10 days, from Miller (C1, B3). So 480 set, and 120
      didn't.
      You thinned 180 in June.
      The tree's sap suits 630 apples, and was shared among 900 until August's
      thinning left 630.
      You thinned 90 in August, too late for the next year's buds.
      You picked 210 apples of 137 g in October, sold as table fruit at 42p a kilo
      for £12.08, less £2.10 in wages.
    """
}

test "each cause of a poor yield is named" {
  game = three_years()
  expect books.look_up(game, :limbs([place_of("A1.1")], 1))
    .contains("no variety that suits it flowered in reach")
  expect books.look_up(game, :limbs([place_of("E4.1")], 1))
    .contains("of 83 g. Picking would have lost £0.42.")
  expect books.look_up(game, :limbs([b2_top], 2)).contains("a load of 142%.")
  expect books.look_up(game, :limbs([b2_top], 2)).contains("The gale brought down 48.")
  expect books.look_up(game, :limbs([b2_top], none)).contains("The frost of May 19 killed 468.")
  expect books.look_up(game, :limbs([b2_top], none)).ends_with("year by year: 28, 7, 0.")
}

test "a half-grown limb's story puts half its buds down to age, and only the rest to the load" {
  (thinning, further_loss) = each(
    ("thin D1 to 1", ""),
    ("thin D1 to 0", ""),
    (
      "thin D1",
      " The June before left its tree with a load of 100%, which brought that down to 147.",
    ),
  )
  var session = Session(2)
  _ = say(edit session, "graft D1.3 grieve; next; {thinning}; next october; pick all; next; next")
  expect hear(edit session, "book D1.3")
    .contains("picked Its age halved a grown limb's 440 buds to 220.{further_loss} It had pollen")
}

test "the reasons that a story gives for a limb's buds are true, and account for them all" {
  game = play_at_random(each(0..6), _ => {})
  for at, page in game.pages {
    for place in all_places {
      limb = page.orchard.limb(place)
      if limb.growth is :scion { continue }

      story = story_of(game, place, page.year).replace("%", "")
      full = number_after("a grown limb's ", story) else panic("the story gives a full bloom")
      load = number_after("a load of ", story)
      if load is some(percent) {
        tree = game.pages[at - 1].orchard.trees[place.plot]
        expect percent == 100 * tree.midsummer_crop() / tree.strength
      }

      is_halved = story.contains("age halved")
      expect is_halved == (limb.growth is :young)

      grown = full * max(100 - (load else 0) * 100 / limb.variety.spent_at, 4) / 100
      buds = if is_halved { grown / 2 } else { grown }
      expect buds == limb.tally.blossoms
      if is_halved {
        expect number_after("buds to ", story) == full / 2
        expect (number_after("down to ", story) else (full / 2)) == buds
        expect (load is not none) == (buds < full / 2)
      } else {
        expect number_after("It had ", story) == buds
      }
    }
  }
}

test "a partner that flowered too thinly for the bees is named" {
  // The Ashmead has 9 blossoms. The Cox has 10, of which the frost leaves 8.
  (seed, partner) = each((13, Variety.ashmead), (11, Variety.cox))
  game = june_after_grafting(seed, ["E3.1"], partner)
  expect books.look_up(game, :limbs([place_of("E2.1")], 2))
    .contains("None set, as {partner.title} (E3) had too little live blossom for the bees")
}

test "the books blame the lack of a partner just when a limb's live blossom had none" {
  game = each_thin_bloom()
  page = game.open_page()
  for place in all_places {
    tally = page.orchard.limb(place).tally
    expect story_of(game, place, 2).contains("no variety that suits it flowered")
      == (tally.frosted < tally.blossoms and not has_partner(page.orchard, place, fewest_buds: 1))
  }
}

test "a story tells of the sap that August's thinning freed on the tree's other limbs" {
  var game = game_at(2, year: 1, month: :august)
  for label in ["B2.1", "B2.2"] { game.work(place_of(label), :thin(0)) }
  game.advance()
  game.work(b2_top, :pick)
  told = story_of(game, b2_top, 1)
  expect told.contains("480 apples of 115 g")  // They're 81 g if the other limbs are left alone.
  expect told.contains("was shared among 1,440 until August's thinning left 480.")
}

test "a story tells of the sap that September's picking freed, if its own apples got any" {
  var session = Session(2)
  _ = say(edit session, "next; thin B2 to 400; next september; pick B2.1 B2.2")
  expect hear(edit session, "book B2.3")
    .ends_with("shared among 1,200. It still carries 400 apples.")

  story = hear(edit session, "next; pick B2; book B2.3")
  expect story.contains("shared among 1,200 until September's picking left 400.")
  expect story.contains("You picked 400 apples of 110 g in October,")
  expect hear(edit session, "book B2.1")
    .contains("among 1,200. You picked 400 apples of 92 g in September,")
}

test "a story leaves out September's picking if that took nothing from its tree" {
  var session = Session(2)
  expect hear(edit session, "next; thin B2 to 400; next september; next; pick B2; book B2.3")
    .contains("among 1,200. You picked 400 apples of 102 g in October,")
}

test "a story tells of August's thinning and September's picking in turn" {
  var session = Session(2)
  story =
    hear(edit session, "next; next; thin B2 to 200; next; pick B2.1; next; pick B2; book B2.3")
  expect story.contains(
    "among 1,440 until August's thinning left 600, and September's picking left 400."
  )
  expect story.contains("You picked 200 apples of 126 g in October,")
}

test "a story gives the month of its sale, and what September's picking left for the autumn" {
  var septembers = List<Orchard>()
  game = play_at_random(each(0..6), now => {
    if now.month is :september { septembers.push(now.orchard) }
  })

  for at, page in game.pages {
    for place in all_places {
      story = story_of(game, place, page.year)
      tree = septembers[at].trees[place.plot]
      limb = tree.limbs[place.level]
      expect story.contains(" g in September") == (limb.sale is not none)
      expect story.contains(" g in October") == (limb.sale != page.orchard.limb(place).sale)

      had_more_sap = limb.tally.hanging > 0 and tree.limbs.any(other => other.sale is not none)
      expect number_after("September's picking left ", story)
        == if had_more_sap { some(tree.hanging()) } else { none }
    }
  }
}

// An apple's weight, worked out from nothing but its limb's story.
fn grams_by(story: Str) -> Int {
  strength = number_after("sap suits ", story) else panic("the story gives the tree's strength")
  early = number_after("shared among ", story) else panic("the story gives the tree's crop")
  late = number_after("thinning left ", story) else early
  by_september = 140 * strength / (strength + early) + 130 * strength / (strength + late)
  if story.contains(" g in September") { return by_september }

  autumn = number_after("picking left ", story) else late
  by_september + 30 * strength / (strength + autumn)
}

test "the sharing of sap that a story tells of accounts for the weight of its apples" {
  game = play_at_random(each(0..6), _ => {})
  for page in game.pages {
    for place in all_places {
      limb = page.orchard.limb(place)
      if limb.sale is none and limb.tally.hanging == 0 { continue }

      story = story_of(game, place, page.year)
      grams = limb.sale?.grams_each else page.orchard.trees[place.plot].apple_grams
      expect grams_by(story) == grams
      expect story.contains(" of {grams} g")
    }
  }
}
