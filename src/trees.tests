import ./random_play { play_at_random }

fn Tree.set_every_blossom(edit self) {
  for edit limb in @limbs { limb.tally = Tally.after_bloom(limb.tally.blossoms, 0, 100) }
}

fn laden(variety: Variety) -> Tree {
  var tree = Tree(variety, 600)
  tree.set_every_blossom()
  tree
}

// The load that a tree sets in each of six kind years, if it's thinned in the given way.
fn loads(variety: Variety, thinning: tallies.Fate?) -> List<Int> {
  var tree = Tree(variety, 600), seen = List<Int>()
  for _ in 0..6 {
    tree.set_every_blossom()
    seen.push(tree.load())
    if thinning is some(fate) {
      share = tree.comfortable_share()
      for edit limb in tree.limbs { limb.tally.remove(max(limb.tally.hanging - share, 0), fate) }
    }

    tree = tree.next_spring()
  }

  seen
}

test "an old tree swings between glut and almost nothing" {
  expect loads(:laxton, none) == [300, 12, 279, 12, 279, 12]
}

test "thinning in time tames the swing" {
  expect loads(:laxton, :thinned_early) == [300, 126, 126, 126, 126, 126]
}

test "thinning late leaves the swing as it was" (variety: Variety) {
  expect loads(variety, :thinned_late) == loads(variety, none)
}

test "a steady variety settles by itself" {
  expect loads(:grieve, none) == [220, 59, 178, 90, 154, 107]
}

test "a graft takes two years to grow, and keeps its variety" {
  var tree = Tree(:bramley, 600), buds = List<Int>()
  tree.graft(2, :russet)
  for _ in 0..3 {
    buds.push(tree.limbs[2].tally.blossoms)
    tree = tree.next_spring()
  }

  expect buds == [0, 240, 480]
  expect tree.limbs.map(limb => limb.variety) == [:bramley, :bramley, :russet]
}

test "a glut on the old limbs costs a graft its buds" {
  var tree = laden(:laxton)
  tree.graft(2, :cox)
  expect tree.next_buds(2) == 10
}

test "stripping one limb fattens the apples on the others" {
  var crowded = laden(:laxton), eased = laden(:laxton)
  eased.limbs[0].tally.remove(600, :thinned_early)
  crowded.swell(:midsummer)
  eased.swell(:midsummer)
  expect (crowded.apple_grams, eased.apple_grams) == (35, 46)
}

test "a bare limb leaves more room on the others" {
  var tree = laden(:laxton)
  expect tree.comfortable_share() == 200
  tree.graft(0, :cox)
  expect tree.comfortable_share() == 300
}

test "no tree ever gives more fruit than it has sap for" {
  for page in play_at_random(each(0..20), _ => {}).pages {
    for tree in page.orchard.trees {
      expect tree.limbs.sum(limb => limb.sale?.grams() else 0) <= 300 * tree.strength
    }
  }
}
