# Notes

## Rules that must always hold
1. A limb sets fruit only if a compatible variety blooms within reach at the same time.
2. A graft keeps its own variety, and shares its tree's sap with the other limbs. A tree gets each
   spell's sap once a year.
3. No graft takes away another limb's last pollen without my being told.
4. The more fruit I leave on a tree after June's thinning, the fewer buds it has next year, down to
   its last 4%. Thinning later doesn't bring any back.
5. Every game has one black frost, which puts every tree in step.
6. The same fruit never fetches less in a leaner year.
7. The books account for every blossom and every penny, and each reason and number that they give for
   a limb's yield is true of that limb.
8. A sale stays in the books unless I undo it that month, and a finished year's page never changes.
9. A job or a purchase is either carried out as I asked, as far as the hours go, and paid for once, or
   refused for a true reason at no cost. I'm never in debt, and only `undo` gives a refund.
10. Nothing on a screen foretells the weather.
11. Nothing that I buy changes the weather, the valley's crop or prices.
12. Candles and hedges never make a limb's loss to frost or gale greater. They shelter only their own
    tree or row, in their own years. Apples that candles saved meet a gale like any others, so it can
    take more apples from such a limb, though never a greater share.
13. After an `undo`, the orchard, my cash and the books go on exactly as if I had never typed what it
    took back.

## Other rules that a player would notice

### Pollen and weather
- Bramley's pollen is sterile, and Cox and Laxton don't pollinate each other.
- Half of all years have a frost. It harms any variety that has begun to flower, even one that has
  finished. Each row up the slope, or limb up the tree, spares another quarter of the blossom.
- Two years in five have a gale between September and October. It takes 20% of the apples from the
  lowest limbs, and 70% from the highest. In a skipped October, it's reported only if there's a hedge.
- The weather is left to chance, so not every seed need be winnable.

### Orders
- An order does what it can, in the order given, and says what it left, with the reasons in the order
  in which they first arose. A limb, tree or row that it names twice counts once.
- March has 30 hours, and June and August have 80 each. An hour thins up to 50 apples from one limb.
- Grafts always take, and the old limb's buds are lost. A graft is half grown in the next year, and
  grown in the one after.
- A graft is still allowed in year 12, though no hint offers it, and its reply says that the lease
  ends before it can flower.
- A graft's warning names the limbs that lose their pollen, or just their tree if that's all three.
  It doesn't allow for frost, and tells of a loss for this year only if the limb has buds.
- With no number, `thin` leaves a limb its share of a comfortable crop. The tree is only comfortable
  once all its limbs are down to that.
- A limb is picked whole, and only if its apples pay the pickers. Apples under 105 g go for cider,
  and don't count toward a good year.
- Hands can be hired with nothing to thin.
- Candles belong to the tree, so they stay, and stay paid for, if its limbs are then grafted. The map
  marks them until that year ends.

### As the months pass
- Summer's hint offers thinning and hands only if some tree has more than a comfortable crop, even by
  one apple, and names the most loaded. Otherwise it says that none needs thinning, or that all are bare.
- Leaving October while paying fruit still hangs takes a second `next`. The warning isn't a step for
  `undo`, and is given afresh after an order is undone.
- Play goes on after the orchard is restored, and a poor year afterward doesn't undo it.

### The books
- In `book`, a number at the end is a year, and not a row.
- March's spending is in `book`'s totals at once, though that year's page doesn't open until June.
- Until its October, the books call a year "kind so far" or "frost so far", whether or not a gale is
  coming. The black frost's year is always "BLACK FROST".
- On a year's page, a limb that set fruit but gave none is hanging, unpicked or stripped, whatever
  its spring was like.
- A story gives the month of its sale. Once September has ended, that of a limb whose apples were
  then hanging says how many September's picking left on the tree, before any gale, if it took any.
- A half-grown limb's story says that its age halved its buds, and to how many. It names its tree's
  load only if that cost it more.
- What candles saved is the blossom on their own trees, and not the fruit that its pollen set nearby.
  A hedge saves nothing on a limb that was picked in September.
