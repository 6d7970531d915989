# Notes

## Open questions
None.

## Rules that must always hold
1. A limb sets fruit only if a compatible variety blooms within reach at the same time.
2. A graft keeps its own variety, and shares its tree's sap with the other limbs. A tree gets each
   spell's sap once a year.
3. The more fruit I leave on a tree after June's thinning, the fewer buds it has next year, down to
   its last 4%.
4. Thinning too late doesn't bring any buds back.
5. One black frost puts every tree in step.
6. The same fruit never fetches less in a leaner year.
7. The books account for every blossom on every limb, and for every penny.
8. A sale stays in the books unless I undo it that month, and a finished year's page never changes.
9. A job is either carried out as I asked, as far as the hours go, or refused for a true reason.
10. Every reason and number that the books give for a limb's yield is true of that limb.
11. Nothing on a screen foretells the weather.
12. I pay once for just what I get, and I'm never in debt. What's refused costs nothing, and only
    `undo` gives a refund.
13. Candles and hedges never make a limb's loss to frost or gale greater. They shelter only their own
    tree or row, in their own years. Apples that candles saved meet a gale like any others, so it can
    take more apples from such a limb, though never a greater share.
14. Nothing that I buy changes the weather, the valley's crop or prices.
15. A game in which I buy no hands, candles or hedges has the crops and cash that it had before they
    were for sale.
16. After an `undo`, the orchard, my cash and the books go on exactly as if I had never typed what it
    took back.
17. No graft takes away another limb's last pollen without my being told.

## Other rules that a player would notice
- A limb sets the share of its live blossom that matches the share of its days with pollen. A limb
  with fewer than 10 live blossoms gives no pollen.
- Bramley's pollen is sterile, and Cox and Laxton don't pollinate each other.
- Half of all years have a frost. It harms any variety that has begun to flower, even one that has
  finished. Each row up the slope, or limb up the tree, spares another quarter of the blossom.
- Every game has one black frost, in year 3, 4 or 5, which kills the whole crop, candles or not.
- The weather is left to chance, so not every seed need be winnable.
- Two years in five have a gale between September and October. It takes 20% of the apples from the
  lowest limbs, and 70% from the highest.
- A graft costs £30 and 5 of March's 30 hours, and the old limb's buds are lost. It has no blossom
  that year, half in the next, and is then grown. Grafts always take.
- Buds and apple size follow the whole tree's load, and not the limb's.
- June and August have 80 hours each, and 40 more for each hand hired that month. An hour thins up to
  50 apples from one limb. Hands can be hired with nothing to thin.
- Summer's hint offers thinning and hands only if some tree has more than a comfortable crop, even by
  one apple, and names the most loaded. Otherwise it says that none needs thinning, or that all are bare.
- Candles belong to the tree, so they stay, and stay paid for, if its limbs are then grafted. The map
  marks them until that year ends.
- A hedge is young in the year that it's planted and the next, so year 10 is the last for planting.
  It saves nothing on a limb that was picked in September.
- What candles saved is the blossom on their own trees, and not the fruit that its pollen set nearby.
- A graft is still allowed in year 12, though no hint offers it, and its reply says that the lease
  ends before it can flower.
- A graft's reply names the other limbs that had pollen before the order and have none after it, or
  just their tree if that's all three. The loss lasts if `pollen` would count it. Otherwise it's for
  this year only, as `look` counts it, and is told only of limbs with buds. Neither allows for frost.
- With no number, `thin` leaves a limb its share of a comfortable crop. The tree is only comfortable
  once all its limbs are down to that.
- An order does what it can, in the order given, and says what it left. A limb, tree or row that it
  names twice counts once.
- A limb is picked whole, and only if its apples pay the pickers. Apples under 105 g go for cider,
  and don't count toward a good year.
- Skipping ahead stops in October if paying fruit still hangs, and leaving it takes a second `next`.
- `undo` takes back this month's orders, one at a time, then the `next` that brought me here, and so
  on. It's free. One `next` is one step, and a screen or a line that changed nothing is none.
- Only a `next` from June or August to that year's August or September can be undone. Any other is
  final, with all that came before it, even if no frost or gale came. `undo` then says why.
- October's warning about hanging fruit isn't a step, and is given afresh after an order is undone.
- A gale in a skipped October is reported only if there's a hedge.
- March's spending is in `book`'s totals at once, though that year's page doesn't open until June.
- Play goes on after the orchard is restored, and a poor year afterward doesn't undo it.
- On a year's page, a limb that set fruit but gave none is hanging, unpicked or stripped, whatever
  its spring was like.
- A story gives the month of its sale. Once September has ended, that of a limb whose apples were
  then hanging says how many September's picking left on the tree, before any gale, if it took any.
- A half-grown limb's story says that its age halved its buds, and to how many. It names its tree's
  load only if that cost it more.
- Until its October, the books call a year "kind so far" or "frost so far", whether or not a gale is
  coming. The black frost's year is always "BLACK FROST".
- In `book`, a number at the end is a year, and not a row.
