# Notes

## Open questions
- The spec doesn't say when the orchard counts as restored, or when play ends. Here it takes a run
  of good harvests within a twelve-year lease, and the cash at the end is the score.
- Whose lean year does the market pay for? Here it's the whole valley's, whose trees swing and
  freeze as the player's do. The player's own crop is too small to move the price.
- The spec doesn't ask for saved games, so the program touches no files.
- Should every apple thinned in June win back buds? Here a limb keeps 4% of them however heavy the
  load, so thinning a glut a little wins none. A curve with no floor would reward any thinning.
- Must every seed be winnable? Here the weather is left to chance, and about one seed in 75 (such as
  48, 64 and 71) beat every simple plan that was tried. The late years' frosts could be limited.

## Rules that must always hold
1. A limb sets fruit only if a compatible variety blooms within reach at the same time.
2. A graft keeps its own variety, and shares its tree's sap with the other limbs. A tree gets each
   spell's sap once a year.
3. The more fruit I leave on a tree after June's thinning, the fewer buds it has next year, down to
   its last 4%.
4. Thinning too late doesn't bring any buds back.
5. One black frost puts every tree in step.
6. The same fruit never fetches less in a leaner year.
7. The books account for every blossom on every limb, and for every penny.
8. A sale stays in the books unless I undo it that month, and a finished year's page never changes.
9. A job is either carried out as I asked, as far as the hours go, or refused for a true reason.
10. A reason that the books give for a limb's yield is true of that limb.
11. Nothing on a screen foretells the weather.

## Other rules that a player would notice
- A limb sets the share of its live blossom that matches the share of its days with pollen. A limb
  with fewer than 10 live blossoms gives no pollen.
- Bramley's pollen is sterile, and Cox and Laxton don't pollinate each other.
- Half of all years have a frost. It harms any variety that has begun to flower, even one that has
  finished. Each row up the slope, or limb up the tree, spares another quarter of the blossom.
- Every game has one black frost, in year 3, 4 or 5, which kills the whole crop.
- Two years in five have a gale between September and October. It takes 20% of the apples from the
  lowest limbs, and 70% from the highest.
- A graft costs £30 and 5 of March's 30 hours, and the old limb's buds are lost. It has no blossom
  that year, half in the next, and is then grown. Grafts always take.
- Buds and apple size follow the whole tree's load, and not the limb's.
- June and August have 80 hours each. An hour thins up to 50 apples from one limb.
- With no number, `thin` leaves a limb its share of a comfortable crop. The tree is only comfortable
  once all its limbs are down to that.
- An order for many limbs does what it can, in the order given, and says what it left.
- A limb is picked whole, and only if its apples pay the pickers. Apples under 105 g go for cider,
  and don't count toward a good year.
- Skipping ahead stops in October if paying fruit still hangs, and leaving it takes a second `next`.
- Play goes on after the orchard is restored, and a poor year afterward doesn't undo it.
- On a year's page, a limb that set fruit but gave none is hanging, unpicked or stripped, whatever
  its spring was like. The books don't say in which month a limb was picked.
- In `book`, a number at the end is a year, and not a row.
