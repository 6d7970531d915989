# Notes

## Open questions
- The spec doesn't say when the orchard counts as restored, or when play ends. Here it takes a run
  of good harvests within a twelve-year lease, and the cash at the end is the score.
- Whose lean year does the market pay for? Here it's the whole valley's, whose trees swing and
  freeze as the player's do. The player's own crop is too small to move the price.
- The spec doesn't ask for saved games, so the program touches no files.

## Rules that must always hold
1. A limb sets fruit only if a compatible variety blooms within reach at the same time.
2. A graft keeps its own variety, and shares its tree's sap with the other limbs.
3. The more fruit I leave on a tree after June's thinning, the fewer buds it has next year.
4. Thinning too late doesn't bring any buds back.
5. One black frost puts every tree in step.
6. The same fruit never fetches less in a leaner year.
7. The books account for every blossom on every limb, and for every penny.
