# The Grafted Orchard

A game for the terminal, played a line at a time. You have a twelve-year lease on twenty old apple
trees that bear far too much one year and almost nothing the next. Restore them by picking 1,300 kg
of eating apples four years running. The cash that you leave with is your score.

    stet build
    tmp/main             # a new orchard
    tmp/main --seed 2    # the same seed always gives the same trees and weather

## A year in the orchard

| Month | Your work | What to weigh |
|-|-|-|
| March | `graft` | New varieties are steadier and fetch more, but each needs a partner that flowers nearby on the same days. Early blossom on low limbs gets frosted. |
| June | `thin` | What you leave now decides next year's buds. There are hours enough for only a few trees in glut, but a tamed tree is quick to keep so. |
| August | `thin` | It still makes apples bigger, but it's too late for the buds. |
| September, October | `pick` | Waiting fattens the fruit and risks a gale. Prices are high when the valley's crop is lean. |

Here is a first year to type in. `help` lists every command, and `undo` takes back this month's work.

    varieties
    pollen
    graft D1.3 A2.3 grieve
    next
    thin B2 C2 B3 C3
    next
    thin all
    next october
    pick all
    next
    book B2.3 A1.1

The harvest books then explain each limb:

    A1.1, Laxton, year 1: 0.0 kg picked
      It had 600 of a grown limb's 600 buds, after the tree's year of rest.
      None set, as no variety that suits it flowered in reach on May 10-19.

The game saves nothing, but a seed and your moves replay it exactly. This keeps them in a file, and
carries on where you stopped. Leave with Ctrl-D, and not with `quit`.

    touch moves; { cat moves; tee -a moves; } | tmp/main --seed 2

The varieties' names are real, but their numbers are made for the game.

## What's proved

- A limb sets fruit only if a compatible variety has blossom on the same or a neighboring tree, and
  their days overlap. No variety pollinates itself.
- A limb keeps its variety until that same limb is grafted.
- In each spell of growth, a tree's apples together gain no more than its sap for that spell.
- A heavier crop after June never gives more buds. A rested tree's grown limbs make all their buds,
  and no crop leaves a limb with none.
- Nothing that happens from August to October changes next year's buds.
- A black frost sets every tree up for a full bloom, with half of one on that year's grafts.
- Prices are higher in a leaner year, and the same apples never clear less.
- Every blossom on a limb is accounted for. Cash changes only by a graft's price or a recorded sale,
  and is never negative. A job that's refused changes nothing.

## What's only tested

How much fruit sets, that thinning in June tames the swing, and that the books' totals match your
cash. So are reading commands, undo, and all that the screens and books print. Simple computer
players check that the game can be won, and that it nearly always takes both grafting and timely
thinning. Indexes and arithmetic that aren't proved safe are checked at run time.
