# The Grafted Orchard

A game for the terminal, played a line at a time. You have a twelve-year lease on twenty old apple
trees that bear far too much one year and almost nothing the next. Restore them by picking 1,300 kg
of eating apples four years running. The cash that you leave with is your score.

    stet build
    tmp/main             # a new orchard
    tmp/main --seed 2    # the same seed always gives the same trees and weather

## A year in the orchard

| Month | Your work | What to weigh |
|-|-|-|
| March | `graft`, `candles`, `hedge` | New varieties are steadier and fetch more, but each needs a partner that flowers nearby on the same days. Early blossom on low limbs gets frosted. |
| June | `thin`, `hire` | What you leave now decides next year's buds. There are hours enough for only a few trees in glut, but a tamed tree is quick to keep so. |
| August | `thin`, `hire` | It still makes apples bigger, but it's too late for the buds. |
| September, October | `pick` | Waiting fattens the fruit and risks a gale. Prices are high when the valley's crop is lean. |

What you spend comes off your score:

| Command | Price | What you get |
|-|-|-|
| `graft LIMBS VARIETY` | £30 and 5 hours a limb | A new variety, which first flowers next year. |
| `hire [N]` | £150 for a month's first hand, £300 for its second and £450 for its third | 40 more hours from each, for that month alone. |
| `candles LIMBS` | £10 a tree | That spring's frost is 2°C milder on the whole tree. They're spent even if no frost comes, and do nothing against the black frost. |
| `hedge ROWS` | £120 and 5 hours a row | From the year after next, a gale takes half its usual share in that row. Year 10 is the last for planting. |

The map marks candles with `*`, a young hedge with `h` and a grown one with `H`. The news and each
limb's story say what they saved, and the books say what you spent.

`undo` is free. It takes back this month's work, an order at a time, then the `next` that brought you
here, and so on. So from August or September you can go back to the June that you left. But a `next`
that leaves or skips March, September or October is final, since by then you've seen whether a frost
or a gale came, or the year's page in the books is finished.

Here is a first year to type in. `help` lists every command.

    varieties
    pollen
    graft D1.3 A2.3 grieve
    next
    thin B2 C2 B3 C3
    next
    thin all
    next october
    pick all
    next
    book B2.3 A1.1

The harvest books then explain each limb:

    A1.1, Laxton, year 1: 0.0 kg picked
      It had 600 of a grown limb's 600 buds, after the tree's year of rest.
      None set, as no variety that suits it flowered in reach on May 10-19.

The game saves nothing, but a seed and your moves replay it exactly. This keeps them in a file, and
carries on where you stopped. Leave with Ctrl-D, and not with `quit`.

    touch moves; { cat moves; tee -a moves; } | tmp/main --seed 2

The varieties' names are real, but their numbers are made for the game.

## What's proved

These hold for every seed and every run of moves. Most of the rules are written out a second time
in src/rules/, with their own numbers, and the game is proved to follow them.

**Work**
- A graft, a thinning or a picking is refused only for the reason that's given, and then changes
  nothing. Otherwise it's carried out, on that limb alone, for its hours and its price.
- Thinning takes off the number asked for, or as many as the hours left allow. It counts as early in
  June, and as late in August.
- A limb keeps its variety until that same limb is grafted.
- No job, no purchase and no passing month can crash.

**Hands, candles and hedges**
- Each is refused only for the reason that's given, and then changes nothing. Otherwise you pay its
  price and hours once, the books put it under its own heading, and you get just that one thing.
  There's no other way to get one.
- Each month begins with its usual hours and no hands, and can have at most three.
- Candles take 2°C off any frost but the black one, on their own tree alone, and are gone by the next
  March. A hedge halves a gale's share, in its own row alone, once it has stood for two winters.
- Given the same buds, candles never make a limb lose more to frost. Given the same apples, a hedge
  never makes it lose more to a gale.
- When a frost or a gale comes, what's written down as saved on each limb is its loss without the
  shelter, less its loss with it.

**Pollen**
- A limb sets fruit only if, on a day that it's in flower, a compatible variety has at least 10 open
  blossoms that the frost hasn't killed, on the same or a neighboring tree.
- Its live blossom sets for the share of its days that had such pollen, rounded down to a whole
  percent, and then to a whole apple.

**Sap**
- The months come in order, and a year gives each tree each spell's sap once, shared among the
  apples on all its limbs. What a tree sells and still carries never outweighs the sap it has had.
- Between your jobs, no apple leaves a tree before winter, except for the gale's share.

**Buds**
- Each March's buds are those that the tree's crop after last June allows, on every limb that
  hasn't been grafted since. Nothing that happens from August to October changes them.
- A heavier crop never gives more buds. 23 more apples on a tree always give fewer, until a limb is
  down to its last 4%.
- Twice a comfortable crop leaves any variety at most 34% of its buds, and the old ones 4%. A
  comfortable crop leaves at least 40%, and a year's rest all of them. A limb always keeps a few.
  For a graft's first bloom, these are shares of half a grown limb's buds.
- Every game has one black frost, in year 3, 4 or 5, and nothing sets that year. The next March,
  every limb has all its buds, or half if it was grafted in the frost's year.

**Prices**
- The valley's crop follows from its last one and that year's weather, whatever you do. Every offer
  and every sale is at that crop's price.
- The same apples never clear less in a leaner year, and their price a kilo is higher if the
  valley's crop is at least 5 points smaller.

**Books**
- Every blossom on a limb is accounted for, and every apple that's picked is in a sale.
- Your cash is always what you began with, less the spending in the books, plus the sales there. It's
  never negative.
- A sale stays in the books, unless you `undo` it in the same month.
- A year's page is that year as it stood at the end of October, with its own weather, prices and
  spending. Nothing that you type changes it afterward.
- Once the lease is over, nothing that you type changes the orchard or your cash.

**Undo**
- While the lease lasts, `undo` puts the game back exactly as it stood before the latest step. With no
  step left, it changes nothing in the game.
- Any other line is one step if it changes the game, and none if it doesn't.
- Steps are kept until March, September or October ends, and no longer. Nothing that you type takes
  you back into one of those months once it has ended.

The proofs are about the numbers that the game keeps, and not the words that it prints. They take
each variety's days, buds and price from the game's own table, and each year's weather from the
game's own dice.

## What's only tested

- That a typed line becomes the right jobs on the right limbs, trees or rows, how far `thin` goes
  without a number, how far `next` skips, and which lines count as `undo`.
- The reason that `undo` gives when it can't go back, and October's warning about hanging fruit.
- All that the screens and books print, including which trees they name as a limb's pollinators, and
  the totals that were spent and saved.
- That a game with no hands, candles or hedges has the crops and cash that it had before they were
  for sale.
- A year's weight of eating apples, and when the orchard counts as restored.
- How often frosts and gales come, that the weather stays hidden until it has happened, and that the
  trees don't foretell it.
- That thinning in June tames the swing over several years. Simple computer players check that the
  game can be won, and that it nearly always takes both grafting and timely thinning.

In the commands, screens and books, indexes and arithmetic that aren't proved safe are checked at
run time.
