# The Grafted Orchard

This is a game for the terminal, played a line at a time. You have a twelve-year lease on twenty old
apple trees that bear far too much one year and almost nothing the next. You tame that swing by
grafting new varieties onto their limbs and thinning their fruit. The orchard is restored once you've
picked 1,300 kg of eating apples four years running, and the cash that you leave with is your score.

## A first year

Build the game with Stet, and start it:

    stet build
    tmp/main --seed 2

The same seed always gives the same trees and weather. Leave out `--seed` for a new orchard.

The trees run from A1 to E4, and each has three limbs, so B2.1 is the bottom limb of B2 and B2.3 is
its top. Type these lines to graft in March, thin in June and August, and pick in October:

    varieties
    pollen
    graft D1.3 A2.3 grieve
    next
    thin B2 C2 B3 C3
    next
    thin all
    next october
    pick all
    next
    book B2.3 A1.1

That brings you to the second March with £398.50. The last line asks the harvest books why two limbs
gave what they did, and they answer:

    B2.3, Laxton, year 1: 31.5 kg picked
      It had 600 of a grown limb's 600 buds, after the tree's year of rest.
      It had pollen on 8 of its 10 days, from Miller (C1, B3). So 480 set, and 120
      didn't.
      You thinned 270 in June.
      The tree's sap suits 630 apples, and was shared among 630.
      You picked 210 apples of 150 g in October, sold as fancy fruit at 63p a kilo
      for £19.84, less £2.10 in wages.

    A1.1, Laxton, year 1: 0.0 kg picked
      It had 600 of a grown limb's 600 buds, after the tree's year of rest.
      None set, as no variety that suits it flowered in reach on May 10-19.

`help` lists every command, and `quit` ends the game.

## How to play

| Month | Your work | What to weigh |
|-|-|-|
| March | `graft`, `candles`, `hedge` | New varieties are steadier and fetch more, but each needs a partner that flowers nearby on the same days. Early blossom on low limbs gets frosted. |
| June | `thin`, `hire` | What you leave now decides next year's buds. There are hours enough for only a few trees in glut, but a tamed tree is quick to keep so. |
| August | `thin`, `hire` | It still makes apples bigger, but it's too late for the buds. |
| September, October | `pick` | Waiting fattens the fruit and risks a gale. Prices are high when the valley's crop is lean. |

What you spend comes off your score:

| Command | Price | What it does |
|-|-|-|
| `graft LIMBS VARIETY` | £30 and 5 hours a limb | The limb gets a new variety, which first flowers next year. |
| `hire [N]` | £150 for a month's first hand, £300 for its second and £450 for its third | Each hand adds 40 hours, for that month alone. |
| `candles LIMBS` | £10 a tree | That spring's frost is 2°C milder on the whole tree. They're spent even if no frost comes, and do nothing against the black frost, which kills the whole crop once in every game. |
| `hedge ROWS` | £120 and 5 hours a row | From the year after next, a gale takes half its usual share in that row. Year 10 is the last for planting. |

The varieties' names are real, but their numbers are made for the game.

### Finer points

A graft's reply warns you if it leaves other limbs with no pollen. It says whether that's for this
year only, as `look` shows it, or lasts, as `pollen` does. The graft is made all the same, and you
can `undo` it until you leave March.

The map marks candles with `*`, a young hedge with `h` and a grown one with `H`. The news and each
limb's story say what they saved, and the books say what you spent.

`next MONTH` skips ahead, so `next june` in June means next year's June. It stops in October on the
way if there's fruit worth picking.

`undo` is free. It takes back this month's work, an order at a time, then the `next` that brought you
here, and so on. So from August or September you can go back to the June that you left. But a `next`
that leaves or skips March, September or October is final, since by then you've seen whether a frost
or a gale came, or the year's page in the books is finished.

A variety in `book`, as in `book cox 3`, means the limbs that have it today, whatever they had in that
year.

### Keeping a game

The game saves nothing, but a seed and your moves replay it exactly. This keeps them in a file, and
carries on where you stopped. Leave with Ctrl-D, and not with `quit`.

    touch moves; { cat moves; tee -a moves; } | tmp/main --seed 2

A file of moves must end in a newline, and replays exactly only in the version of the game that it was
played in.

## What's proved

These hold for every seed and every run of moves. What `undo` takes back counts as never having
happened. Most of the rules are written out a second time in src/rules/, with their own numbers, and
the game is proved to follow them.

The proofs are about the numbers that the game keeps. Reading what you type, and printing the reply,
are only tested.

**Work**
- A graft, a thinning or a picking is refused only for the reason that's given, and then changes
  nothing. Otherwise it's carried out, on that limb alone, for its hours and its price.
- Thinning brings a limb down to the number asked for, or as near as the hours left allow. It counts
  as early in June, and as late in August.
- A picking is written down under the month that it was made in.
- A limb keeps its variety until that same limb is grafted.
- Working out a job, a purchase or a passing month can't crash the game.

**Hands, candles and hedges**
- Each is refused only for the reason that's given, and then changes nothing. Otherwise you pay its
  price and hours once, the books put it under its own heading, and you get just that one thing.
  There's no other way to get one.
- Each month begins with its usual hours and no hands. You can hire at most three in it.
- Candles take 2°C off any frost but the black one, on their own tree alone, and are gone by the next
  March. A hedge halves a gale's share, in its own row alone, once it has stood for two winters.
- Given the same buds, candles never make a limb lose more to frost. Given the same apples, a hedge
  never makes it lose more to a gale.
- When a frost or a gale comes, what's written down as saved on each limb is its loss without the
  shelter, less its loss with it.

**Pollen**
- A limb sets fruit only if, on a day that it's in flower, a compatible variety has at least 10 open
  blossoms that the frost hasn't yet killed, on the same or a neighboring tree.
- If it has such pollen on half its days in flower, half of the blossom that the frost spared sets,
  and likewise for any other share. That's rounded down to a whole percent, and then a whole apple.

**Sap**
- The months come in order. A tree gets sap just three times a year, as June, August and September
  end, and the apples on all its limbs share it.
- The apples sold from a tree and those still on it never outweigh the sap it has had that year.
- Between your jobs, no apple leaves a tree before winter, except for the gale's share.

**Buds**
- A limb's buds in March follow from its whole tree's crop at the end of last June, unless it has
  been grafted since. Nothing that happens from August to October changes them.
- A heavier crop never gives more buds. 23 more apples on a tree always give fewer, until a limb is
  down to its last 4%.
- A year with no crop leaves a limb all its buds, and a comfortable crop (a load of 100%) at least
  40%. Twice that crop leaves at most 34%, or 4% on Miller, Bramley and Laxton. No crop takes them
  all. For a graft's first bloom, these are shares of half a grown limb's buds.
- Every game has one black frost, in year 3, 4 or 5, and nothing sets that year. The next March,
  every limb has all its buds, or half if it was grafted in the frost's year.

**Prices**
- The valley's crop follows from its last one and that year's weather, whatever you do. Every offer
  and every sale is at that crop's price.
- The same apples never earn less when the valley's crop is smaller. If it's smaller by at least 5%
  of a full crop, their price a kilo is higher.

**Books**
- Every blossom on a limb is accounted for, and every apple that's picked is in a sale.
- Your cash is always what you began with, less the spending in the books, plus the sales there. It's
  never negative.
- A sale stays in the books, unless you `undo` it in the same month.
- A year's page is that year as it stood at the end of October, with its own weather, prices and
  spending. Nothing that you type changes it afterward.
- Once the lease is over, nothing that you type changes the orchard or your cash.

**Undo**
- A `next` that leaves or skips March, September or October is final, with all that came before it.
  Nothing that you type takes you back past it.
- Every other line that changed the game can be taken back, latest first, with one `undo` each. The
  month, cash, hours, hands, orchard and books are then exactly as they were before that line.
- With no such line left, `undo` changes nothing.

The proofs take three things from the game itself: its table of each variety's days, buds and price,
its dice for the weather, and its formula for the exact number of buds, within the limits above.

## What's only tested

Tests check each of these, but no proof does.

- A typed line becomes the right jobs on the right limbs, trees or rows. That includes how far `thin`
  goes without a number, how far `next` skips, and which lines count as `undo`.
- Looking at a screen or the books changes nothing, and so leaves nothing to undo.
- `undo` gives the right reason when it can't go back, and October warns you of hanging fruit.
- The screens and books print the right things, including which trees they name as a limb's
  pollinators, and the totals that were spent and saved.
- The reasons in a limb's story account for its buds and its apples' weight.
- A graft's reply names the limbs that it leaves without pollen, and a hint offers thinning or hands
  only when a tree needs them.
- A year's weight of eating apples is added up rightly, and the orchard counts as restored after four
  good years running.
- Frosts and gales come as often as they should. The weather stays hidden until it has happened, and
  the trees don't foretell it.
- Thinning in June tames the swing over several years. Simple computer players check that the game can
  be won, and that it nearly always takes both grafting and timely thinning.
- On four seeds, players who buy no hands, candles or hedges get exactly the crops and cash that the
  tests have on record.

The code that reads your commands and prints the replies isn't proved free of crashes. A number out
of range there would stop the game.

## Working on the code

`stet prove --thorough` checks the proofs, and `stet test --thorough --scripts` runs the tests.
SPEC.md is the owner's brief. NOTES.md has the rules that must always hold, and the smaller ones that
aren't given here.

In src/, sessions.stet answers each line, once commands.stet has read it. orders.stet carries out an
order on the game in games.stet, and reports.stet says what came of it. The screens, news, hints and
books only read the game. [src/rules/](src/rules/README.md) has the rules that the proofs go by.

Each subject's tests are in one file, such as undo.tests or books/stories.tests. They share
helpers.tests, typing.tests, random_play.tests, pollen_model.tests and books/samples.tests.
test/run.sh plays whole leases in the built program.
