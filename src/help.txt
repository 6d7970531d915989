Work
  graft LIMBS VARIETY  March: saw off limbs, and set a new variety on them
  candles LIMBS        March: make this spring's frost 2°C milder, at £10 a
                       tree. They do nothing against a black frost
  hedge ROWS           March: halve gales from the year after next, at £120 and
                       5 hours a row. ROWS is one or more of 1 to 4, or all
  thin LIMBS [to N]    June, August: thin to a comfortable load, or to N a limb
  hire [N]             June, August: take on 1 to 3 hands, for 40 hours each. A
                       month's first costs £150, its second £300, its third £450
  pick LIMBS           September, October: pick and sell whatever pays
  next [MONTH]         move on (n for short)
  undo                 take back your last order or next, and again for more. A
                       next that leaves or skips March, September or October is
                       final
  quit

Look
  map                  every tree's varieties and load
  look LIMBS           each limb's buds, apples or worth, as they are now
  varieties            blossom times, pollen, prices and habits
  pollen [VARIETY]     where pollen is short, or where a variety would find it
  market               this year's prices
  book                 the harvests so far
  book YEAR            every limb's yield in one year
  book LIMBS [YEAR]    why those limbs gave what they did

LIMBS is one or more of these, worked in the order that you give them:
  B2.3  a limb (.1 is the bottom, .3 the top)    B2   a tree
  B     a column                                 2    a row
  2.3   the top limbs of a row                   cox  every limb of a variety
  all
