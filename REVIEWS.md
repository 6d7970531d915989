# Reviews

## 2027-01-08, at d00e84c: no bug found

### What I tried
- The ticket's seven cases, and the README's first year.
- 600 random leases in the built program, with some 17,000 steps undone. Each was played again
  without the undone lines, allowing for October's warning (3 below), and the replies and books were
  the same. None crashed, or printed past 80 columns.
- For every limb and year of those leases, a separate model checked the printed story: buds, days
  with pollen, the trees named as pollinators, the set, the apples' weight and price, and the reason
  on the year's page. It also added up the harvests, the cash, and what candles and hedges saved.
- Whether the first map's A1, May's frost or the valley's crop gives away the first gale, over 4,000
  seeds. None did.
- Odd input: capitals, CR LF, control codes, bytes that aren't UTF-8, a limb named or grafted twice,
  and the largest and smallest seeds and years. A line of 100,000 words, and then 50,000 rounds of
  `next` and `undo`, took 0.4 s.
- The README's file of moves: at a terminal, cut short, with `quit` in it, and from the last version.

### For the owner to decide
Each of these looks deliberate or could fairly be wanted, but could hurt a player. All use seed 2.

1. **Should more kinds of `next` be undone?** `next`, `next october`, `undo` is refused, so that
   June's thinning is gone, though the ticket says "however many months it skipped". A stray `n` in
   March loses that year's grafting in the same way. `next june` typed in June asks for next year's
   June without a warning, stops in October, and is final too. NOTES.md gives the reasons, and asks
   this as its open question.
2. **Should a kept file of moves be safer?** In three cases it doesn't carry on where I stopped.
   - It was kept before `undo` could take back a `next`. At 5e785cd, `n`, `n`, `undo`, `thin B2`,
     `n`, `pick B2` ends in September with £171.99. Now it ends in August with £150.00, so later
     moves land a month early, and nothing says that the game differs.
   - Its last line has no newline. If it ends in `thin B2` and I next type `n`, the game reads
     `thin B2n`, refuses it, and the thinning is lost.
   - It holds `quit`. Every later sitting then ends there. The README does warn of this.
3. **Should `undo` keep October's warning?** After `next`, `thin B2`, `next october`, `next`, I've
   been warned of hanging fruit. Then `next`, `pick all` ends in March with £150.00. But `pick B2`,
   `undo`, `next`, `pick all` warns again, and ends in October with £203.88. That isn't "exactly as
   if I had never typed" the picking (rule 16). NOTES.md says so, and it errs toward saving the crop.
4. **Should the hint offer `hire` when every tree is comfortable?** NOTES.md says that no hint offers
   hands when there's nothing to thin, but that's so only when the trees are bare. Type `n`,
   `thin all to 0`, `next october`, `pick all`, `n`, `n`, `thin all`, `n`. August's hint is
   "Try: thin B2, thin all, hire, or next." `thin all` finds nothing to do, and `hire` takes £150.
   I could still thin harder with `to N`, and `undo` gives the money back.

## 2027-01-08, at 1b13799, a second review: no bug found

### What I tried
The review above covers `undo` and the books' numbers, so I looked at the rest.
- 400 leases by a competent player, against a separate model of the orchard, which took only the
  trees, the weather and the year's price level from the game. It checked `map` and `look` in every
  month, both pollen maps, each way of naming limbs, the reports of grafting, thinning and picking,
  the run of good years, and the ending. All agreed, within 80 columns. 255 leases were won, 63 of
  them on the last harvest.
- Whether any tree, frost or gale gives away another, in all twelve years of 8,000 seeds. No pair was
  linked beyond chance, and nor were any three frosts or gales. June's prices were never below the
  outlook that `market` gave in March.
- NOTES.md's warning that a seed may not be winnable. Each of seeds 0 to 999 was won by one of nine
  fixed plans, which buy hands and candles.
- The last year and after it, bad options, unreadable input, output that can't be written, a line of
  100 MB, play through pipes a line at a time, and the game piped into itself.

### For the owner to decide
Each of these looks deliberate or could fairly be wanted, but could mislead a player. All use seed 2.

1. **Should a story tell of the sap that September's picking frees?** Type `n`, `thin B2 to 400`,
   `next september`, `n`, `pick B2`, `book B2.3`. Its apples are 102 g of cider fruit, for £4.48. With
   `pick B2.1 B2.2` in September, they're 110 g of table fruit, for £18.48, and count toward a good
   year. Yet both stories give the very same reasons, and say that the sap "was shared among 1,200",
   though in the second only 400 shared the autumn's. A story does tell of August's thinning on other
   limbs. NOTES.md says that the books leave out the month of picking, but not that this hides a cause.
2. **Should a young graft's story say that its age halved its buds?** Type `graft D1.3 grieve`, `n`,
   `thin D1`, `next october`, `pick all`, `n`, `n`, `book D1.3`. It "had 147 of a grown limb's 440
   buds, as the June before left its tree with a load of 100%". The load cost it only 73 of the missing
   293. With `thin D1 to 1`, it puts 220 of 440 down to "a load of 0%", which cost it none. Only the
   heading's "(half grown)" points to the real cause, so this comes close to breaking rule 10.
3. **Should `graft` warn of the harm that it does?** `undo` mends both of these, but only in that March.
   - In year 12, `graft B2 cox` takes £90 and that tree's last crop, and replies "to flower next year",
     though there is none. NOTES.md allows it, while a hedge that's too late is refused.
   - As the first line, `graft C1 bramley` takes away B1's only pollen, and so its 1,440 apples, without
     a word. The reply warns only when the graft itself would have none. `pollen` shows this loss, but
     after `graft C1 grieve` it shows B1 at 70%, and B1 still sets nothing that year. `look B1` is right.
4. **Should `book VARIETY YEAR` mean that year's limbs of the variety?** It means today's. After
   `next october`, `pick all`, `n`, `graft B2 cox`, `book laxton 1` gives 24 of year 1's 27 Laxtons, with
   no sign that any are missing, and `book cox 1` gives the other three.
5. **Should `book` say that an open year's weather is only so far?** After `next october`, `pick all`,
   `n`, `next september`, it calls year 2 "kind", just when I have to choose whether to risk a gale.
   One `next` later, which is final, it says "gale".
