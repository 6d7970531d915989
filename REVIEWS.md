# Reviews

## 2027-01-08, at d00e84c: no bug found

### What I tried
- The ticket's seven cases, and the README's first year.
- 600 random leases in the built program, with some 17,000 steps undone. Each was played again
  without the undone lines, allowing for October's warning (3 below), and the replies and books were
  the same. None crashed, or printed past 80 columns.
- For every limb and year of those leases, a separate model checked the printed story: buds, days
  with pollen, the trees named as pollinators, the set, the apples' weight and price, and the reason
  on the year's page. It also added up the harvests, the cash, and what candles and hedges saved.
- Whether the first map's A1, May's frost or the valley's crop gives away the first gale, over 4,000
  seeds. None did.
- Odd input: capitals, CR LF, control codes, bytes that aren't UTF-8, a limb named or grafted twice,
  and the largest and smallest seeds and years. A line of 100,000 words, and then 50,000 rounds of
  `next` and `undo`, took 0.4 s.
- The README's file of moves: at a terminal, cut short, with `quit` in it, and from the last version.

### For the owner to decide
Each of these looks deliberate or could fairly be wanted, but could hurt a player. All use seed 2.

1. **Should more kinds of `next` be undone?** `next`, `next october`, `undo` is refused, so that
   June's thinning is gone, though the ticket says "however many months it skipped". A stray `n` in
   March loses that year's grafting in the same way. `next june` typed in June asks for next year's
   June without a warning, stops in October, and is final too. NOTES.md gives the reasons, and asks
   this as its open question.
2. **Should a kept file of moves be safer?** In three cases it doesn't carry on where I stopped.
   - It was kept before `undo` could take back a `next`. At 5e785cd, `n`, `n`, `undo`, `thin B2`,
     `n`, `pick B2` ends in September with £171.99. Now it ends in August with £150.00, so later
     moves land a month early, and nothing says that the game differs.
   - Its last line has no newline. If it ends in `thin B2` and I next type `n`, the game reads
     `thin B2n`, refuses it, and the thinning is lost.
   - It holds `quit`. Every later sitting then ends there. The README does warn of this.
3. **Should `undo` keep October's warning?** After `next`, `thin B2`, `next october`, `next`, I've
   been warned of hanging fruit. Then `next`, `pick all` ends in March with £150.00. But `pick B2`,
   `undo`, `next`, `pick all` warns again, and ends in October with £203.88. That isn't "exactly as
   if I had never typed" the picking (rule 16). NOTES.md says so, and it errs toward saving the crop.
4. **Should the hint offer `hire` when every tree is comfortable?** NOTES.md says that no hint offers
   hands when there's nothing to thin, but that's so only when the trees are bare. Type `n`,
   `thin all to 0`, `next october`, `pick all`, `n`, `n`, `thin all`, `n`. August's hint is
   "Try: thin B2, thin all, hire, or next." `thin all` finds nothing to do, and `hire` takes £150.
   I could still thin harder with `to N`, and `undo` gives the money back.
