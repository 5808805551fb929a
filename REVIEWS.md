# Reviews

## 2027-01-09, of 7a9a61b

**Tried,** on the release build in Chromium. 390 generated plans, with both tests, every kind of correlation and the extremes of each field, were compared with a separate least-squares fit and t distribution: the result, every share, some readouts and Layouts cards, the fourth chart, and the drops before and after taking them. No figure was wrong. I also tried odd names and numbers, the CSV, damaged and old links, two tabs, Back, full storage, earlier plans, reordering, touch and phone widths. The largest study's drops took about 4 seconds.

### Bug

**Ctrl+Z after entering Months or Clinics brings back the number, but not her design.**

- Input: in the example, type 6 in Months and press Enter. Press Ctrl+Z, and then Tab or click elsewhere.
- Right: the example again, at 86.5%, as the Undo button gives. How it works lists Ctrl+Z as Undo, and it does undo a stroke, a drop or a removed clinic.
- Seen: Months says 12 at once, while the result stays at six months' 57.1%. On leaving the field, the grid has 12 months and 4,260 participants again, but the last six clinics never get new care, and the power is 67.9%. That plan is saved, with no notice. The Undo button can still reach hers, until a reload loses it.
- The same with 8 in Clinics gives 82.6%, with Ivy Lane, Juniper and Kingsway replaced by three copies of Harbor.

### For the owner to decide

These follow the rules as they're written, but could hurt her.

1. **The t test can say "Meets the target" for a study that misses it.** In the ticket's case 6, four clinics with a difference of 5.37 show 80.1%, and the noncentral t gives 76.7%. Only How it works says that the formula is rough, and it says "under six clinics". But with six at the 1% level, the formula's 80% and 90% are 75% and 83% by the noncentral t.
2. **Clinics that tell nothing about the treatment can raise the t test's power.** Case 6 has 16.1%. Add a second month, measured only at eight new clinics of one person each, all with usual care. Their shares are 0.0 and the standard error stays 1.00, but they count, and the power is 77.1%. This bears on README.md's question.
3. **Drops "for under 1% of the information" can cost a t test much more power.** Take one month, ten clinics of 500 and ten of 5, half of each with new care, a difference of 0.83, an SD of 10 and an ICC of 0. It's just short of its target, and ten drops are suggested, for 79.6% → 72.6%, to save 50 people. The panel does show both powers.
4. **A tab from before the t test silently takes the choice away.** Choose the t test in the example, and rename a clinic in the old tab. The new tab goes from 77.8% to 86.5% and "Meets the target".
5. **Picking the oldest of five earlier plans, and then Undo, can lose it.** If the plan that it replaced was a sixth, only Redo has it, and after a reload it's gone.
6. **A Layouts card can lack the few-clinics warning.** With 10 clinics and 36 months, Staircase has none, but once it's picked the result says "optimistic with only 8 clinics".
