# Reviews

## 2027-01-09, of 7a9a61b

**Tried,** on the release build in Chromium. 390 generated plans, with both tests, every kind of correlation and the extremes of each field, were compared with a separate least-squares fit and t distribution: the result, every share, some readouts and Layouts cards, the fourth chart, and the drops before and after taking them. No figure was wrong. I also tried odd names and numbers, the CSV, damaged and old links, two tabs, Back, full storage, earlier plans, reordering, touch and phone widths. The largest study's drops took about 4 seconds.

### Bug

**Ctrl+Z after entering Months or Clinics brings back the number, but not her design.**

- Input: in the example, type 6 in Months and press Enter. Press Ctrl+Z, and then Tab or click elsewhere.
- Right: the example again, at 86.5%, as the Undo button gives. How it works lists Ctrl+Z as Undo, and it does undo a stroke, a drop or a removed clinic.
- Seen: Months says 12 at once, while the result stays at six months' 57.1%. On leaving the field, the grid has 12 months and 4,260 participants again, but the last six clinics never get new care, and the power is 67.9%. That plan is saved, with no notice. The Undo button can still reach hers, until a reload loses it.
- The same with 8 in Clinics gives 82.6%, with Ivy Lane, Juniper and Kingsway replaced by three copies of Harbor.

### For the owner to decide

These follow the rules as they're written, but could hurt her.

1. **The t test can say "Meets the target" for a study that misses it.** In the ticket's case 6, four clinics with a difference of 5.37 show 80.1%, and the noncentral t gives 76.7%. Only How it works says that the formula is rough, and it says "under six clinics". But with six at the 1% level, the formula's 80% and 90% are 75% and 83% by the noncentral t.
2. **Clinics that tell nothing about the treatment can raise the t test's power.** Case 6 has 16.1%. Add a second month, measured only at eight new clinics of one person each, all with usual care. Their shares are 0.0 and the standard error stays 1.00, but they count, and the power is 77.1%. This bears on README.md's question.
3. **Drops "for under 1% of the information" can cost a t test much more power.** Take one month, ten clinics of 500 and ten of 5, half of each with new care, a difference of 0.83, an SD of 10 and an ICC of 0. It's just short of its target, and ten drops are suggested, for 79.6% → 72.6%, to save 50 people. The panel does show both powers.
4. **A tab from before the t test silently takes the choice away.** Choose the t test in the example, and rename a clinic in the old tab. The new tab goes from 77.8% to 86.5% and "Meets the target".
5. **Picking the oldest of five earlier plans, and then Undo, can lose it.** If the plan that it replaced was a sixth, only Redo has it, and after a reload it's gone.
6. **A Layouts card can lack the few-clinics warning.** With 10 clinics and 36 months, Staircase has none, but once it's picked the result says "optimistic with only 8 clinics".

## 2027-01-09, of 7df0eb9

**Tried,** on the release build in Chromium, where the review above didn't look. On 150 generated plans, the first three charts, the analysis that ignores the build-up, and the paragraph's power and total agreed with a separate fit. So did the power after each of 1,400 random steps by mouse and keys, in which the grid, the saved plan, Undo and the drops always matched. No figure was wrong. I also tried half-typed entries, decimal commas, a second link over the first, frozen tabs, blocked storage, a missing worker script, quick edits to the largest study, printing and widths from 360 px. Touch and high contrast were Chromium's emulations, and not real devices.

### Bugs, worst first

**1. Scrolling on a phone can change her ICC or CAC, and save it.**

- Input: open the example on a touch screen 390 px wide. Swipe straight up to scroll, with the finger starting near the left end of the ICC slider's track.
- Right: the page scrolls and the plan stays at 86.5%, as it does for a swipe that starts on a cell. The two sliders take two thirds of the screen's width, on the way down to The test and the charts.
- Seen: the page scrolls, the ICC goes from 0.05 to 0.006, and the power to 97.4%. From the middle of the track it's 0.15 and 74.3%, and from the middle of the CAC's, 0.5 and 69.4%. There's no notice. Undo recovers her value, until a reload. A plain slider in Chromium moves in the same way, but these are saved at once.

**2. Ctrl+Z in another field can cut months off her study.** This widens the bug above, which is still there.

- Input: in the example, enter 18 in Months, and pick Stepped wedge in Layouts (91.6%). Enter 0.1 as the ICC, press Ctrl+Z twice, and then Tab.
- Right: Ctrl+Z takes back the ICC and then at most the layout. The study keeps its 18 months.
- Seen: the second press skips the layout, moves the focus to Months and puts 12 there, while the grid still has 18. Tab then cuts off months 13 to 18. That saves a design that she never had, in which four clinics never switch, at 78.9%.

**3. In high contrast, the grid doesn't show the design.**

- Input: open the example with forced colors, as Windows's contrast themes set.
- Right: usual care and new care can be told apart. README.md says that new care has a folded corner, and that unmeasured cells' care and the build-up are shown "by more than color alone".
- Seen: every cell is a plain box, with its number if it has one. There's no corner, dot, bar, shade or cross, the legend's samples are blank, and every month is underlined. Grids that are all usual care, all new care and all unmeasured are the same to the pixel.

**4. A click on the ICC slider is overruled by a half-entered ICC.**

- Input: in the example, type 0.1 as the ICC without Enter, and click the slider's track at 0.28.
- Right: 0.28 and 65.2%, which a drag to there gives, with Undo going back to 0.1.
- Seen: 0.1 and 79.5%. Undo then goes to 0.28.

### For the owner to decide

1. **A rate's power is too high when the smaller arm has the rate nearer 50%.** Take one month, twenty clinics of 18, four of them with new care, 10% to 25%, and an ICC of 0. The page gives a standard error of 4.91 points, 86.4% and "Meets the target". The difference of those two rates has a standard error of 5.40, for 79.3% by the same formula. That follows README.md's model, but How it works warns only of rare events.
2. **Picking a Layouts card doesn't keep her painting.** It repaints every cell and adds nothing to Earlier plans, so after a reload her design is gone. Lowering Months or Clinics is the same, and Down and then Up in Months takes the example to 85.0%.
3. **Printing cuts off a long study.** On A4, a grid of 36 months stops at month 29.
4. **A cell's share isn't in its name for a screen reader,** which is only "Alder Road, month 1: Usual care". The readout has the share, but isn't a live region.
5. **The release works only at the top of a site.** From a folder such as /trial/, it shows only "This page did not load fully." README.md doesn't say so.
