# Staggered Trial Designer

A web page for planning a study in which clinics adopt a new practice at different times, such as a stepped-wedge trial. Paint each clinic's months as usual care or new care, leave some unmeasured, and it shows the chance of detecting your improvement, which cells the answer rests on, and which you could drop. It has no server. It's written in Stet, whose pages are experimental, and it has only been tried in Chromium.

    stet run --watch    # serves it at http://127.0.0.1:8080, and needs Node 22.15 or later
    stet test --scripts # the scripts in test/ need Python 3 and Chromium
    stet prove
    stet release        # writes the site to site/dist

The release works only at the top of a site, and not from a folder.

## The owner's rules

**Undo and Redo, by key or by button, only ever give a plan that she had.** In a field, Ctrl+Z and Ctrl+Shift+Z do what the buttons do, and the fields then show the plan.

- If she has typed something and not entered it, Ctrl+Z takes back just that, in that field. An entry that was refused counts as such typing.
- Ctrl+Shift+Z gives such typing up and then redoes, so that neither key ever enters half a number.
- Undo in the browser's own menus does what Ctrl+Z does. Neither does anything behind a dialog.

**Scrolling never changes her plan.** A swipe that scrolls leaves every slider, Undo and Redo as they were too, and so does the touch that stops the page after a flick. A tap or a sideways drag sets a slider, as one step. Turning a mouse's wheel over the number field that she's typing in enters what she typed.

**Her typing is entered before a press on a slider or a cell,** by mouse or by finger, and each is a step of its own for Undo.

**In high contrast, the grid shows all that it usually does,** in light and dark themes, and so do the legend, the brushes and the result's bar. Measured cells keep their hues and shades. Dots, crosses and numbers are in the theme's own colors, and new care has its corner even when it's crossed out.

**The test is a normal approximation or a t test.** The choice is under **The test**, and is saved, shared and undone like the other assumptions. It's Normal approximation at first, and in saved plans, links and earlier plans from before there was a choice. With that, every figure and suggested drop is as it was then.

- The t test's degrees of freedom are the clinics that count less two, and never below one. So a paragraph can say that 10 clinics are measured, and give 7 degrees of freedom.
- Its power is the chance that a noncentral t is above c, the two-sided critical value of Student's t. The noncentrality is the improvement over the standard error. The analysis that ignores the build-up uses its own average, which may be negative, and its own standard error.
- The normal approximation's power is Φ(improvement / standard error − c), with the normal's c. With either, the interval is ± c standard errors, and the smallest detectable is the improvement at which the power meets the target.
- **The main power is never higher by the t test than by the normal approximation.** The small power of an analysis that finds the wrong direction can be.
- Every power on the page is by the chosen test, with the degrees of freedom of the design that it's for. So the readout and the drops go by the clinics that would still count, and each Layouts card and earlier plan goes by its own.
- The choice changes no standard error, share or total, nor the order of the drops, and the suggestion keeps its rules. So in a design that's short of its target, drops that hold under 1% of the information can still cost degrees of freedom, down to ten clinics.
- With the t test, the result and the paragraph name it and its degrees of freedom, Earlier plans says "t test", and nothing warns that a power is optimistic with few clinics. With the normal approximation, the result's warning points to the t test.

**The effect can build up.** **Months to full effect** (K) is a whole number from 1 to 12, and is 1 at first. A clinic in its Nth month in a row of new care has the fraction N/K of the effect, up to the whole. Usual care has none, and restarts the count. Nothing is counted before month 1.

- The model fits these fractions as known. Her improvement, the standard error and the smallest detectable are of the full effect.
- There's an estimate exactly when some month has two measured cells with different fractions. The marked months, their legend and the advice follow that.
- The result, the shares, the readout, the drops, the charts, Layouts and Earlier plans all follow K. A fourth chart has the power for each K that has an estimate, and lists those figures under it.
- When K is above 1, the result also gives the improvement that an analysis with one immediate effect would find on average, and its power. It says so if that's in the wrong direction, or if that analysis has no estimate, as when no month measures both kinds of care. The drops don't go by these figures.
- When K is above 1, the paragraph describes the build-up, and Earlier plans names K. The CSV's last column, months_of_new_care, always has N for every cell, and 0 for usual care.

**Leaving a cell unmeasured never changes how long any clinic has had new care.** An unmeasured cell has a care, and counts toward N, though it adds no participants and no data. So the power that the drops or the readout promise is the power that she gets. When K is 1, that care changes no figure and no suggested drop.

- The Unmeasured brush and the drops leave a cell's care as it was. The other brushes make it measured. Added months and clinics copy the care too.
- In Layouts, unmeasured cells have usual care before the clinic's switch, and new care from then on, the bedding-in month included.
- In saved plans, links and earlier plans from before there was a K, it's 1, and an unmeasured cell has the care of the month before, or usual care in month 1.
- The grid shows each unmeasured cell's care, and which cells are still building up, by more than color alone. The readout gives both.

**The suggested drops keep ten clinics.** They never take the clinics that count below ten, or below what the design had if that was fewer. They're still as many as the target (or the 1% allowance) and this rule permit.

- A clinic **counts** if it's measured in some month in which another clinic is measured too. Otherwise the month effects absorb all that it tells us.
- The suggestion stops before the first ranked drop that would both lower the number that count and leave it below ten, even if the design is short of its target. When this alone stops it, the panel says so and gives the number of clinics. The slider can go further, and she can drop those cells.
- With the normal approximation, the few-clinics warning in the result, the drops, the paragraph and Earlier plans goes by the clinics that count. "Clinics still measured" and the paragraph's first sentence give those that are measured, and the warning in Layouts goes by the grid's rows.

**Replacing her plan never loses it unannounced.** It comes back exactly as it was, unless five newer ones have pushed it out.

- When Start over, a link or an earlier plan replaces her plan with a different one, the replaced plan is kept whole in this browser. It lasts through reloads, and is the same in every tab.
- Five are kept, newest first, and a sixth pushes out the oldest. One that's already kept moves to the front. The untouched example is never kept, and a link that's declined or damaged keeps nothing.
- **Earlier plans** lists each one's clinics, months, participants, and power or "No estimate", and is off when none is kept. Picking one is one step for Undo, and leaves it in the list. Undo and Redo never change the list.
- Picking the oldest of five pushes it off the list if the plan that it replaces is a sixth. It's then on the screen, and is kept again if it's replaced.
- The link's question and Start over's notice say where her plan will be. If the browser can't store it, the page says so and doesn't list it. The plan is still replaced, and only Undo has the old one.
- A kept plan that can't be read is left out, and harms neither the others nor her current plan. Links, the paragraph and the CSV hold nothing of the earlier plans.

**The Layouts cards give out switching months from the top row down,** since that's how she chooses who goes first. The rule about reordering is about the painted design.

## Using it

- **Paint** by clicking or dragging, or with the arrows, Shift and Space. The Rollout brush switches each clinic where your line crosses it, so one diagonal draws a whole wedge. A stroke is given up if the grid changes shape under it, and a press doesn't paint for half a second after a dialog closes. **Layouts** compares six standard designs on your clinics.
- **An unmeasured cell** has a dot, and new care has a folded corner whether or not it's measured. To change an unmeasured cell's care, paint that care and then make it unmeasured again. A cell in months 1 to K − 1 of new care has a bar that's filled to its fraction.
- **Enter** each clinic's group size beside its name, and the rest under **Assumptions**. The outcome can be a rate or an average.
- **A cell's shade and number** are the percentage of the information that's lost if that cell alone goes unmeasured. They needn't add up to 100.
- **What to drop** crosses out the least informative cells, as many as the target power and the rule of ten clinics allow. If the design is already short of the target, it crosses out those that together hold under 1% of the information. The slider picks any other number, which lasts until the ranking changes. They can't be dropped in the middle of a stroke.
- **Share** copies a link that holds the whole plan, or a paragraph for the protocol, or downloads the cells as CSV. That's written for a spreadsheet, so it begins with a byte-order mark, and a name such as 007 or =1+1 has a ' before it. Its care column says "unmeasured" for any unmeasured cell, whose care shows in months_of_new_care.

The plan is saved in the browser, and is the same in every tab. If it can't be read, the page says so and shows the example. A copy of the page from before there was a K ignores K, and can't read a newer plan that has unmeasured cells. One from before the t test shows the normal approximation, and loses the choice in any plan that it saves. Undo goes back 200 steps, until the page is reloaded or another tab changes the plan. A study can have up to 40 clinics, 36 months and 10,000 people in a cell, and an ICC of up to 0.95. At that size, ranking the drops takes a few seconds, in the background.

## The model

The brief leaves these open, so they're decisions, and a statistician should check that they suit her study.

- Different people are measured each month, so each counts once in the totals. There are no cohorts. A clinic's group is the same size in every measured month.
- The estimate is by generalized least squares on the clinics' monthly averages, with a fixed effect for each month and one treatment effect, of which each cell has a known fraction.
- The correlation between a clinic's months stays the same (exchangeable), drops once (nested exchangeable) or fades month by month (discrete-time decay).
- Power is the chance that a two-sided test is significant in the right direction, with known correlations. The normal approximation is optimistic when clinics are few, and below ten the page says so, as the owner's rules set out. A power that misses the target is never rounded up to it, and the smallest detectable improvement is never rounded down.
- A rate is treated as an average whose variance is the mean of p(1 − p) under usual care and the full effect, whatever a cell's fraction. That single variance is rough when the arms are unequal. One month of twenty clinics of 18, four with new care, shows 86.4% for 10% to 25% at an ICC of 0, where each arm's own variance gives 79.3%.
- The analysis that ignores the build-up is the same fit with 0 and 1 in place of the fractions. Its standard error is the one that K = 1 gives, so only its average is off.
- Drops are chosen one at a time, with a new fit after each, so another set of the same size may lose less. They may empty a whole clinic, and the panel says how many are left.

## The rules, and how each is kept

The rules are in site/src/rules, which has no vars or views. The proofs cover calls that return, and have two gaps that all the rules share. No proof says that a power, a standard error or a share is the right number, or that it's worked out from her K, group sizes and correlations. And what the page passes to a rule, and what it draws from the answer, are only tested.

| Rule | Proved | Only tested |
|-|-|-|
| If the treatment can't be separated from the calendar month, there's no estimate. | At every K, there's an estimate exactly when some month has two measured cells with different fractions. There's none if the month alone tells a measured clinic's fraction, or if all the clinics keep to one schedule of care, whatever they measure. | That this is exactly when the least-squares problem has an answer, and that the page says so, and marks those months. |
| The t test has the clinics that count less two as its degrees of freedom, and at least one. | The clinics are counted, and the degrees of freedom found from the count, as the rule says. Neither reordering nor adding a wholly unmeasured clinic changes the count. The suggestion judges each drop by the clinics that it leaves. | Student's t and the noncentral t themselves, and the power, the interval and the smallest detectable that come from them. That each part of the page is given her test and the right clinics. Saving the choice, and the words that name it. |
| The main power is never higher by the t test. | For any study, the t test's power is at most the normal approximation's. That's checked on every call, which works out both and takes the lower. | That taking the lower only ever removes a rounding error. |
| With the normal approximation, the figures are as they were before there was a t test. | Only that degrees of freedom play no part in its powers, its critical value or its smallest detectable. The few-clinics warning is for two to nine clinics, and never for the t test. | The rule itself: that the figures and the drops are the same as before, and that older plans open with the normal approximation. |
| The effect builds up in equal steps. | N is the run of new care that ends in that month, measured or not, and its fraction is N/K up to the whole. The rows that are made for the CSV have each cell's N. | That each part of the page is given her K, the bars and the readout, the fourth chart and the paragraph. |
| Leaving a cell unmeasured never changes how long any clinic has had new care. | Neither the Unmeasured brush nor any number of drops changes any cell's care or N. | That the power that the drops or the readout promise is the one that she gets. The care in Layouts and in added clinics. Saving it, and reading older plans. |
| When K is 1, the care of unmeasured cells changes nothing. | Each measured cell's fraction is then 0 or 1, by its own care alone. | That the information, the shares and the drops are the same to the last bit, ties included. |
| The result says what ignoring the build-up would find. | That analysis has an estimate exactly when some month measures both kinds of care. | Its average, its power and their words. |
| Every measured cell counts, and unmeasured cells add no data. | A clinic's data for the fit are its measured months, once each, and no others. Every measured cell gets a share, and no other cell does. Adding a wholly unmeasured clinic leaves the estimate identical, whatever its size. | That the fit uses all those data, with the fractions for her K, and agrees with a fit of the measured cells alone. |
| Participant totals are exact. | The totals for each care, each clinic and the whole study are whole-number sums over the measured cells. The rows that are made for the CSV have the clinic's group in each measured cell and 0 in the rest, and add up to those totals. | Writing those numbers into the CSV and the paragraph, and the participants that drops would save. |
| Reordering the clinics never changes the result. | For any order and any K, the information, every cell's share, the ranking of drops, the finding that ignores the build-up, the clinics that count and the totals are identical, to the last bit. Moving a clinic only reorders them. | That each figure is drawn in its own clinic's row, and that the charts, the paragraph and the CSV's rows stay the same. |
| Drops always leave an estimate, however low its power. | Taking any number of the ranked drops, in order, leaves an estimate, and changes only the dropped cells. That's checked on every call: the ranking stops before a drop that would lose the estimate, and its drops are refused if the measured clinics or K have changed since. They're never refused for the design that was ranked. | That the cells that go are the ones that were crossed out, that none go in the middle of a stroke, and that a double click or a held Enter drops only one set. |
| The suggested number of drops keeps the target. | By the ranking's own figures, a design that meets its target by her test still does after the suggested drops, and one that's short of it keeps 99% of its information. If the ranking has a next drop, that would break this rule or the rule of ten clinics. | That those figures are right, and that each drop is the cheapest that's left. On a few designs, that the ranking goes on until no more cells can go, so that the suggestion isn't too small. |
| The suggested drops keep ten clinics. | The design that's left has at least ten clinics that count, or as many as it had if that was fewer. The ranking's count after any number of drops is that of the design that's left. The clinics are the reason for stopping exactly when the next drop would break this rule and no other. | The panel's words, and that each few-clinics warning is given the right count. |
| Replacing her plan never loses it unannounced. | The list has at most five plans, none twice, and never the example. Keeping any other plan puts it first, unchanged, with the rest in their order. Only the fifth can be pushed out, and only by a plan that wasn't listed. Undo and Redo never keep a plan, which rests on Stet's experimental model of a page. | That Start over, a link and a pick each keep her plan when they should. Storing the list and reading it back, in several tabs, with a damaged plan or in a full browser. The notices, and the figures in the list. |
| A power that misses the target is never rounded up to it. | For each of the four targets, a power that misses it is put more than 0.09 points below it before rounding, so that 79.99% becomes 79.9%. | Printing it to one decimal place, and that the result, the analysis that ignores the build-up, the readout, the drops, the layouts and the paragraph each use her target. That the smallest detectable improvement meets it, as printed. |
| Undo and Redo only give a plan that she had. | Nothing. | All of it, by random sessions of keys and buttons in every field, against a list of the plans that she had. Undo in the browser's menus was only tried by hand. |
| Scrolling never changes her plan, and her typing comes before a press. | Nothing. | All of it, from each slider and a cell, with Chromium's emulated touch. |
| In high contrast, the grid shows the design. | Nothing. | All of it, by reading back pixels with Chromium's emulated light and dark themes. |

**The rule about reordering is about the painted design,** where a clinic takes its cells along. It doesn't cover what paints by row. The cards in Layouts give out switching months from the top row down, so their figures do follow the order when groups differ in size: in the example, Staircase goes from 74.5% with 1,345 people to 75.1% with 1,360 when Glen Street is moved to the top. The Rollout brush goes by row too, and the Clinics field copies or removes the bottom rows.

It's also proved that a design is always a full grid whose clinics have their own ids, that the three plain brushes paint their block and no other cell, that the Rollout brush measures the rows that it crosses and leaves the others alone, and that no stroke, layout or drop changes a clinic's name or group size. Changing the number of months or clinics keeps the cells that remain, added months copy the last, removing a clinic keeps the others, and renaming or resizing changes nothing else.

**The numbers themselves are tested, and not proved.** The information, the shares and the finding that ignores the build-up are compared with a slow, separate least-squares fit on generated studies of up to 40 clinics by 36 months, with K from 1 to 12. With K = 1, the fit is also compared with Hussey and Hughes's formula, and with exact fractions at the extremes. In a large study only some of the shares are compared, and four of the drops are shown to be the cheapest. Every drop is, in studies of 4 by 5. The correlation is tested for every two of the 36 months. Student's t is compared with the area under its density for 1 to 40 degrees of freedom, and with tabled values. The t test's power and smallest detectable are compared with a slow integral over the estimated standard error, at every level, target and number of clinics. Power, the charts, what the layouts and the Rollout brush paint, saving, links, Undo and all that's drawn are only tested. Page tests read the figures back, up to the largest study, and compare them with answers from a separate program. In random sessions, they compare the totals, the standard error and the shares with the slow fit after every step.

## The code

| In site/src | |
|-|-|
| rules/ | The design, the statistics and the wording. Start with design.stet, exposure.stet, gls.stet and trimming.stet. |
| workspace.stet | The plan, its history and its saving. |
| keeping.stet | The earlier plans, which are stored as a line of JSON each. |
| findings.stet, suggestions.stet | What the rules make of the plan. |
| painter.stet, commands.stet, sharing.stet | Strokes, shortcuts and links. |
| typing.stet | What's been typed in a field, and not yet entered. |
| gliding.stet | Telling the touch that stops a flick from a tap. |
| views/ | The parts of the page, with their styles and tests. |

The scripts in test/ drive Chromium for the two things that a page test can't set up, which are forced colors and a page that glides on after a flick.

The page uses Stet's look, icons, extra/sortable, extra/undo, and the dialog, menus, tabs, toasts, tooltips and shortcuts widgets. The grid isn't an extra/data_table, since that edits records by typing, and can't have its rows dragged into order or its cells painted. It does use that package's rules for moving among cells. Earlier plans is a list of up to five buttons, and not a table. It isn't kept in a storage.slot, which would go on listing a plan that it had failed to save. The sliders are the browser's own, since widgets/range_slider has two thumbs. Stet has no part for charts, so those are plain SVG. The fourth chart's figures are a list that wraps, and not a data_table, since there's nothing to sort or search.
