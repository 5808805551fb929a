# Staggered Trial Designer

This web page helps you plan a study in which clinics adopt a new practice at different times, such as a stepped-wedge trial. You paint each clinic's months as usual care, new care or unmeasured. The page gives the study's power, which is its chance of detecting the improvement that you hope for. It also shows which measurements the answer rests on, and which you could drop.

## Starting it

The page has no server. It's written in Stet, whose pages are experimental, and it has only been tried in Chromium.

    stet run --watch    # serves it at http://127.0.0.1:8080, and needs Node 22.15 or later
    stet test --scripts # the scripts in test/ need Python 3 and Chromium
    stet prove
    stet release        # writes the site to site/dist

The release works only at the top of a site, and not from a folder.

## A first study

The page opens on an example, and **Start over** brings that back. Each row of the grid is a clinic, and each cell is one of its months. Say that twelve clinics can each measure 40 people a month for seven months, and you hope to raise a rate from 30% to 42%.

1. Enter 12 for **Clinics** and 7 for **Months**. Under **Assumptions**, enter 40 for **Group size** and 42 for **With new care (%)**.
2. Choose the **Rollout** brush, and drag straight down month 4, from the top row to the bottom. Every clinic now switches in the same month, so the new care can't be told apart from the calendar. The page says that there's no estimate.
3. Drag from month 2 of the top row to month 7 of the bottom row. Two clinics now switch in each month after the first. The power is 97.2%, with 3,360 participants in 84 measurements.
4. Point at Alder Road's month 2. The readout under the grid says that without those people, 4.4% of the information is lost and the power is 96.6%. Information is a measure of precision, and a cell that holds more of it has a stronger color.
5. Under **The test**, choose **t test**, which allows for having few clinics. The power is 93.6%, on 10 degrees of freedom.
6. Open **What to drop**. It crosses out 62 measurements that you can do without and still meet the target of 80% power, which saves 2,480 participants.
7. Press **Drop the 62 crossed out**. The power is 81.2%, with 880 participants in 22 measurements.

**Share** then gives you a link to this plan, a paragraph for your protocol, or the cells as CSV.

## The rules

### Painting

- You paint by clicking or dragging, or with the arrows, Shift and Space. The Rollout brush switches each clinic where your line crosses it. A stroke is given up if the grid changes shape under it, and a press doesn't paint for half a second after a dialog closes.
- Each clinic's group size is beside its name. A study can have up to 40 clinics, 36 months and 10,000 people in a cell. Added months copy the last month, and the Clinics field copies or removes the bottom rows.
- An unmeasured cell adds no participants and no data, but it still has a care, which is copied with it. The Unmeasured brush and the drops leave that care as it was, and the other brushes make a cell measured. To change an unmeasured cell's care, paint that care and then make it unmeasured again.
- **Layouts** compares six standard designs on your clinics. Their unmeasured cells have usual care before the clinic's switch, and new care from then on, the bedding-in month included.
- Reordering the clinics never changes the result, since a clinic takes its cells along. Layouts and the Rollout brush paint by row, though, and Layouts gives out its switching months from the top down so that you can choose who goes first. In the example, moving Glen Street to the top takes Staircase from 74.5% with 1,345 people to 75.1% with 1,360.

### An effect that builds up

**Months to full effect** is a whole number from 1 to 12, and is 1 at first. Call it K. A clinic in its Nth month in a row of new care has the fraction N/K of the effect, up to the whole. Usual care has none and restarts the count, and nothing is counted before month 1.

- Unmeasured months count toward N, so leaving a cell unmeasured never changes how long a clinic has had new care. The power that the drops or the readout promise is therefore the power that you get. When K is 1, the care of an unmeasured cell changes no figure and no suggested drop.
- The result, the shading, the readout, the drops, the charts, Layouts and Earlier plans all follow K. Your improvement, the standard error and the smallest detectable improvement are of the full effect. The fourth chart has the power for each K that has an estimate, and lists those figures under it.
- When K is above 1, the result also gives what an analysis with one immediate effect would find on average, and its power. It says so if that's in the wrong direction, or if that analysis has no estimate because no month measures both kinds of care. The drops don't go by these figures.

### The estimate and the grid

- There's an estimate exactly when some month has two measured cells with different fractions of the effect. When K is 1, that means both kinds of care. The grid marks those months, and its legend says why. If there are none, the page gives no estimate and advises what to paint.
- A cell's shade and number give its share, which is the percentage of the information that's lost if that cell alone goes unmeasured. The shares needn't add up to 100. Participant totals are exact.
- The grid never relies on color alone. An unmeasured cell has a dot, new care has a folded corner whether or not it's measured, and a cell that's still building up has a bar that's filled to its fraction. The readout gives the care and the build-up too.
- In high contrast, light or dark, the grid, its legend, the brushes and the result's bar show all that they usually do. Measured cells keep their hues and shades, and dots, crosses and numbers take the theme's colors. New care has its corner even when it's crossed out.

### The power and the test

The outcome is a rate or an average. Power is the chance that a two-sided test is significant in the right direction. The test is a normal approximation at first, or a t test if you choose that.

A clinic **counts** if it's measured in some month in which another clinic is measured too. Otherwise the months' own effects absorb all that it tells us.

- The normal approximation's power is Φ(improvement / standard error − c), where c is the normal's two-sided critical value.
- The t test's power is the chance that a noncentral t is above c, where c is the two-sided critical value of Student's t and the noncentrality is the improvement over the standard error. Its degrees of freedom are the clinics that count less two, and never below one. So a study can measure 10 clinics and have 7 degrees of freedom.
- With either test, the interval is ± c standard errors, and the smallest detectable improvement is the one at which the power meets the target. That's never rounded down, and a power that misses the target is never rounded up to it.
- Every power is by the chosen test, with the degrees of freedom of the design that it's for. So the readout and the drops go by the clinics that would still count, and each layout and earlier plan goes by its own. The choice changes no standard error, share or total, nor the order of the drops.
- The main power is never higher by the t test. The analysis that ignores the build-up uses its own standard error and its own average, which may be negative, and then its small power can be higher.
- With the normal approximation, the result, the drops, the paragraph and Earlier plans warn that a power is optimistic when fewer than ten clinics count, and the result points to the t test. The warning in Layouts goes by the grid's rows.
- With the t test nothing gives that warning, and the result and the paragraph name the test and its degrees of freedom.

### What to drop

- The suggestion crosses out the least informative cells, as many as keep the target power. If the design is already short of its target, it crosses out those that together hold under 1% of the information. Those can still cost a t test degrees of freedom.
- Either way, it stops before the first drop that would both lower the clinics that count and leave fewer than ten. So it keeps ten, or as many as the design had if that was fewer. When this alone stops it, the panel says so and gives the number.
- The slider picks any other number of drops, even past those limits, and your number lasts until the ranking changes. Drops always leave an estimate, and can't be taken in the middle of a stroke.
- Drops may empty a whole clinic. "Clinics still measured" gives those that are measured, whether or not they count.
- The cells are ranked one at a time, with a new fit after each, so another set of the same size may lose less. The largest study takes a few seconds to rank, in the background.

### Typing, scrolling and Undo

- Undo and Redo, by key or by button, only ever give a plan that you had. Undo goes back 200 steps, until the page is reloaded or another tab changes the plan.
- Ctrl+Z and Ctrl+Shift+Z do what the buttons do, even in a field, and the fields then show the plan. Undo in the browser's own menus does what Ctrl+Z does. Neither does anything behind a dialog.
- If you've typed something and not entered it, or your entry was refused, Ctrl+Z takes back just that typing. Ctrl+Shift+Z gives it up and then redoes, so neither key ever enters half a number.
- Your typing is entered before a press on a slider or a cell, by mouse or by finger, and each is a step of its own for Undo. Turning the mouse's wheel over the number field that you're typing in enters it too.
- Apart from that, scrolling never changes your plan, a slider, Undo or Redo. Nor does the touch that stops the page after a flick. A tap or a sideways drag sets a slider, as one step.

### Saving and sharing

- Your plan is the grid and all the assumptions, the test included. It's saved in the browser, and is the same in every tab. If it can't be read, the page says so and shows the example.
- A link holds the whole plan. The paragraph begins with the number of clinics that are measured, and describes the build-up when K is above 1.
- The CSV is written for a spreadsheet, so it begins with a byte-order mark, and a name such as 007 or =1+1 has a ' before it. Its care column says "unmeasured" for any unmeasured cell. Its last column, months_of_new_care, has N for every cell, and 0 for usual care.

### Earlier plans

Replacing your plan never loses it unannounced. When Start over, a link or an earlier plan replaces it with a different one, it's kept whole in this browser, through reloads and for every tab.

- Five plans are kept, newest first, and a sixth pushes out the oldest. One that's already kept moves to the front. The untouched example is never kept, and a link that's declined or damaged keeps nothing.
- **Earlier plans** lists each one's clinics, months, participants, and power or "No estimate". It also names a K above 1, and a t test. It's off when none is kept.
- Picking a plan is one step for Undo, and leaves it in the list, unless it's the oldest of five and the plan that it replaces is a sixth. It's then on the screen, and is kept again if it's replaced. Undo and Redo never change the list.
- A link's question and Start over's notice say where your plan will be. If the browser can't store it, the page says so and doesn't list it. The plan is still replaced, and only Undo has the old one.
- A kept plan that can't be read is left out, and harms neither the others nor your current plan. Links, the paragraph and the CSV hold nothing of the earlier plans.

### Plans from older versions

Older saved plans, links and earlier plans all still open. One from before the t test has the normal approximation. One from before the build-up has a K of 1, and each unmeasured cell has the care of the month before, or usual care in month 1.

An old copy of the page knows less. One from before the build-up ignores K, and can't read a newer plan that has unmeasured cells. One from before the t test shows the normal approximation, and loses the choice in any plan that it saves.

## The model and its limits

A statistician should check that these choices suit the study.

- Different people are measured each month, so there are no cohorts, and each person is in the totals once. A clinic's group is the same size in every measured month.
- The estimate is by generalized least squares on the clinics' monthly averages. It has a fixed effect for each month and one treatment effect, of which each cell has a known fraction. The information is one over its variance.
- The correlation between two people at one clinic in one month is the ICC, which can be up to 0.95. Between months it stays the same (exchangeable), drops once (nested exchangeable) or fades month by month (discrete-time decay). The correlations are taken as known.
- A rate is treated as an average whose variance is the mean of p(1 − p) under usual care and under the full effect, whatever a cell's fraction. That single variance is rough when the arms are unequal. One month of twenty clinics of 18, four with new care, shows 86.4% for 10% to 25% at an ICC of 0, where each arm's own variance gives 79.3%.
- The analysis that ignores the build-up is the same fit with 0 and 1 in place of the fractions. Its standard error is the one that a K of 1 gives, so only its average is off.

## What is proved, and what is only tested

**The numbers themselves are tested, and not proved.** No proof says that a power, a standard error or a share is right, or that it's worked out from your K, group sizes and correlations. What the page passes to a rule, and what it draws or writes from the answer, are only tested too. The proofs cover calls that return.

These things are proved.

- **The grid.** A design is always a full grid whose clinics have their own ids. The three plain brushes paint their block and no other cell, and the Rollout brush measures the rows that it crosses and leaves the others alone. No stroke, layout or drop changes a clinic's name or group size. Changing the number of months or clinics keeps the cells that remain, added months copy the last, removing a clinic keeps the others, and renaming or resizing changes nothing else. What the layouts and the Rollout brush paint, and the care in added clinics, are only tested.
- **The build-up.** N and its fraction follow the rule above, and the rows that are made for the CSV have each cell's N. Neither the Unmeasured brush nor any number of drops changes a cell's care or its N. When K is 1, a measured cell's fraction goes by its own care alone. It's only tested that unmeasured care then changes no figure or drop, and that a promised power is the one that you get.
- **When there's an estimate.** There's one exactly when some month has two measured cells with different fractions. There's none if the month alone tells a measured clinic's fraction, or if all the clinics keep to one schedule of care. The analysis that ignores the build-up has one exactly when some month measures both kinds of care. It's only tested that this is exactly when least squares has an answer.
- **Unmeasured cells.** A clinic's data for the fit are its measured months, once each. Every measured cell gets a share, and no other does. Adding a wholly unmeasured clinic changes neither the estimate nor the clinics that count. It's only tested that the fit uses all those data.
- **Totals.** The totals for each care, each clinic and the whole study are whole-number sums over the measured cells. The rows that are made for the CSV have the clinic's group in each measured cell and 0 in the rest, and add up to those totals. The participants that drops would save are only tested.
- **Reordering.** Moving a clinic only reorders them. In any order, the information, the shares, the ranking of drops, the finding that ignores the build-up, the clinics that count and the totals are identical, to the last bit. It's only tested that the charts, the paragraph and the CSV's rows stay the same.
- **The test.** The clinics that count and the degrees of freedom follow the rules above, and the degrees of freedom play no part in the normal approximation. The warning is for two to nine clinics, and never for the t test. The main power is never higher by the t test, which is checked on every call by taking the lower of the two. It's only tested that this removes no more than a rounding error.
- **Rounding.** A power that misses its target is put more than 0.09 points below it before it's rounded. Printing it, and rounding the smallest detectable improvement, are only tested.
- **Taking drops.** Any number of the ranked drops, taken in order, leave an estimate and change only the dropped cells. That's checked on every call: the ranking stops before a drop that would lose the estimate, and its drops are refused if the measured clinics or K have changed. They're never refused for the design that was ranked. It's only tested that the cells that go are the crossed-out ones, that none go in the middle of a stroke, and that a double click or a held Enter drops only one set.
- **The suggestion.** By the ranking's own figures, it keeps a target that was met, or else 99% of the information. It judges each drop by the clinics that would really still count, and keeps ten, or as many as there were. Any next drop in the ranking would break one of these rules, and the clinics are given as the reason exactly when theirs alone would break. It's only tested that those figures are right, that each drop is the cheapest that's left and, on a few designs, that the ranking goes on until no more cells can go.
- **Earlier plans.** The list has at most five plans, none twice, and never the example. Keeping any other plan puts it first, unchanged, with the rest in their order. Only the fifth can be pushed out, and only by a plan that wasn't listed. Undo and Redo never keep a plan, which rests on Stet's experimental model of a page. It's only tested that plans are kept when they should be, and are stored and read back.

Everything else is only tested, including the charts, saving, links, older plans, typing, scrolling, high contrast and the rest of Undo.

- The information, the shares and the finding that ignores the build-up are compared with a slow, separate least-squares fit, on generated studies of every size and K. In a large study only some shares are compared, and four drops are shown to be the cheapest. Every drop is, in studies of 4 by 5. With a K of 1, the fit is also compared with Hussey and Hughes's formula, and with exact fractions at the extremes. The correlation is tested for every two months.
- Student's t is compared with the area under its density and with tabled values. The t test's power and smallest detectable improvement are compared with a slow integral, at every level, target and number of clinics.
- Page tests read the figures back, up to the largest study, and compare them with a separate program's. Random sessions compare the page with the slow fit after every step, and Undo and Redo with a list of the plans that came before. One test follows the first study above.
- Touch and high contrast are tested by Chromium's emulations. Undo in the browser's menus was only tried by hand.

## The code

| In site/src | What it holds |
|-|-|
| rules/ | The design, the statistics and the wording, with no vars or views. Start with design.stet, exposure.stet, estimate.stet and power.stet. |
| rules/ranking.stet, suggesting.stet, trimming.stet | The order of the drops, how many to suggest, and taking them. |
| workspace.stet, keeping.stet | The plan with its history and saving, and the earlier plans. |
| findings.stet | What the rules make of the plan. |
| background.stet, suggestions.stet, sweeping.stet | The drops and the charts, which a worker finds. |
| painter.stet, commands.stet, sharing.stet | Strokes, shortcuts and links. |
| typing.stet, gliding.stet | Typing that isn't entered yet, and the touch that stops a flick. |
| views/ | The parts of the page, with their styles. |
| driving.tests, reading.tests | The page tests' helpers. |

A file's tests are beside it. A rule that spans the page has a test file of its own, such as entering.tests or undoing.tests. The scripts in test/ drive Chromium for the two things that a page test can't set up, which are forced colors and a page that glides on after a flick.

The page uses Stet's look, icons, extra/sortable, extra/undo, and the dialog, menus, tabs, toasts, tooltips and shortcuts widgets. It leaves these parts out.

- The grid isn't an extra/data_table, whose rows can't be dragged into order or its cells painted, though it uses that package's rules for moving among cells. Earlier plans and the fourth chart's figures are short lists, with nothing to sort or search.
- Earlier plans aren't kept in a storage.slot, which would go on listing a plan that it had failed to save.
- The sliders are the browser's own, since widgets/range_slider has two thumbs. The charts are plain SVG, since Stet has no part for them.
