# Endoscope Tip Cross Section

This page helps a product planner weigh a wider tool channel against a thinner endoscope. You choose cameras, lights, rinsing jets, steering wires and channels. The page packs them into the round tip, shows what each one costs in diameter, and makes a dimensioned concept sheet of the smallest tip that it found.

The built-in parts are invented, and you can add your own. There's no server, so your work is saved in the browser. The page is written in Stet, whose pages are experimental, and has been tried only in Chromium, with touch simulated.

## Running it

    stet run --watch    # serves the page, and needs Node 22.15 or later
    stet prove          # proves the claims
    stet test --scripts # runs the tests, and needs Chromium

## An example

Can a 7.00 mm gastroscope take a 3.2 mm channel? Wait for "Still searching" to go before each step.

1. Open the page for the first time. It shows the Routine gastroscope, which is 6.65 mm wide with a 2.8 mm channel.
2. Click the 3.2 mm point of the chart "Wider channel or thinner tube?". The tip becomes 7.07 mm, and the page says "No fit found within target: 0.07 mm over".
3. Open *Target and walls*, type 0.15 in *Minimum wall*, and press Enter. The tip becomes 6.97 mm, which is "0.03 mm under target".
4. Open *Concept sheet* to print the result, or to download its drawing as SVG.

Lengths below are in millimeters. A *design* is some parts with their pins, rules and walls, and a *layout* gives each part a place in a tube. A *concept* is a design with a name, a target diameter and a layout. A *feature* is one part or a pair of wires, and a part that isn't pinned is *loose*. Each part has a *tag*, such as T1 for the first tool channel.

## Rules that must always hold

1. In an accepted layout, no two parts are closer than the minimum wall, no part is in the outer wall, and every rule is met.
2. In an accepted layout, a pinned part is exactly at its pin.
3. A layout has every chosen part exactly once, at its model's size.
4. A failed search is reported as "No fit found", and never as impossible.
5. Every diameter, price and cost is for the sizes that are shown, and never for an own part's earlier size.

## What is proved, and what is only tested

A search proposes layouts, and a small judge accepts or refuses each one, measuring in whole micrometers. The first three rules above are proved, and the page checks at every addition that no two parts share a tag. The last two are only tested.

**The proofs cover the calculations, and not the page round them.** None says that a click or a key makes the right change, that the screen shows the right figure, that work is saved, or that the search ends, never panics or finds anything. Each subject below gives what's proved, and then the rules that are only tested.

The tests use the page as a planner would. They include random sessions that check the walls, pins and parts against the sheet's own figures for round parts, random typing, two tabs whose saves cross, and 1,200 steps of Undo. They read each "No fit found" back word for word, and search the text of every view for stronger phrases.

## The rules, by subject

### Layouts

These are proved:

- **Next to** means no farther apart than the minimum wall and the slack. **Opposite** means within 5° of a straight line through the axis, with both centers at least 0.25 from it. **At the rim** means within the slack of the outer wall, with the center within 5° of the named side and at least 0.25 from the axis.
- The judge accepts every layout that passes its checks of the walls, the pins and the rules. A rule that's just met passes, unless it's within 0.001° of its limit, or so near a distance's limit that whole micrometers can't show it.
- A diameter is given only for an accepted layout of exactly the chosen design, and no fit found only once its search has answered with a layout that's refused. Working out which to say never panics.
- A search's diameter is a whole hundredth. Its answer replaces a tip that fits exactly when it's a thinner accepted layout of the same design, and never changes the design.
- A missed rule's figures show the miss, even once they're rounded.
- The sheet's thinnest wall is the thinnest, and is no less than the minimum.

These are only tested:

- The angle in the proofs is 5°, and the judge refuses a wall only if it's really too thin.
- The search finds a fit, and a small one. It comes within 0.02 of the known optimum for 1, 2, 3, 5, 7 and 10 equal circles, and four seeds agree to about 0.05 on the samples.
- Diameters are rounded up, and walls down. The search leaves 2 µm to spare, so parts that would fit 5.80 exactly are reported as 5.81.
- The target doesn't limit the search. A wider tip is still shown, as "No fit found within target".
- With no fit found, the workbench shows the nearest attempt and what that missed, and there's no diameter or sheet.
- A rule's reading has the right figures, and says so if the rule is met. A figure that's beyond its limit is rounded away from it, and a part that's too near the axis is named.
- Square modules stay upright, so that the picture does.

### Changing a design

These are proved:

- An addition brings one loose part, or a pair of wires, unless that would make more than 24 parts or the pair is already there. The other parts and rules stay, and each new rule names a new part.
- A removal takes just that part or pair, and the rules that name it. The rest still fit in the same tube.
- A swap changes only that part's model, and a change to the rules or the walls changes only those.
- A pin lands where it's put, and a release frees it. No change alters any other pin.
- A jet gets a warning exactly when it has no next-to rule with any camera.

These are only tested:

- A jet comes with a rule that keeps it next to a camera, a second light goes opposite the first, and wires go opposite each other at the rim. You can add rules, and drop any rule.
- Removing a camera takes its jet's rule, even if there's another camera, and adding one gives a rule to every jet that has none. A jet's warning is on the workbench and the sheet, and refuses no layout.

### Moving, pinning and typing

It's proved that after an edit, a length field has either nothing to enter, or exactly what's in it. The browser's Undo and Redo can leave it only a text that was typed there.

These are only tested:

- Drag a part to pin it, and the rest pack around it. Escape abandons a drag. Click a part to swap it, remove it or type its place, which is measured from the tube's axis.
- With the focus on a part, the arrows move it, Enter pins or releases it, Space goes to its model and place, and Delete removes it.
- The pin button does what it offered when the press began. "Pin it here" takes a place that's still being typed, as one step for Undo, and pins nothing if that place is refused.
- A length field takes only a figure that was typed and is still in it, at Enter or when it's left. Typing that's taken back, by Ctrl+Z or by erasing what was added, changes nothing. Typing the shown figure on purpose in X or Y pins the part there.
- Once a length field has taken a figure, Ctrl+Z in it is Undo and Ctrl+Shift+Z is Redo, unless there's newer typing for them to work on.
- Any length may be typed in full-width figures, and with a comma if the browser's language writes one. A field that refuses one says what's allowed.
- A button looks disabled or busy only while it is, whatever was pressed earlier. A disabled one is dimmed, and *Search longer* has a spinner while it searches.

### Prices and costs

The catalog gives each part a *price*, which is the diameter that it would add. The chart prices each tool channel, and the *savings* price leaving out each feature. The *costs* show how the present diameter builds up.

These are proved:

- A price, or its "no fit found", is given only once a search has answered. It's the better of that answer and what's remembered of the same design. Each quoted diameter is that of an accepted layout, which is held for the click.
- A further search never makes a quoted diameter wider, or takes away its fit. It withdraws the prices only if it has found a thinner tip for the chosen parts.
- An addition's price is never negative. If the parts fit in a thinner tip with one more feature, that tip is remembered for the chosen parts too, and no price is given for the wider one.
- A design's remembered tip never gets wider or is forgotten as more are found. An answer that's compared with it comes out no wider, and never as no fit found.
- Each part is in one feature, and each feature has one cost, which isn't negative. The costs and the "Outer wall" row add up to the whole diameter.

The page checks as it runs that the layout behind an addition's price has the tip's parts, rules and walls, and more parts, and that the one behind a swap or a saving has no more parts than the tip. It also checks that a price's second search is for the same design as its first.

These are only tested:

- A click makes just the change that's offered, and gives the diameter that's quoted at that moment.
- Once the first prices are in, a second round searches each one again, four times as long. No change waits for it. A design gets its second search once, so a tip that gets thinner goes on with the round. A browser that can't start a worker skips the round, since it would hold up the page.
- The workbench and the sheet say "Still searching" until both rounds are over, even in print. Printing and *Keep* work meanwhile.
- If either round finds a thinner tip for the chosen parts, they take it, and the prices read "…" until they've been worked out again. That's no step for Undo, and changes no part, pin, rule, wall or kept concept. A drag goes on from the arrangement that it began with, and *Search longer* goes on too. The page comes to rest, and then gives every price.
- Each tab remembers the thinnest tip of each design, even one that has only been priced. Come back to the same parts, pins, rules and walls, in the same order, and the tip is no wider than it was. The prices, the costs and the chart use that tip too.
- The "Outer wall" row is the empty tube's diameter, and each feature gets its right share. That depends on what came before it, since a small part may fit in a gap for free. The costs are searched only once, so the last feature's saving can end up larger than its cost.

### The chart

These are proved:

- The chart and a swap offer exactly the catalog's models in that family, and the part's present one.
- Of the points that fit the target, "the widest" has the widest bore, with a tie to the thinner tip.
- A tip that's found for one channel is remembered for each channel that's no wider outside, if the judge accepts it in that place.
- The columns in one row don't overlap, or leave the chart.

These are only tested:

- If the channel has no rule, one that's narrower outside never shows a wider tip, even if it's made later.
- The points are in order of bore, and to scale unless they have to make room. More than nine go in two or three rows, and twenty can each be read and clicked. Own channels are lettered, with a key below, and the word "target" is at the foot.

### Own parts

These are proved:

- An own part is never a steering wire. Diameters and sides are 0.30 to 8.00, and a corner radius is 0 to half the shorter side. A channel has a bore of 0.20 to 7.00 and a liner of 0.02 to 0.50, and its outside is the bore and two liners.
- The catalog has at most 12 own parts, and no two of its names are the same, ignoring case. A part whose name and sizes are allowed is refused only for those reasons, or because the entry that's being edited has gone, as when another tab changes or deletes it.
- A refusal leaves the catalog as it was, and an edit or a deletion touches no other entry.
- An edit changes exactly those parts of a design that had the entry's old family, name and sizes. Tags, pins and rules stay.

These are only tested:

- *New part* takes all that's allowed, with sizes to 0.01. A camera or a light is round or an upright rectangle, and a jet is round. A name has 1 to 24 characters after trimming, where a letter with its accents is one. A refusal says what's allowed, and keeps what was typed.
- Making a part adds nothing to the tip, and it's then used like any other. The catalog, the sheet, its drawing and the shortlist's cards mark it "Own", and give its whole name and exact sizes.
- The drawing widens to hold long names, so it's then smaller on the sheet. It has a space for any character that an SVG file can't hold, both on the sheet and when it's downloaded.
- An edit can change anything but the family, and the open concept follows it as one step for Undo. Deleting asks first, and changes no concept. Undo and Redo never change the catalog.
- Every concept carries its own parts' names and sizes. A part that matches no entry goes on working at its size, is called "Not in the catalog", and can be swapped. A kept concept keeps its sizes, layout and diameter, whatever happens to the catalog.

### Flipping the tip

These are proved:

- *Flip left-right* changes the sign of each part's X, and the wires WL and WR trade places. *Flip top-bottom* does the same with Y, WU and WD.
- A flip is made exactly when the tip fits and the judge accepts its mirror image. Otherwise nothing changes. Only a pin or a rule can stop it, given that the two wires of a pair are alike.
- It never changes the diameter, name, target, parts, pins, rules or walls, and never moves a pinned part.
- The same flip twice leaves a concept exactly as it was, if no thinner tip arrives in between.

These are only tested:

- A refused flip gets a notice that names the pins and rules in its way. "T1 at the left rim" stops only *Flip left-right*, and a pin on the mirror's own line stops nothing. A tip with no pins, and no rule added or dropped, flips either way, and its thinnest wall stays as thick.
- Two wires trade places even if their rules have been dropped. Their pins and rules stay with their tags, so "L1 next to WL" can stop a flip. Rectangles stay upright, and text reads normally.
- A flip shows at once, with no "Packing…", even if pricing has just found a thinner tip. It's one step for Undo unless nothing moved. The sheet, its drawing and *Keep* take it, and it outlasts a reload. The prices and costs are worked out again, *Search longer* goes on, and a drag is abandoned.
- The buttons are disabled for an empty tube, during "Packing…" and when there's no fit found. They work during "Still searching".

### Keeping, replacing and Undo

*Keep* puts the open concept on a shortlist, where concepts are compared at one scale. The shortlist's *Open* replaces the open concept, and so does *Start from*, which has five sample scopes and an empty tube.

These are proved:

- A concept counts as kept only if its name, target, walls, parts, pins and rules are all in one kept concept or sample. That includes its own parts' names and sizes. Its arrangement doesn't matter, so nor does a flip.
- The code that opens a concept is called only by the code that asks about unkept work. Undo, Redo and another tab replace the concept without asking.

These are only tested:

- *Start from* and *Open* ask first, unless the open concept counts as kept. A removed part or rule is unkept work, but another order of the parts or the rules isn't.
- *Keep and replace* is offered only for an accepted layout. *Cancel* and Escape change nothing, and a replacement is one step for Undo. While the browser refuses to save the shortlist, nothing on it counts as kept, so *Keep and replace* replaces nothing.
- Undo, or Ctrl+Z, goes back through every step, however many, until a reload or work in another tab. A flip there counts as work. The question about replacing names both limits.

### Saving, and other tabs

It's proved that of two accepted layouts of one design, the one that's chosen to be saved is the thinner, and on a tie the one that's already saved.

The page checks saved work as it reads it. A design has at most 24 parts and no tag twice, its layout has a place for each part and is judged again, and own parts have names and sizes that are allowed.

These are only tested:

- The open concept, the shortlist and the own parts are saved in the browser, and shared between tabs. A notice says so if one can't be saved.
- Saved work that can't be read gets a notice, which says which of the three it is, and stays until it's dismissed. It needn't outlast a reload. Whichever can be read still opens, so concepts open without the own parts. The old text stays in the browser's storage, and moves to "concept.unread", "shortlist.unread" or "own_parts.unread" when it's saved over.
- A tab that's only left open follows the other, and never takes back its change or clears its Undo. Only a planner's change is saved under "concept", and what a search has found since is saved under "answer".

## Limits

- Remembered tips last only until a reload. After one, an earlier design may come back wider. After a reload or a flip, the same sheet may share out its costs differently.
- A tip's side doesn't last. A change or a thinner tip may move the channel to another corner, with no notice, and the Undo of a flip may then seem to do nothing. *Open* gives the thinnest tip that's remembered, which may not be arranged as its card is.
- Dropping one wire's rule can stop a flip, since the wires trade places and the other's rule still has to be met.
- Nothing names two rules that clash. "T1 at the left rim" competes with WL, and takes the gastroscope from 6.65 to 20.24.
- If a channel has to be next to a part or at the rim, a wider one may show a thinner tip, since a narrower one in its place could break that rule.
- A card doesn't give the outer wall, so two that differ only in that have the same description.
- *Keep* doesn't wait for a search. If it's pressed straight after a wall is typed, it may keep nothing, and still say "Keep". It says "Kept" even if the browser refused to save, though a notice says so.
- Undo acts on the open concept, on every screen, so it doesn't bring back a discarded card. *Put back* does, for about ten seconds.
- A tap or a click that slips by 4 pixels is a drag, and pins the part.
- While prices are coming in, Chromium may take typing back a key at a time.
- If two tabs are both worked in within a few milliseconds, the later change stands.
- A tab that still has an earlier version of the page saves as it used to, so reload it. A version from before own parts can't read a concept or a shortlist that has one.

### How far off a diameter may be

The diameter is the smallest *found*, and these figures are measurements, not bounds. They come from running both rounds outside the browser on random tips of built-in parts, some with a pin or extra rules. Each result was compared with a new search about four times as long as the second round's, and a still longer one could do better.

| | 55 tips of 5 to 14 parts | 11 tips of 15 to 23 parts |
|-|-|-|
| The first diameter, over the one at rest | up to 2.7% | up to 3.7% |
| Tips at rest that the longer search beat | 7, by up to 0.07 mm | 3, by up to 0.05 mm |
| Additions that were checked | 275 | 55 |
| First prices over 0.2 mm too high | 12, by up to 0.48 mm | 5, by up to 0.29 mm |
| Prices at rest that were too high at all | 73 | 21 |
| Prices at rest over 0.2 mm too high | 2 | none |
| The worst price at rest | 0.27 mm, or 2.3% of the diameter | 0.11 mm, or 0.8% |

**Rules that put two parts on one side of the axis can leave a price far too high, and nothing marks it.** An Akari LED was priced for 300 small tips with two extra rules each, mostly "opposite". Its first price was over 1 mm too high for 36 of them, at worst by 9.72. After the second search that was so for 2, at worst by 2.64. So wait for "Still searching" to go, and if a price still looks odd, add the part and press *Search longer*.

### How long it takes

On a machine with four cores, the second round took 5 to 8 seconds for the larger samples, and 27 for a tip of 23 parts. Pricing again after a flip took 1 to 2 seconds for the samples, and 5 for 24 parts. With 12 own channels in the catalog, a tip of 23 own parts had its first prices after 27 seconds, and came to rest after 66.

## The code

The page is in site/src. The scripts in test/ read the built page's styles in Chromium, which a page test can't do.

| Job | Files |
|-|-|
| The rules | `geometry`, `catalog`, `design`, `changes`, `layout` (the judge), `flips`, `concept`, `ranking`, `finds`, `quotes`, `drafts`, `typing`, `chart` |
| Proofs of what the judge's formulas mean | `meanings`, `points`, `spots`, `angles` |
| The search | `search`, `springs` and `descent` (those two run as Wasm), `costs` |
| Samples, figures and words | `presets`, `measures`, `units`, `wording` |
| The open concept | `studio` holds it, `saving` stores it, `steps` changes it, `history` has its Undo, and `selection` has its selected part |
| The work in the background | `searches` packs the tip, `studies` prices it, and `memory` keeps what they find |
| The rest of the page's state | `shortlist`, `own_parts`, `replacing` |
| What it shows | `app`, and views/, where `dragging` and `lengths` hold a drag and what's being typed |

Of Stet's own parts, it uses the look, icons, tabs, menus, dialog, tooltips, toasts, shortcuts, extra/undo and extra/data_table. It leaves extra/zoomable, since a drag on the drawing moves a part and the drawing scales itself, and extra/panes, since the three columns have to restack on a narrow screen.
