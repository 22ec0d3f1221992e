# Endoscope Tip Cross Section

A concept configurator that packs a camera, lights, jets, steering wires and channels into an endoscope's round tip, and shows what each feature costs in diameter. The built-in parts are invented, and planners can add their own. It's a web page with no server, and saves its work in the browser. It's written in Stet, whose pages are experimental, and has been tried only in Chromium.

    stet run --watch    # serves the page, and needs Node 22.15 or later
    stet prove
    stet test --scripts # the scripts and some of the tests need Chromium

## What the owner decided

- **Every price is searched twice.** Once the first prices are in, the additions, the chart's widths and the savings are each searched again in the background, four times as long. A quoted diameter gives way only to a thinner one, and no fit found only to a fit. A click gives the diameter that's quoted at that moment. No change waits for this round. A design gets its second search once, so a tip that gets thinner goes on with the round. A browser that can't start a worker skips it, since it would hold up the page. Until both rounds are over, the workbench and the sheet say "Still searching", also in print. Printing and *Keep* work meanwhile. The costs are searched once, so the last feature's saving can end up larger than its cost.
- **A missed rule's reading shows the miss.** A distance or an angle that's beyond its limit is rounded away from that limit, and a part that's too near the axis is named.
- ***Start from* and *Open* ask first,** unless the open concept has the name, target, parts, pins, rules and walls of a kept concept or a sample. The arrangement doesn't count, and nor does the order of the parts or the rules. *Keep and replace* is offered only for an accepted layout. *Cancel* and Escape change nothing, and a replacement is one step for Undo. While the browser refuses to save the shortlist, nothing on it counts as kept, so *Keep and replace* replaces nothing.
- **A jet that has no next-to rule with any camera gets a warning** on the workbench and the sheet, which refuses no layout. Removing a camera takes its jet's rule, even if there's another camera, and adding one gives a rule to every jet that has none.
- **Saved work that can't be read gets a notice,** which says whether that's the open concept, the shortlist or the own parts, and stays until it's dismissed. It needn't outlast a reload. Whichever can be read still opens. The old text stays in the browser's storage, and moves to "concept.unread", "shortlist.unread" or "own_parts.unread" when it's saved over.
- **Remembered tips last only until a reload.** After one, the same sheet may share out its costs differently, and an earlier design may come back wider.

## Own parts

- ***New part* makes one,** in any family but steering wires, with sizes in millimeters to 0.01. A camera or light is round, or an upright rectangle with a corner radius of 0 to half its shorter side, and a jet is round. Diameters and sides are 0.30 to 8.00. A channel has a bore of 0.20 to 7.00 and a liner of 0.02 to 0.50, and its outside is the bore and two liners.
- **A name has 1 to 24 characters** after trimming, and differs from every other in the catalog, ignoring case. The catalog holds up to 12 own parts. A refusal says what's allowed, keeps what was typed and changes nothing else. The other length fields say what's allowed too.
- **It's used like any other part,** and making it adds nothing to the tip. The catalog, the sheet, its drawing and the shortlist's cards mark it "Own", and give its whole name and exact sizes.
- **The chart has every tool channel in the catalog, and the charted part itself,** in order of bore. "The widest found to fit" goes by bore, with a tie to the thinner tip. If the channel has no rule, one that's narrower outside never shows a wider tip.
- **An edit can change anything but the family.** It also changes each part of the open concept that had exactly that entry's family, name and sizes, as one step for Undo. Tags, pins and rules stay. Deleting asks first, and changes no concept. Undo and Redo never change the catalog.
- **Every concept carries its own parts' names and sizes,** and they count as work for *Start from* and *Open*. A part that matches no entry goes on working at its size, is called "Not in the catalog", and can be swapped. A kept concept keeps its sizes, layout and diameter, whatever happens to the catalog.
- **Every diameter, price and cost is for the sizes that are shown,** never for an earlier size under the same name.
- **They're saved in the browser,** and shared between tabs. They get the shortlist's notices when they can't be read or saved, and concepts open without them.

Where the ticket was silent, and the owner has since agreed:

- A letter with its accents is one character. Sizes may be typed in full-width figures, and with a comma if the browser's language writes one, as in the other length fields.
- If another tab changes or deletes an entry while it's being edited, the edit is refused.
- The chart's points are to scale unless they have to make room, and more than nine go in two or three rows. Own ones are lettered, with a key below, and the word "target" is at the foot.
- The drawing widens to hold long names, so it's smaller on the sheet.
- An earlier version of the page can't read a concept or a shortlist that has an own part.

## Flipping the tip

- ***Flip left-right* moves each part to its mirror image,** so X changes sign and Y stays, and WL and WR trade places. *Flip top-bottom* does the same with Y, and WU and WD. Every part keeps its tag, model and size, rectangles stay upright, and text reads normally.
- **A flip never changes the diameter,** and the same flip twice puts every part back exactly where it was.
- **It shows at once,** with no "Packing…", and is one step for Undo unless nothing moved. The sheet, its drawing and *Keep* take it, and it outlasts a reload. It's only an arrangement, so *Start from* and *Open* don't ask about it. A later change, or a thinner tip that turns up, may rearrange the parts.
- **The buttons are disabled** for an empty tube, during "Packing…" and when there's no fit found. They work during "Still searching".
- **A flip doesn't take pins or rules with it,** as the owner has decided. One that would move a pinned part or break a rule changes nothing, and a notice names the pins and rules that are in its way. So "T1 at the left rim" stops *Flip left-right* but not *Flip top-bottom*, and a pin on the mirror's own line stops nothing.

Where the ticket was silent, and the owner has since agreed:

- WL and WR, or WU and WD, trade places even if their rules have been dropped. Their pins and rules stay with their tags, so "L1 next to WL" can stop a flip.
- The prices and costs are worked out again from the flipped tip, as they are after a reload, so the costs may be shared out differently. That took 1 to 2 seconds for the samples, and 5 for a tip of 24 parts. *Search longer* goes on, and a drag is abandoned.
- A flip in another tab clears this tab's Undo, as other work there does.

## Two tabs, and Undo

- **A tab that's only left open follows the other,** and never takes back its change or clears its Undo. Only a planner's change is saved under "concept". What a search has found since then is saved under "answer", where the thinner of two tabs' layouts stays. A tab that still has an earlier version of the page saves as it used to, so reload it.
- **Undo goes back through every step,** however many, until a reload or work in another tab, which Undo would otherwise erase. *Replace* names both limits. If two tabs are both worked in within a few milliseconds, the later change stands.

## Using it

- **Add parts** from the catalog, which shows what each would cost before you click. *Start from* has five sample scopes and an empty tube.
- **The tip may get thinner by itself.** If either round of pricing finds that the chosen parts fit in a thinner tip, perhaps with one more feature or with a wider channel whose place theirs can take, the chosen parts take it, and the prices read "…" until they've been worked out again. That's no step for Undo, and changes no part, pin, rule, wall or kept concept. A drag goes on from the arrangement that it began with, and *Search longer* goes on too.
- **A design keeps its thinnest tip.** Come back to the same parts, pins, rules and walls, in the same order, and the tip is no wider than it was. Prices, costs and the chart use that tip too. That goes for a design that has only been priced, too. Each tab remembers them until it's reloaded.
- **Drag a part** to pin it, and the rest pack around it. Click one to swap it, remove it or type its place. With the focus on a part, the arrows move it, Enter pins or releases it, Space goes to its model and place, and Delete removes it. Escape abandons a drag, and Ctrl+Z undoes.
- **A length field takes only a figure that was typed and is still in it,** at Enter or when it's left. Typing that's taken back, by Ctrl+Z or by erasing what was added, changes nothing, but typing the shown figure on purpose in X or Y pins there. Once a field has taken a figure, Ctrl+Z in it is Undo and Ctrl+Shift+Z is Redo, unless there's newer typing for them to work on. While prices are coming in, Chromium may take typing back a key at a time.
- **The pin button does what it offered when the press began.** "Pin it here" takes a place that's still being typed, as one step for Undo, and pins nothing if that place is refused.
- **A button looks disabled or busy only while it is,** whatever was pressed earlier. A disabled one is dimmed, and *Search longer* has a spinner while it's searching.
- **Set rules:** next to, opposite, or at the rim. A jet comes with a rule that keeps it beside a lens, a second light goes opposite the first, and wires go opposite each other at the rim. Any rule can be dropped.
- **Read the costs:** how the diameter builds up, the tip for each width of tool channel, and what leaving out each feature would save.
- **Print the concept sheet,** or download its drawing as SVG. The drawing has a space for any character of a name that such a file can't hold. *Keep* puts a concept on a shortlist, where they're compared at one scale.

## Limits

- **Dropping one wire's rule can stop a flip,** since the wires trade places and the other's rule still has to be met.
- **A tip's side doesn't last.** A change or a thinner tip may move the channel to another corner, with no notice, and the Undo of a flip may then seem to do nothing. *Open* gives the thinnest tip that's remembered, which may not be arranged as its card is.
- **Nothing marks a price that's far too high** (see "How far off it may be"), or names two rules that clash. "T1 at the left rim" competes with WL, and takes the gastroscope from 6.65 to 20.24 mm.
- **A card doesn't give the outer wall,** so two that differ only in that have the same description.
- ***Keep* doesn't wait for a search.** Pressed straight after typing a wall, it may keep nothing, and still say "Keep". It says "Kept" even if the browser refused to save, though a notice says so.
- **Undo doesn't bring back a discarded card.** It acts on the open concept, on every screen. *Put back* lasts about ten seconds.
- **A tap or a click that slips by 4 pixels is a drag,** and pins the part.

## The rules that it keeps

A search proposes layouts, and a small judge accepts or refuses each one, measuring in whole micrometers. Saved layouts are judged again when they're loaded.

**The proofs cover the calculations, and not the page round them.** None says that a click or a key makes the right change, that the screen shows the right figure, that work is saved, or that the search ends, never panics or finds anything. Those are only tested.

**Proved of a layout**

- In an accepted layout, no two parts are closer than the minimum wall, and none is in the outer wall. Each part has its model's size. For an own part, that's the size that the concept carries.
- In an accepted layout, every pinned part is exactly at its pin, and every rule is met.
- A layout has every chosen part exactly once. That no two share a tag is checked at every addition.
- The judge accepts every layout that passes its checks of the walls, the pins and the rules.
- Next to, opposite and at the rim mean what's said under "Where the brief was silent". A rule that's just met passes, unless it's within 0.001° of its limit, or so near a distance's limit that whole micrometers can't show it. That the angle in the proofs is 5° is only tested.
- A missed rule's figures show the miss, even once they're rounded.
- The sheet's thinnest wall is the thinnest, and is no less than the minimum.

**Proved of a change**

- A pin lands where it's put, and a release frees it. No change alters any other pin.
- An addition brings one loose part, or a pair of wires, unless that would make more than 24 parts or the pair is already there. The other parts and rules stay, and each new rule names a new part.
- A removal takes just that part or pair, and the rules that name it. The rest still fit in the same tube.
- A swap changes only that part's model, and a change to the rules or the walls changes only those.
- Editing an own part changes exactly the parts that had its old family, name and sizes. Tags, pins and rules stay.
- A jet gets a warning exactly when it has no next-to rule with any camera.

**Proved of a flip**

- A flip changes the sign of each part's X, or of its Y, and the two wires that change sides trade places.
- It's made exactly when the tip fits and the judge accepts its mirror image. Otherwise nothing changes.
- It never changes the diameter, name, target, parts, pins, rules or walls, and never moves a pinned part.
- The same flip twice leaves a concept exactly as it was, if no thinner tip arrives in between.
- Only a pin or a rule can stop a flip, given that the two wires of a pair are alike.

**Proved of own parts and the chart**

- The catalog has at most 12 own parts, and no two of its names are the same, ignoring case. A part whose name and sizes are allowed is refused only for those reasons, or because the entry that's being edited has gone.
- A refusal leaves the catalog as it was, and an edit or a deletion touches no other entry.
- An own part is never a steering wire, and its sizes are within their limits. A channel is as wide as its bore and two liners.
- A swap and the chart offer exactly the catalog's models in that family, and the part's present one.
- Of the chart's points that fit the target, "the widest" has the widest bore, with a tie to the thinner tip.
- The columns in one row of the chart don't overlap, or leave the chart.

**Proved of Start from and Open**

- A concept counts as kept only if its name, target, walls, parts, pins and rules are all in one kept concept or sample. Its arrangement doesn't matter. That a removed part or rule counts as unkept work is only tested.
- The code that opens a concept is called only by the code that asks about unkept work. That it asks at the right times and obeys the answer is only tested. Undo, Redo and another tab replace the concept without asking.

**Proved of diameters, prices and costs**

- A diameter is given only for an accepted layout of exactly the chosen design, and no fit found only once its search has answered with a layout that's refused. Working out which to say never panics.
- A search's diameter is a whole hundredth of a millimeter.
- A search's answer replaces a tip that fits exactly when it's a thinner accepted layout of the same design. It never changes the design.
- A price, or its "no fit found", is given only once a search has answered. It's the better of that answer and what's remembered of the same design.
- Each quoted diameter is that of an accepted layout, which is held for the click. That this layout has just the change that's offered is only tested.
- A further search never makes a quoted diameter wider, or takes away its fit. It withdraws the prices only if it has found a thinner tip for the chosen parts.
- An addition's price is never negative. If the parts fit in a thinner tip with one more feature, that tip is remembered for the chosen parts too, and no price is given for the wider one.
- A tip that's found for one channel is remembered for each channel that's no wider outside, if the judge accepts it in that place. That this is done for every channel on the chart is only tested.
- A design's remembered tip never gets wider or is forgotten as more are found. An answer that's compared with it comes out no wider, and never as no fit found.
- Each part is in one feature, and each feature has one cost, which isn't negative. The costs and the "Outer wall" row add up to the whole diameter. That this row is the empty tube's diameter, and that each feature gets its right share, are only tested.

**Proved of typing and of two tabs**

- After an edit, a length field has either nothing to enter, or exactly what's in it. The browser's Undo and Redo can leave it only a text that was typed there. Telling which kind of edit it was, and entering the figure, are only tested.
- Of two accepted layouts of one design, the one that's chosen to be saved is the thinner, and on a tie the one that's already saved. That a search never saves over the concept itself is only tested.

**Checked as it runs**

- Saved own parts, in the catalog or in a concept, have sizes and names that are allowed.
- A saved design has at most 24 parts and no tag twice, and its layout has a place for each part.
- The layout behind an addition's price has the tip's parts, rules and walls, and more parts. That behind a swap or a saving has no more parts than the tip. A price's second search is for the same design as its first.

**Only tested**

- A failed search reads "No fit found", never "impossible", on the workbench, the prices, the chart, the sheet and the shortlist. Each is read back word for word, and the text of every view is searched for a list of stronger phrases. The workbench shows the nearest attempt and what that missed, and there's no diameter or sheet.
- The search finds a fit, and a small one. It comes within 0.02 mm of the known optimum for 1, 2, 3, 5, 7 and 10 equal circles, and four seeds agree to about 0.05 mm on the samples.
- The judge refuses a wall only if it's really too thin.
- A reading's words have the right figures, and a rule that's met reads as met.
- A jet, a second light and a pair of wires bring the right rules.
- A click takes the layout that was quoted.
- The second round starts after the first, covers every price and holds up no change, and "Still searching" shows until it's over.
- The warnings and the notice are shown, and the old text of unreadable work is kept.
- The page moves to a thinner tip that pricing finds, comes to rest, and then gives every price.
- The page remembers each tip that it leaves, and compares every diameter, price, saving and cost with those.
- The chart never falls as the channel's outside widens, if the channel has no rule, even for one that's made later. Twenty points can each be read and clicked.
- The form reads what's typed into the right sizes, takes all that's allowed, and says what's allowed of the rest.
- Deleting asks first, Undo leaves the catalog alone, and the catalog leaves kept concepts alone.
- No figure for an own part's earlier size stays on the screen. Prices and tips are remembered by design, and a design holds its sizes.
- A tip with no pins, and no rule added or dropped, flips either way, and its thinnest wall stays as thick. Dropping one wire's rule can stop a flip. The buttons make the right flip, even if pricing has just found a thinner tip, and a refusal names what's in the way.
- Through random sessions with round parts, the sheet's own figures have each part once, at its pin and a wall from the rest.
- Through drawn sessions in two tabs whose saves cross, the one that's left open follows, and takes no change or step of Undo. Undo goes back through 1,200 steps.
- Through drawn typing, Ctrl+Z and ways of leaving it, X takes just what was typed and is still there. The pin button does what it offered, by mouse or touch.
- Through a press of every kind of button, a button is dimmed only while it's disabled, and has a spinner only while it's busy. No control's colors or opacity depend on what was pressed earlier.
- The downloaded drawing has only characters that XML allows, with names that hold every ASCII control character and those at the edges of XML's ranges.
- Everything else that the page draws and does, including dragging and saving.

**How far off it may be**

The diameter is the smallest *found*, and these figures are measurements, not bounds. They come from running both rounds outside the browser on drawn tips, some with a pin or extra rules. Each result was compared with a new search of 4,000 tries, about four times the second round's. A still longer one could do better.

| | 55 tips of 5 to 14 parts | 11 tips of 15 to 23 parts |
|-|-|-|
| The first diameter, over the one at rest | up to 2.7% | up to 3.7% |
| Tips at rest that the longer search beat | 7, by up to 0.07 mm | 3, by up to 0.05 mm |
| Additions that were checked | 275 | 55 |
| First prices over 0.2 mm too high | 12, by up to 0.48 mm | 5, by up to 0.29 mm |
| Prices at rest that were too high at all | 73 | 21 |
| Prices at rest over 0.2 mm too high | 2 | none |
| The worst price at rest | 0.27 mm, or 2.3% of the diameter | 0.11 mm, or 0.8% |

**Rules that put two parts on one side of the axis can still leave a price far too high.** An Akari LED was priced for 300 small tips with two extra rules each, mostly "opposite". Its first price was over 1 mm too high for 36 of them, at worst by 9.72 mm. After the second search that was so for 2, at worst by 2.64 mm. So wait for "Still searching" to go, and if a price still looks odd, add the part and press *Search longer*.

On a machine with four cores, the second round took 5 to 8 seconds for the larger samples, and 27 for a tip of 23 parts. With 12 own channels in the catalog, a tip of 23 own parts had its first prices after 27 seconds, and came to rest after 66. The table is for built-in parts only.

The savings and the chart get the same two searches, and the costs get one. If a channel has to be next to a part or at the rim, a wider one may show a thinner tip, since a narrower one in its place could break that rule.

## Where the brief was silent

- **Next to** means no farther apart than the minimum wall and the slack. **Opposite** means within 5° of a straight line through the axis, with both centers at least 0.25 mm from it. **At the rim** means within the slack of the outer wall, with its center within 5° of the named side and at least 0.25 mm from the axis.
- Square modules stay upright, so that the picture does. A pin is measured from the tube's axis.
- A feature's cost depends on what came before it, since a small part may fit in a gap for free.
- Diameters are rounded up to 0.01 mm, and walls down. The search leaves 2 µm to spare, so parts that would fit 5.80 mm exactly are reported as 5.81.
- The target doesn't limit the search. A tip that's wider is still shown, as "No fit found within target".
- A tip holds up to 24 parts.

## The code

All of it is in site/src. The scripts in test/ read the built page's styles in Chromium, which a page test can't do.

| | |
|-|-|
| The rules | `geometry`, `catalog`, `design`, `changes`, `layout` (the judge), `flips`, `concept`, `finds`, `quotes`, `drafts`, `typing`, `chart` |
| Proofs of what the judge's formulas mean | `meanings`, `points`, `spots`, `angles` |
| The search | `search`, `springs` and `descent` (those two run as Wasm), `costs` |
| Samples, figures and words | `presets`, `measures`, `units`, `wording` |
| The page's state | `studio`, `studies`, `shortlist`, `own_parts`, `replacing` |
| What it shows | `app`, and views/ |

Of Stet's own parts, it uses the look, icons, tabs, menus, dialog, tooltips, toasts, shortcuts, extra/undo and extra/data_table. It leaves extra/zoomable, since a drag on the drawing moves a part and the drawing scales itself, and extra/panes, since the three columns have to restack on a narrow screen.
