# Endoscope Tip Cross Section

A concept configurator that packs a camera, lights, jets, steering wires and channels into an endoscope's round tip, and shows what each feature costs in diameter. All the parts are invented. It's a web page with no server, and saves its work in the browser. It's written in Stet, whose pages are experimental, and has been tried only in Chromium.

    stet run --watch    # serves the page, and needs Node 22.15 or later
    stet prove
    stet test           # some of the tests need Chromium

## What the owner decided

- **Every price is searched twice.** Once the first prices are in, the additions, the chart's widths and the savings are each searched again in the background, four times as long. A quoted diameter gives way only to a thinner one, and no fit found only to a fit. A click gives the diameter that's quoted at that moment. No change waits for this round. Until both rounds are over, the workbench and the sheet say "Still searching", also in print. Printing and *Keep* work meanwhile.
- **A missed rule's reading shows the miss.** A distance or an angle that's beyond its limit is rounded away from that limit, and a part that's too near the axis is named.
- ***Start from* and *Open* ask first,** unless the open concept has the name, target, parts, pins, rules and walls of a kept concept or a sample. The arrangement doesn't count, and nor does the order of the parts or the rules. *Keep and replace* is offered only for an accepted layout. *Cancel* and Escape change nothing, and a replacement is one step for Undo. While the browser refuses to save the shortlist, nothing on it counts as kept, so *Keep and replace* replaces nothing.
- **A jet that has no next-to rule with any camera gets a warning** on the workbench and the sheet, which refuses no layout. Removing a camera takes its jet's rule, even if there's another camera, and adding one gives a rule to every jet that has none.
- **Saved work that can't be read gets a notice,** which says whether that's the open concept, the shortlist or both, and stays until it's dismissed. Whichever can be read still opens. The old text stays in the browser's storage, and moves to "concept.unread" or "shortlist.unread" when it's saved over.
- **Remembered tips last only until a reload.** After one, the same sheet may share out its costs differently, and an earlier design may come back wider.

## Using it

- **Add parts** from the catalog, which shows what each would cost before you click. *Start from* has five sample scopes and an empty tube.
- **The tip may get thinner by itself.** If pricing finds that the chosen parts fit in a thinner tip with one more feature, or with a wider channel whose place theirs can take, the chosen parts take it, and the prices read "…" until they've been worked out again. That's no step for Undo, and changes no part, pin, rule, wall or kept concept. A drag goes on from the arrangement that it began with, and *Search longer* goes on too.
- **A design keeps its thinnest tip.** Come back to the same parts, pins, rules and walls, in the same order, and the tip is no wider than it was. Prices, costs and the chart use that tip too. Each tab remembers them until it's reloaded.
- **Drag a part** to pin it, and the rest pack around it. Click one to swap it, remove it or type its place. With the focus on a part, the arrows move it, Enter pins or releases it, Space goes to its model and place, and Delete removes it. Escape abandons a drag, and Ctrl+Z undoes.
- **Set rules:** next to, opposite, or at the rim. A jet comes with a rule that keeps it beside a lens, a second light goes opposite the first, and wires go opposite each other at the rim. Any rule can be dropped.
- **Read the costs:** how the diameter builds up, the tip for each width of tool channel, and what leaving out each feature would save.
- **Print the concept sheet,** or download its drawing as SVG. *Keep* puts a concept on a shortlist, where they're compared at one scale.

## The rules that it keeps

A search in floating point proposes layouts, and a small judge in whole micrometers accepts or refuses each one. Saved layouts are judged again when they're loaded.

**Proved of a layout**

- In an accepted layout, no point of one part is closer than the minimum wall to any point of another, and none is in the outer wall. Points are on a grid of micrometers, and each part has the size that the catalog gives.
- In an accepted layout, every pinned part is exactly at its pin.
- A layout lists every part of its design exactly once, and no two parts share a tag.
- The judge accepts a proposal exactly when it passes the checks of its walls, its pins and every rule.
- A rule that passes means what's said under "Where the brief was silent". One that's met in that sense passes, even at its limit, unless that's by an angle over 4.999°, or a distance that no point of the grid is within. The proofs give 5° and 4.999° by their cosines, and those two numbers are only tested.
- The figures that are worked out for a missed rule are never all within its limits, even when they're rounded as the page rounds them.
- The thinnest wall that's worked out for the sheet is the thinnest, and in an accepted layout it's no less than the minimum.

**Proved of a change**

- A pin lands where it's put, and a release frees it. No change, including a removal, alters a pin that it isn't about.
- An addition brings one loose part of its model, or two wires, unless there's no room among the 24 or that pair is already there. The other parts and rules stay, and each new rule names a new part.
- A removal takes just that part or pair, and the rules that name it. What's left of an accepted layout is accepted, in the same tube.
- A swap changes only that part's model, and a change to the rules or the walls changes only those.
- The jets that are listed for a warning are exactly those that have no next-to rule with any camera.

**Proved of Start from and Open**

- A concept counts as kept only if its name, target, walls, parts, pins and rules are all in one kept concept or sample. One that differs from a kept concept only in its arrangement does count.
- No handler opens a concept except through the one function that asks. That it asks at the right times and obeys the answer is only tested, and so is that having fewer parts or rules is work too.

**Proved of verdicts, prices and costs**

- Once the search for exactly the chosen design has answered, the verdict is its diameter if the judge accepts it, and no fit found if not. Until then it's neither. Working out a verdict never panics.
- A search's diameter is a whole hundredth of a millimeter.
- A search's answer replaces an accepted tip exactly when it's a thinner accepted layout of the same design, and it never changes the design.
- A price, whether a diameter or no fit found, comes only from an answer that was recorded for that change to that tip.
- An addition is never quoted a diameter below the tip's own, so its price isn't negative.
- Each tip that's priced with one more feature yields an accepted layout of the chosen design that's no wider. Those are remembered until a reload, and no price is given for a tip that's wider than one of them.
- A tip that's found for one width of channel is remembered for each narrower one that the judge accepts in its place.
- A remembered tip gives way only to one that's no wider. Once an answer has been compared with what's remembered, it's no wider than that design's remembered tip, and isn't a miss if there is one.
- Each part is in one feature, and each feature has one cost, which isn't negative. The empty tube and the costs add up to the whole diameter.

The proofs stop at those values. None says that a click makes the right change, that a view shows what it's given, or that the search ends, never panics or finds anything.

**Checked as it runs**

- A new part's tag isn't taken. That's checked at every addition, and the proof that tags differ relies on it.
- A saved design has at most 24 parts and no tag twice, and its layout has a place for each part.
- An answer that's recorded as an addition's price has the tip's own parts, rules and walls.

**Only tested**

- A failed search reads "No fit found", never "impossible", on the workbench, the prices, the chart, the sheet and the shortlist. Each is read back word for word, and the text of every view is searched for a list of stronger phrases. The workbench shows the nearest attempt and what that missed, and there's no diameter or sheet.
- The search finds a fit, and a small one. It comes within 0.02 mm of the known optimum for 1, 2, 3, 5, 7 and 10 equal circles, and four seeds agree to about 0.05 mm on the samples.
- The judge refuses a wall only if it's really too thin.
- A reading's words have the right figures, and a rule that's met reads as met.
- A jet, a second light and a pair of wires bring the right rules.
- Each cost is the right one, and a quoted price is what the change costs at first.
- The page moves to a thinner tip that pricing finds, comes to rest, and then gives every price.
- The page remembers each tip that it leaves, and compares every diameter, price, saving and cost with those.
- The chart never falls as the channel widens, if the channel has no rule.
- Through random sessions with round parts, the sheet's own figures have each part once, at its pin and a wall from the rest.
- Everything else that the page draws and does, including dragging, Undo, saving and two tabs at once.

**How far off it may be**

The diameter is the smallest *found*, and these figures are measurements, not bounds. The first one shown has been almost 7% wider than one found later. Once the prices were in, further searching has still gained 0.13 mm on a tip of 12 parts, and 0.23 mm, or 2.2%, on one of 14. A full tip of 24 has no additions to price, so only the chart's searches make it thinner by itself.

**A price can be far too high, even by the whole of it.** It comes from one ordinary search. The click gives that diameter, and the tip may then get thinner, but not wider. Of 332 additions to 66 tips of 5 to 14 parts, 255 came to rest at their price, and 22 at more than 0.2 mm below it. The worst were 0.59 mm too high, or 6.6% of the diameter. Of 27 additions to tips of 15 to 23 parts, a longer search beat 22 prices, and 4 by more than 0.2 mm. The worst was 0.43 mm, or 3.5%.

For instance, start from Two-channel therapeutic, pin C1 at −0.90, 1.90 before the prices are in, and add a Hotaru Bright. At 8.86 a Hitomi Nano is priced +0.74, but with it the tip rests at 9.01. A Hotaru Slim is priced +0.39, and turns out to be free. So before you give up on a part, add it, wait for the prices and press *Search longer*.

The costs, the savings and the chart come from the same kind of search. If a channel has to be next to a part or at the rim, a wider one may show a thinner tip, since a narrower one in its place could break that rule.

## Where the brief was silent

- **Next to** means no farther apart than the minimum wall and the slack. **Opposite** means within 5° of a straight line through the axis, with both centers at least 0.25 mm from it. **At the rim** means within the slack of the outer wall, with its center within 5° of the named side and at least 0.25 mm from the axis.
- Square modules stay upright, so that the picture does. A pin is measured from the tube's axis.
- A feature's cost depends on what came before it, since a small part may fit in a gap for free.
- Diameters are rounded up to 0.01 mm, and walls down. The search leaves 2 µm to spare, so parts that would fit 5.80 mm exactly are reported as 5.81.
- The target doesn't limit the search. A tip that's wider is still shown, as "No fit found within target".
- A tip holds up to 24 parts.

## The code

All of it is in site/src.

| | |
|-|-|
| The rules | `geometry`, `catalog`, `design`, `changes`, `layout` (the judge), `concept`, `finds`, `quotes` |
| Proofs of what the judge's formulas mean | `meanings`, `points`, `spots`, `angles` |
| The search | `search`, `springs` and `descent` (those two run as Wasm), `costs` |
| Samples, figures and words | `presets`, `measures`, `units`, `wording` |
| The page's state | `studio`, `studies`, `shortlist`, `replacing` |
| What it shows | `app`, and views/ |

Of Stet's own parts, it uses the look, icons, tabs, menus, dialog, tooltips, toasts, shortcuts, extra/undo and extra/data_table. It leaves extra/zoomable, since a drag on the drawing moves a part and the drawing scales itself, and extra/panes, since the three columns have to restack on a narrow screen.
