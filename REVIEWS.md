# Reviews

## 2027-01-08, of 7778410

Four bugs were found, all in the page round the proved code. Nothing broke a wall, moved a pinned part, or lost or doubled a part.

### What was tried

The built page was driven in Chromium, with real workers, keys, mouse and touch.

- 200 drawn designs, with own parts and walls at their limits, and pins. A separate checker agreed with all 187 accepted layouts, before and after each flip. The 13 with no fit found all had pins.
- Flips from rest on 27 tips, one of them of 24 parts. None changed its diameter, even once it had been priced again.
- Each of the gastroscope's 18 prices against its click, five random sessions, and the sheet of 24 parts in its print style.
- Editing, deleting, replacing and discarding work and getting it back, full storage, saved text that's cut short, two tabs, and odd names and sizes.

### Bugs, worst first

1. **A second tab that's only left open can take back a change, and wipe Undo.**
   - *Input:* Start from the Slim bronchoscope and add a Shizuku Slim. Open the page in a second window, and don't touch it. In the first, select T1 and press the right arrow 20 times, 40 to 200 ms apart.
   - *Right:* T1 moves 2.00 mm, and Undo goes back all 22 steps. README.md has only *work* in another tab clear Undo, and *Replace* promises that Undo can bring the old concept back until a reload.
   - *Seen:* in 2 of 10 runs T1 moved 1.90 mm, and Undo had only 11 or 7 steps left, so the replaced concept was out of reach. There was no notice. It also happened in 1 of 4 runs of 40 presses, and in none of 3 with one tab.
2. **Typing a place and then pressing *Pin* throws the place away, and pins nothing.**
   - *Input:* On the Routine gastroscope, click T1 and type 0.00 in X. Without pressing Enter, click the pin button beside it, whose tip is "Pin it here".
   - *Right:* T1 is pinned at 0.000, 1.018, in a tip of 7.43, as it is after Enter. Both the typing and the button ask for a pin, and neither asks for a release.
   - *Seen:* nothing is pinned, T1 is back at 0.996, 1.018, and the tip is 6.65, with no notice. So the channel's place can seem to cost nothing. A tap on a phone does the same.
3. **An own part's name can spoil the downloaded drawing.**
   - *Input:* Make a light whose name is "Lamp", U+000B and "v2". That character is a line break in Word and PowerPoint, so it could be pasted. Add the part, and press *Download drawing*.
   - *Right:* the name is refused, or the file opens. README.md allows any 1 to 24 characters, and says that the drawing gives the whole name.
   - *Seen:* the name is taken, and the file isn't well-formed XML. Chromium shows "Invalid character U+000B", and leaves out the labels from that one on.
4. **The Enter that confirms Japanese input pins a part at a place that wasn't typed.** This was seen with an input method's events sent to Chromium, and not with a real one.
   - *Input:* On the Routine gastroscope, click T1, compose "０．５" in X, and press Enter once to confirm the text.
   - *Right:* nothing changes yet, or T1 is pinned at X 0.500. README.md allows full-width figures.
   - *Seen:* T1 is pinned at X 1.000 and the tip becomes 6.66, while the field reads "０．５". A second Enter moves it to 0.500.

### For the owner to decide

README.md allows each of these, but each could hurt a planner.

- **Should a flip take pins and rules with it?** Pin C1 on the gastroscope, and *Flip left-right* is refused. README.md asks this too.
- **Should dropping a rule be able to stop a flip?** Drop "WL at the left rim" from the gastroscope, which comes to rest at 6.62. *Flip left-right* then says to drop "WR at the right rim" too, which the tip meets. The wires would trade places, and WL is now too far from its side.
- **Should the channel's side outlast a change?** With the gastroscope flipped to have T1 at the lower left, 13 of the catalog's 18 additions moved it to another corner. One was Forward water, at +0.02. Nothing says so, though the mirror image is as thin.
- **Should a thinner tip, or *Open*, keep the side?** Add a Hotaru Bright to Two-channel therapeutic, and at once flip left-right and press *Keep*. That's 9.19, with T1 at the lower right. It comes to rest at 8.82 with T1 at the upper right, and the next Undo seems to do nothing. *Open* on the card gives the 8.82 too, so a kept arrangement isn't always the one that reaches the sheet.
- **Should the button say "Kept" when the browser has refused to save?** It does, though a notice says that the changes couldn't be saved, and *Start from* still asks.
- **Is a price that's far too high acceptable?** README.md measured up to 2.64 mm with awkward "opposite" rules, and the page gives no sign of which price it is. It's rare: on about 150 small tips with extra rules, no Akari LED's price came down by more than 0.2 mm on further searching.
