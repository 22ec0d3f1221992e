# Reviews

All six bugs below have been fixed, and the owner has answered the questions. A flip doesn't take pins or rules with it. The rest stay as they are, and README.md gives them under "Limits".

## 2027-01-08, of 7778410

Four bugs were found, all in the page round the proved code. Nothing broke a wall, moved a pinned part, or lost or doubled a part.

### What was tried

The built page was driven in Chromium, with real workers, keys, mouse and touch.

- 200 drawn designs, with own parts and walls at their limits, and pins. A separate checker agreed with all 187 accepted layouts, before and after each flip. The 13 with no fit found all had pins.
- Flips from rest on 27 tips, one of them of 24 parts. None changed its diameter, even once it had been priced again.
- Each of the gastroscope's 18 prices against its click, five random sessions, and the sheet of 24 parts in its print style.
- Editing, deleting, replacing and discarding work and getting it back, full storage, saved text that's cut short, two tabs, and odd names and sizes.

### Bugs, worst first

1. **A second tab that's only left open can take back a change, and wipe Undo.**
   - *Input:* Start from the Slim bronchoscope and add a Shizuku Slim. Open the page in a second window, and don't touch it. In the first, select T1 and press the right arrow 20 times, 40 to 200 ms apart.
   - *Right:* T1 moves 2.00 mm, and Undo goes back all 22 steps. README.md has only *work* in another tab clear Undo, and *Replace* promises that Undo can bring the old concept back until a reload.
   - *Seen:* in 2 of 10 runs T1 moved 1.90 mm, and Undo had only 11 or 7 steps left, so the replaced concept was out of reach. There was no notice. It also happened in 1 of 4 runs of 40 presses, and in none of 3 with one tab.
2. **Typing a place and then pressing *Pin* throws the place away, and pins nothing.**
   - *Input:* On the Routine gastroscope, click T1 and type 0.00 in X. Without pressing Enter, click the pin button beside it, whose tip is "Pin it here".
   - *Right:* T1 is pinned at 0.000, 1.018, in a tip of 7.43, as it is after Enter. Both the typing and the button ask for a pin, and neither asks for a release.
   - *Seen:* nothing is pinned, T1 is back at 0.996, 1.018, and the tip is 6.65, with no notice. So the channel's place can seem to cost nothing. A tap on a phone does the same.
3. **An own part's name can spoil the downloaded drawing.**
   - *Input:* Make a light whose name is "Lamp", U+000B and "v2". That character is a line break in Word and PowerPoint, so it could be pasted. Add the part, and press *Download drawing*.
   - *Right:* the name is refused, or the file opens. README.md allows any 1 to 24 characters, and says that the drawing gives the whole name.
   - *Seen:* the name is taken, and the file isn't well-formed XML. Chromium shows "Invalid character U+000B", and leaves out the labels from that one on.
4. **The Enter that confirms Japanese input pins a part at a place that wasn't typed.** This was seen with an input method's events sent to Chromium, and not with a real one.
   - *Input:* On the Routine gastroscope, click T1, compose "０．５" in X, and press Enter once to confirm the text.
   - *Right:* nothing changes yet, or T1 is pinned at X 0.500. README.md allows full-width figures.
   - *Seen:* T1 is pinned at X 1.000 and the tip becomes 6.66, while the field reads "０．５". A second Enter moves it to 0.500.

### Put to the owner, and left as they are

README.md allows each of these, but each could hurt a planner.

- **Should dropping a rule be able to stop a flip?** Drop "WL at the left rim" from the gastroscope, which comes to rest at 6.62. *Flip left-right* then says to drop "WR at the right rim" too, which the tip meets. The wires would trade places, and WL is now too far from its side.
- **Should the channel's side outlast a change?** With the gastroscope flipped to have T1 at the lower left, 13 of the catalog's 18 additions moved it to another corner. One was Forward water, at +0.02. Nothing says so, though the mirror image is as thin.
- **Should a thinner tip, or *Open*, keep the side?** Add a Hotaru Bright to Two-channel therapeutic, and at once flip left-right and press *Keep*. That's 9.19, with T1 at the lower right. It comes to rest at 8.82 with T1 at the upper right, and the next Undo seems to do nothing. *Open* on the card gives the 8.82 too, so a kept arrangement isn't always the one that reaches the sheet.
- **Should the button say "Kept" when the browser has refused to save?** It does, though a notice says that the changes couldn't be saved, and *Start from* still asks.
- **Is a price that's far too high acceptable?** README.md measured up to 2.64 mm with awkward "opposite" rules, and the page gives no sign of which price it is. It's rare: on about 150 small tips with extra rules, no Akari LED's price came down by more than 0.2 mm on further searching.

## 2027-01-08, of 25ad835

A second look at the same code, in places that the review above left. Two more bugs were found, both to do with taking something back. No accepted layout was seen to be wrong. The four bugs above weren't tried again.

### What was tried

The built page was driven in Chromium, with real workers, keys and mouse, and simulated touch.

- Leaving a half-typed field by Tab, Escape, Ctrl+Z, another part or a button, and typing while a thinner tip arrives. Ctrl+Z after nine kinds of change, and behind a dialog.
- The five samples with their walls and slack at the limits. 57 runs of a sample with up to three drawn rules: *Search longer* gained at most 0.01 mm on a tip at rest, and no running total of the costs was 0.1 mm above a longer search of the same parts.
- 30 chart points and savings against their clicks, on two tips with a pin.
- Real PDFs of the five samples and of 24 parts, dark mode, and sorting the sheet's table. This machine has no Japanese font, so Japanese names weren't seen as they'd print.
- Drags in six window sizes from 320 px wide, off the drawing, and with 24 parts. A session of over 250 changes didn't slow down.
- Going offline, no workers, blocked storage, Back after another tab's work, a reload straight after a change, and putting back eight discards.
- Work saved by the version before own parts, and that version left open in another tab. Nothing was lost.

### Bugs, worst first

1. **A replaced concept is lost after 200 steps, though *Replace* says that Undo can bring it back.**
   - *Input:* Add Suction to the Routine gastroscope. Start from the Slim bronchoscope, and answer *Replace*. Click T1, and move it to and fro with 200 arrow steps, which took about ten seconds with the keys held. Press Undo until it's disabled.
   - *Right:* the gastroscope with its Suction comes back. The question says "Undo can bring them back, but only until the page is reloaded", and neither it nor README.md gives another limit.
   - *Seen:* Undo stops after 200 steps, at the bronchoscope, with one tab and no reload. The unkept gastroscope is gone, with no notice.
2. **Taking back typing in X or Y with Ctrl+Z pins the part, or moves its pin.**
   - *Input:* On the Routine gastroscope, click T1 and type 0.5 over the 1.00 in X. Press Ctrl+Z, so that it reads 1.00 again, and click the headline.
   - *Right:* nothing changes, since the typing was undone. T1 is loose at 0.996, 1.018, in a tip of 6.65.
   - *Seen:* T1 is pinned at 1.000, 1.018, the tip is 6.66, and *Flip left-right* is refused. If T1 was already pinned at 0.996, its pin moves to 1.000, though pinned parts are to stay put. Typing 0.50, Enter, Ctrl+Z and the click also ends with a pin at 1.000.

### Put to the owner, and left as they are

- **Should a card give the outer wall?** Keep the gastroscope, set *Outer wall* to 0.05, and keep that too. The cards are 6.65 and 5.95, "thinnest", with the same name and the same description, which ends "0.20 mm walls". Only the drawing hints at where the 0.70 mm went.
- **Should the page say when a rule makes the tip huge?** Add "T1 at the left rim" to the gastroscope, as a planner who's told the channel's side might. The tip goes from 6.65 to 20.24, since T1 and WL must both be at the rim within 5° of the left. That's by the rules, but nothing names the two that clash.
- **Should a tap that slips pin a part?** On a phone, a tap on the gastroscope's C1 that moved 5 px pinned it at −1.350, −1.100, and the tip became 6.90. A tap is also how a part is selected.
- **Should Undo bring back a discarded card?** Add Suction, press *Keep*, discard the card, and press Ctrl+Z. The card stays gone, and Suction leaves the open concept, which that screen doesn't show. *Put back* lasts about ten seconds.
- **Should *Keep* wait for a wall that has just been typed?** Type 0.30 in *Minimum wall*, and press *Keep* without Enter. The wall is taken, but in 4 of 6 tries nothing was kept, including all three on a phone. The only sign is that the button still says "Keep".
