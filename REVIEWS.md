# Reviews

## 2027-01-08, at a2675cf

One bug was found, in the keyboard's controls. None was found in the frying, the scores, the serving or the records.

### Bug: Space stops tossing after the twelfth ring is taken back with T

- **Input.** In Chromium at 1280x800, on Butter Bend, set angle 0 and strength 36. Make all twelve tosses with the Toss button, by clicking it or by Space while it has the focus. Press T while the twelfth is in the air, which is the ticket's case 7. Then press Space.
- **Right answer.** Number 12 is tossed, and the tally goes from 1, 0, 0, 11 to 0, 1, 0, 11. README.md and the help say that Space tosses, and the button is enabled and offers "Toss a classic".
- **What it did.** Nothing, however often Space was pressed. Enter did nothing either, though the arrows still aimed. Clicking Toss worked, and so did Space after a click on the title. Rush 45 does the same, and the customers' clocks run on meanwhile. If the Toss button was never used, Space works.
- **It also happens earlier in a dozen.** Click Toss, press Tab to reach "Take back", press T, and then Space: the tally stays 12, 0, 0, 0. Space is just as dead if the ring is lost while "Take back" has the focus.

### For the owner to decide

- **A take-back from the oil can raise a score or ruin a ring.** This is README.md's open question. On Butter Bend, angle -17 and strength 55 gives 86/97, for 82 points. Taken back after 1.75 seconds and tossed the same way, it gives 102/97, for 100. The good toss, taken back just after its ramp and made again, ends at 200/105, for nothing, as its forecast warns.
- **One unreadable record hides the other rivers' too, and the player isn't told.** With Butter Bend's saved score edited to 1201, Glaze Canyon's sound record of 900 also vanished. The old text stays in storage, but the page never shows it again. Play alone didn't cause this.
- **On a 360x780 touch screen, a rush's sixth order overlaps the baker's line** by four pixels. That's outside the three promised sizes.

### What was tried

- The built site in Chromium, with real mouse, key and touch events: take-backs from the air, the oil and a tumble, twice over and with Caps Lock's T; the ticket's cases 6 and 7; odd rush numbers, and leaving that field by a button, a tab or the river; double clicks and taps on popups' buttons that lie over Toss and "Take back"; and 1,100 random steps, with the tally checked at each.
- The proved rules on the page: a rush with a take-back on each river, with the browning read after each toss, and the orders' points and the score worked out afresh.
- The fit at the three sizes, with a mouse and by touch, with a rush record and a refused number showing.
- A record after a reload, saved text that's cut short or out of range, and full storage, which gives a warning.
- On the rules: every whole angle and strength, for each cut and river, and 600 crowded rushes with a take-back tried in each. Every ring and every rush finished.
