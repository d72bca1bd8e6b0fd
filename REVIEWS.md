# Reviews

## 2027-01-08, second review, at cd23fa3

This one looked where the first, below, didn't. It found one more bug, in the page. The code hasn't changed since the first, so that one's bug and questions stand too.

### Bug: a finished rush's box is thrown out unseen if a number has been typed but not entered

- **Input.** In Chromium at 390x800 with a touch screen, play rush 45 on Butter Bend. Toss at angle -18 and strength 36, every three seconds. While the last rings float, tap the rush's number and type 7 in its place. Don't press Enter or leave the field, and wait.
- **Right answer.** The box opens with 952 points and both faces of all twelve, as it does when nothing is typed. SPEC.md says that the finished box shows both faces of every doughnut. README.md says that a typed number counts on Enter or on leaving the field, and the player did neither.
- **What it did.** The box never showed. About a second after the last ring arrived, the page started rush 7 by itself, without asking: the tally went to 12, 0, 0, 0 and the score to 0. The finished box can't be got back, since "Open the box" shows the new, empty one. The record, 952, was saved.
- **It also happens** with a mouse at 1280x800, and with half of a number: a player who has typed the 1 of 12 is put in rush 1. If the field holds the current number or a refused one, the box opens as it should.

### For the owner to decide

- **Tapping the river to leave the number's field also tosses a ring.** With a dozen under way and a new number typed, one tap both asks "Throw out this dozen?" and tosses. After "Keep frying", that ring is gone from the tray. A tap on Toss or "Take back" only asks.
- **The finished box scrolls on a phone.** At 390x800 by touch, a rush's box shows "Fry another dozen", but "On to…" is out of sight below it. At 800x380 only four doughnuts show whole, and neither button. The ticket says that everything fits at the three sizes, while README.md promises that only for the main screen.
- **On a 375x667 touch screen, Toss and "Take back" run off the bottom,** by 19 pixels in a plain dozen and 52 in a rush, so the page has to be scrolled. That's outside the three promised sizes.

### What was tried

- The ticket's "plays and scores as before", against a build of b4664c8, from before the take-back. The same tosses, in a plain dozen and a rush on each river, gave the same boxes and saved the same records.
- Every toss that there is, in half steps, for each cut and river. No lone ring got stuck, tumbled over a ramp or a drain, or left a whirlpool unflipped.
- A number that's typed when a rush ends, or when each of nine controls is tapped. Declining the question twice, and the game's keys while it's open. Changing river while the baker has remarks still to make.
- Dragging out of the river and into it, Escape in a drag, Ctrl+T, and the browser's Back button.
- Storage that's blocked outright, in a browser with no sound: the game plays, and warns that it couldn't save. A tab that's frozen while another sets a record, and then finishes a worse box: the record is kept.
- Fast forward at four frames a second on each river, and the fit by touch at ten sizes, with all eight records showing.

## 2027-01-08, at a2675cf

One bug was found, in the keyboard's controls. None was found in the frying, the scores, the serving or the records.

### Bug: Space stops tossing after the twelfth ring is taken back with T

- **Input.** In Chromium at 1280x800, on Butter Bend, set angle 0 and strength 36. Make all twelve tosses with the Toss button, by clicking it or by Space while it has the focus. Press T while the twelfth is in the air, which is the ticket's case 7. Then press Space.
- **Right answer.** Number 12 is tossed, and the tally goes from 1, 0, 0, 11 to 0, 1, 0, 11. README.md and the help say that Space tosses, and the button is enabled and offers "Toss a classic".
- **What it did.** Nothing, however often Space was pressed. Enter did nothing either, though the arrows still aimed. Clicking Toss worked, and so did Space after a click on the title. Rush 45 does the same, and the customers' clocks run on meanwhile. If the Toss button was never used, Space works.
- **It also happens earlier in a dozen.** Click Toss, press Tab to reach "Take back", press T, and then Space: the tally stays 12, 0, 0, 0. Space is just as dead if the ring is lost while "Take back" has the focus.

### For the owner to decide

- **A take-back from the oil can raise a score or ruin a ring.** This is README.md's open question. On Butter Bend, angle -17 and strength 55 gives 86/97, for 82 points. Taken back after 1.75 seconds and tossed the same way, it gives 102/97, for 100. The good toss, taken back just after its ramp and made again, ends at 200/105, for nothing, as its forecast warns.
- **One unreadable record hides the other rivers' too, and the player isn't told.** With Butter Bend's saved score edited to 1201, Glaze Canyon's sound record of 900 also vanished. The old text stays in storage, but the page never shows it again. Play alone didn't cause this.
- **On a 360x780 touch screen, a rush's sixth order overlaps the baker's line** by four pixels. That's outside the three promised sizes.

### What was tried

- The built site in Chromium, with real mouse, key and touch events: take-backs from the air, the oil and a tumble, twice over and with Caps Lock's T; the ticket's cases 6 and 7; odd rush numbers, and leaving that field by a button, a tab or the river; double clicks and taps on popups' buttons that lie over Toss and "Take back"; and 1,100 random steps, with the tally checked at each.
- The proved rules on the page: a rush with a take-back on each river, with the browning read after each toss, and the orders' points and the score worked out afresh.
- The fit at the three sizes, with a mouse and by touch, with a rush record and a refused number showing.
- A record after a reload, saved text that's cut short or out of range, and full storage, which gives a warning.
- On the rules: every whole angle and strength, for each cut and river, and 600 crowded rushes with a take-back tried in each. Every ring and every rush finished.
