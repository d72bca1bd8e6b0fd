# Doughnuts Down the River

A bakery's fryer has grown into a river. Lob a dozen rings of raw dough into it, so that its ramps and whirlpools flip them and both faces come out golden. It's a game on a 2D canvas, written in Stet. Stet's pages are experimental, and this one has been tried only in Chromium.

    stet run --watch    # serves it at http://127.0.0.1:8080, and needs Node 22.15 or later
    stet prove          # proves the claims
    stet test           # runs the tests, of which the page's need Chromium
    stet test --scripts # also runs those in test/, which need Python 3.10 and Chromium
    stet release        # writes the site to site/dist

## How to play

You choose only an angle and a strength. Point at the oil and click, or drag a finger and let go. The two sliders do the same, and so do the arrow keys with Space. Space tosses whenever a ring can be tossed, unless a popup is open, or the focus is in the rush's number or on an enabled button that Space presses. T takes a toss back, F is fast forward, and ? is help. To call off a toss, let go outside the picture or press Escape. For half a second after a click closes a popup, a click on the river tosses nothing, so a double click can't waste a ring.

- Each face browns from 0 to 200, and 100 is golden. A face within 5 of that is worth 100 points, and loses 2 for each step beyond. A box earns its stars at 500, 800 and 1050.
- Pale channels are fast, red pools are hot and slow, and a drain or the counter loses the ring. Minis brown sooner than classics and jumbos later, so each wants its own route.
- The dotted line shows where a ring would go if it were alone. It isn't alone: rings bump each other, and cold dough leaves a blue patch that slows the others' browning.
- There are four rivers, and each shows less of the route than the one before. Where the line stops short of the box, its tag is marked "so far".

The box opens a moment after the last ring is boxed or lost, or after the help is closed if that's open by then. Only starting another dozen or going to another river in that moment skips it.

The river stands still while a popup is open, the tab is hidden or you're on another river. The browser keeps each river's best box, with time breaking a tie. A dozen doesn't survive a reload, and a ring in the air counts as floating.

### Taking back a toss

Each dozen, plain or rush, has one take-back. The button beside Toss says "1 left" or "spent", and it and T do nothing unless there's a ring to fetch.

- It fetches the ring that was tossed last, from the air or the river. If that one is already boxed or lost, it's too late, and no earlier ring comes in its place.
- The ring counts as waiting and goes next. It costs no points, and the box can still set a record. The clock runs on and the dozen stays under way, even if that was its first toss.
- A ring from the river keeps its browning, and lands again with the same face down, so a player may give one a second run on purpose. The dotted line allows for that. Every ramp and whirlpool can flip it afresh, and the cool patch that it left fades as usual.
- The baker says which number came back, and how brown it is if it isn't raw. In a rush, that remark takes its turn with the others.

### The morning rush

The page opens on the plain dozen. "Morning rush", at the top, fries the same tray for six customers.

- Each wants two doughnuts, of any cut, in one shade: Blond (75), Golden (100) or Toasty (125). Two want each shade, and the 90 arrangements, in alphabetical order, are rushes 1 to 90.
- Orders 1 to 6 are due at 25, 30, 35, 40, 45 and 50 seconds on the game's clock. An order is open until it's full or the clock has passed its deadline. The seconds left are rounded up, and a customer frets for the last five. One who's still waiting when the rush ends is shown as gone.
- As it's boxed, a doughnut is graded for each open order by the face that's further from that shade: 100 points within 5, and 2 fewer for each step beyond. Customers refuse less than 70. It goes to the order that gives most, or in a tie the one due first. Doughnuts boxed together are served in tray order.
- One that nobody takes is spare, which counts as boxed and earns nothing. An order that expires half filled keeps its doughnut and its points. The stars are the plain dozen's, and a rush ends when all twelve are boxed or lost.
- The baker asks for a toss only until the clock has started, and says who took each doughnut, or why it's spare. When several arrive together, each remark gets a second, or a third of one in fast forward.
- Entering the rush draws a number, "New orders" draws a different one, and "Start again" repeats it. A typed number counts on Enter or on leaving the field, and anything but a whole number from 1 to 90 is refused. One that's typed but not entered when the box opens is dropped, even if the player has just gone to another tab. A tap, click or drag on the river that begins in the midst of typing only leaves the field, whatever it holds, and the next one tosses. Changing the number or the way of playing asks first if a dozen is under way.
- Each river keeps its own game, and its own way of playing. "On to…" leaves a dozen that's under way there, or a rush that's been chosen, and otherwise starts the kind of game that was just finished.
- Each river keeps its best finished rush, with its number, apart from its plain record, and its tab shows both. Time, in whole seconds, breaks a tie.

### Screen sizes

The river, the orders, the advice, the buttons and the tally fit, with no scrolling and nothing covered, at five sizes: 1280x800, 390x800, 800x380, 375x667 and 360x780. The river's words don't shrink with it on the smaller phones, and are at least as large at 800x380 as at 390x800.

The box shows its score, all twelve doughnuts and its buttons without scrolling at 1280x800 and 390x800. At 800x380, 375x667 and 360x780 the doughnuts may scroll, while the score and the buttons stay in view.

## The rules

These are **proved**, for any river, any tosses and any take-back:

- **Only the face in the oil browns.** The face that's up doesn't, and neither does a ring that's waiting, in the air, boxed or lost. Dough that hasn't met the oil is raw. Both faces brown by the same formula, from the oil's heat less the cooling.
- **Browning never reverses,** even on a ring that's taken back.
- **Each doughnut is graded by its worse face.** In a plain dozen that's the one further from 100, going by the whole numbers that the player sees. A face is raw up to 45, pale up to 87, golden up to 112, dark up to 154 and burnt beyond. A doughnut is golden only if both faces are, and is worth nothing if either is raw or burnt.
- **No score ever falls.** A plain dozen's is the sum of its boxed doughnuts' points. Points and stars are as "How to play" says.
- **The numbers waiting, floating, boxed and lost add up to twelve.**
- **Rings go one at a time,** in the tray's order. A toss is accepted just when a ring is waiting and none is in the air, and it changes only the ring that's tossed.
- **No dozen has more than one take-back, and it changes no ring but the one tossed last.** It's accepted just when it's unspent and that ring is in the air or the river, and a refused one changes nothing. The ring then goes next, with the same browning and the same face down, and the dozen is still under way. The score, the clock, the orders and the cool patches are untouched.
- **A ring skips no step of its journey.** It leaves the tray only by a toss, can't be steered in the air, and comes back only by the take-back. Only from the oil can it tumble, go down a drain or be boxed. A tumble ends back in the oil, unless the ring is taken back. A ring never changes its cut, and once it's boxed or lost it never changes at all.
- **Only a ramp or a whirlpool flips a ring, and each at most once a toss,** even if the ring is bumped backward. It has to have just reached the ramp, in the ramp's lane, or be in the whirlpool. It turns over as its tumble starts.
- The page is told of each splash, flip, boxing and loss, and of none that didn't happen. It's told where the ring was, except for a boxing.
- The game's clock runs from the first toss until the last ring is boxed or lost.
- **Every boxed doughnut in a rush is with exactly one order or is spare, for good.** No other ring is either. A rush's score is the sum of the points that its orders gave, which are as "The morning rush" says.
- **No order gets more than two doughnuts, a late one or one that it would refuse, and none is spare that an open order would have taken.** Each goes to the open order that gives most, or in a tie the one due first, and those boxed together go in tray order. Which shade each order of a rush wants, and the reason that's given for a spare, are only tested.
- The way of playing and the rush's number stay the same throughout a dozen.
- Only a finished box makes a record, which has that box's score and time. A plain dozen makes only a plain record, and a rush only a rush record, with its own number. A river keeps the better of its record and the new box, by score and then by time, and other rivers' records are left alone.
- A toss, a take-back, a step of the clock and the scoring can't crash, unless the clock overflows. Laying out a river isn't covered.

The proofs leave three gaps, which only tests cover:

- **Where a ring goes.** It isn't proved that a ring lands where it was aimed, stays between the banks, goes down a drain only where there is one, or is boxed only at the river's end. Nor is it proved that a ring ever arrives, or that a ramp ever flips one. Finding a ring's place and lane, and how long a whirlpool holds it, are only tested too.
- **How fast it browns:** the formula, the oil's heat and the cooling.
- **The page:** what it draws, that its buttons and keys do what they say, that its clock keeps real time, and that it saves each finished box under the right river.

The compiler checks that only finishing a box and muting write to the browser's storage. That the plain records, the rush records and the mute setting leave each other alone is only tested. A saved score is checked as it's read, to be from 0 to 1200. If one record can't be read, the page shows none of that kind, plain or rush, for any river.

These are **only tested**:

- That dough splashes just when it lands between the banks. Every toss that there is, on all four rivers, is compared with the river's outline.
- That the face in the oil does brown, and how fast. The currents, ramps, whirlpools, drains, bumps and cooling. All have examples, and a referee with its own figures checks the browning, cooling, bumps, ramps, whirlpools and drains on every tick of random, crowded dozens, on the four rivers and on made-up ones, where it also watches take-backs.
- That every dozen finishes with no ring stuck or over the bank, and that each river can give three stars.
- That the 90 rushes are the 90 arrangements, in order. Every one is checked.
- That a rush fries just as a plain dozen does. Random rushes are played beside a plain dozen, and a model with its own figures checks who takes each doughnut, or why it's spare.
- That a dozen with no take-back plays and scores as it did before there was one. The examples kept their figures.
- That a lone ring ends as its forecast says, even after a take-back, and that each river shows less of it.
- The page: its controls, the baker's remarks, its pauses, that a finished box opens, that leaving the number's field costs no ring, that Space tosses wherever the focus is, choosing a rush, the customers, the figures and colors that it shows, its fit and the box's at the five sizes, with a mouse or a touch screen, and saving the records, even from two tabs.
- That no word on the river is cut off or too small on a phone, that only an unfinished route's tag says "so far", that a rush's words there give the points that were earned, that the pictures come back if the browser loses its GPU, that going to another tab doesn't lose a finished box, and that Mute silences everything. A page test can't see these, so the scripts in test/ drive the built site.

The tests run the code for the sounds, the sprays and the customers' faces, but nothing checks what they sound or look like.

## The code

- site/src/rules has the game, with no vars or views. Start at game.stet, and then ring.stet, whose `ages_fairly`, `browns_fairly` and `flips_fairly` say what time may do to a ring. `Game.take_back` is the only way back. order.stet says what a rush's customers want, and rush.stet's `serves_fairly` who gets what. referee.tests and serving.tests repeat the rules' figures on purpose, so a change to one goes there too.
- site/src/paint draws on the canvas.
- The rest of site/src is the page. play.stet holds the game and its clock, and app.stet lays out the views.

It uses Stet's look, icons, dialog, tabs, tooltips and shortcuts. It leaves out toasts, since twelve in a row would cover the river, so the baker's advice has one line of its own. It also leaves out extra/data_table, since the box is a picture of twelve compartments, and the orders a queue of six faces, with no columns and nothing to sort. A rush's number is a plain field and not a combobox, since a list of 90 numbers would tell the player nothing.
