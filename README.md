# Doughnuts Down the River

A bakery's fryer has grown into a river of hot oil. You toss in a dozen rings of dough, choosing only an angle and a strength, and they fry as they float down to a box. A good doughnut is golden on both faces, so each ring has to flip on the way.

The game is a web page, written in Stet. Stet's pages are experimental, and this one has been tried only in Chromium.

## Your first dozen

You need Stet, and Node 22.15 or later. Run this in the project's folder:

    stet run --watch

1. Open http://127.0.0.1:8080. You're on the first river, Butter Bend.
2. Set the Angle slider to -18 and Strength to 36, and keep the mouse off the river, where it would move the aim. A dotted line shows the ring's route, and its tag forecasts 105 for the first face and 100 for the second. 100 is golden.
3. Press "Toss a classic". The ring flips on the ramp, and reaches the box after about 13 seconds.
4. The baker says "Number 1 is golden on both faces. Lovely!" The tally shows 11 waiting, 0 floating, 1 boxed and 0 lost, and the score is 100.
5. Toss the other eleven, and move the aim until the forecast suits each cut. The box then opens, and shows both faces of every doughnut.

## The rules

### Frying and scoring

- Only the face in the oil browns, from 0 to 200, and browning never reverses. A face is raw up to 45, pale up to 87, golden up to 112, dark up to 154 and burnt beyond.
- A doughnut is graded by its worse face, which is the one further from 100, going by the whole numbers that you see. That face earns 100 points within 5, and 2 fewer for each step beyond. So a doughnut is golden only if both faces are, and earns nothing if either is raw or burnt.
- The score is the sum of the boxed doughnuts' points. A box earns its stars at 500, 800 and 1050.
- Rings go one at a time, in the tray's order. You can toss whenever one is waiting and none is in the air.
- Minis brown sooner than classics and jumbos later, so each cut wants its own route.
- Pale channels are fast, and red pools are hot and slow. A drain or the counter loses the ring.
- A ring flips only when it reaches a ramp in its lane, or is in a whirlpool. Each of those flips it at most once a toss, even if it's bumped backward.
- The dotted line shows where a ring would go alone. But rings bump each other, and cold dough leaves a blue patch that slows the others' browning.
- Each of the four rivers shows less of the route than the one before. Where the line stops short of the box, its tag says "so far".
- The numbers waiting, floating, boxed and lost always add up to twelve. A ring in the air counts as floating.
- The clock runs from the first toss until all twelve are boxed or lost, which ends the dozen.
- The browser keeps each river's best finished box. Time, in whole seconds, breaks a tie.

### Controls

Point at the oil and click, or drag a finger and let go. To call that off, let go outside the picture or press Escape. You can also aim with the sliders or the arrow keys, up to 75° either way and from strength 0 to 100, and toss with the button or Space. T takes a toss back, F is fast forward, and ? is help.

### Taking back a toss

Each dozen, plain or rush, has one take-back, and its button says "1 left" or "spent".

- It fetches the ring that was tossed last, from the air or the river. If that one is boxed or lost, it's too late. No earlier ring comes in its place, and the button and T do nothing.
- The ring counts as waiting, and goes next. It costs no points, and the box can still set a record. The clock runs on and the dozen stays under way, even if that was its first toss.
- The ring keeps its browning and lands with the same face down, so you may give one a second run on purpose. The dotted line allows for that. Every ramp and whirlpool can flip it afresh, and the cool patch that it left fades as usual.
- The baker says which number came back, and how brown it is if it isn't raw.

### The morning rush

The page opens on the plain dozen. "Morning rush" fries the same tray for six customers, and its stars are the same.

- Each customer wants two doughnuts, of any cut, in one shade: Blond (75), Golden (100) or Toasty (125). Two want each shade, and the 90 arrangements, in alphabetical order, are rushes 1 to 90.
- Orders 1 to 6 are due at 25, 30, 35, 40, 45 and 50 seconds. An order is open until it's full or the clock has passed its deadline. One that expires half filled keeps its doughnut and its points.
- As a doughnut is boxed, each open order grades it as above, with its own shade in place of 100, and refuses less than 70 points. It goes to the order that gives most, or in a tie to the one due first, and earns those points. Doughnuts boxed together are served in tray order.
- One that nobody takes is spare, which counts as boxed and earns nothing. The baker says who took each doughnut, or why it's spare.
- Entering the rush draws a number, "New orders" draws a different one, and "Start again" repeats it. You can also type one. Anything but a whole number from 1 to 90 is refused.
- Each river keeps its best rush, with its number, apart from its plain record, and its tab shows both.

## Fine points

**Pausing and moving on.** The river stands still while a popup is open, the tab is hidden or you're on another river. Starting again, or changing the number or the way of playing, asks first if a dozen is under way. Each river keeps its own game and way of playing, but no dozen survives a reload. "On to…" keeps an unfinished dozen or rush that you've begun or chosen on the next river, and otherwise starts the kind of game that you've just finished. Another dozen or another river turns fast forward off.

**The box** opens a moment after the dozen ends, or after the help is closed if that's open by then. Only starting another dozen or going to another river in that moment skips it.

**A typed number** counts on Enter or on leaving the field. One that hasn't been entered when the box opens is dropped, even if you've just gone to another tab. A tap, click or drag on the river that begins in the midst of typing only leaves the field, whatever it holds, and the next one tosses.

**Space** tosses unless a popup is open, or the focus is in the rush's number or on an enabled button that Space presses.

**A double click** can't waste a ring, since for half a second after a click closes a popup, a click on the river tosses nothing.

**In a rush,** the seconds left are rounded up, and a customer frets for the last five. One who's still waiting at the end is shown as gone. The baker asks for a toss only until the clock starts. Advice on rings that arrive together, or are taken back, takes its turn: each gets a second, or a third of one in fast forward.

**A saved score** is checked as it's read, to be from 0 to 1200. If one record can't be read, the page shows none of that kind, plain or rush, for any river.

**Screens.** The river, the orders, the advice, the buttons and the tally fit, with no scrolling and nothing covered, at 1280x800, 390x800, 800x380, 375x667 and 360x780. At the first two, the whole box shows. At the others its doughnuts may scroll, while its score and buttons stay in view. The river's words don't shrink with it on the smaller phones, and are at least as large at 800x380 as at 390x800.

## What is proved

These hold for any river, any tosses and any take-back.

- **Browning.** No face browns out of the oil, or ever gets paler. Dough starts raw, and both faces brown by one formula, from the oil's heat less the cooling.
- **Grades, points, stars, the tally and the clock** follow the rules, and no score ever falls.
- **Tosses and take-backs** are accepted just when the rules say, and move the ring that the rules name. Neither browns it or turns it over, or touches another ring, the score, the clock, the orders or the cool patches. A refused one changes nothing.
- **A ring skips no step.** It leaves the tray only by a toss, can't be steered in the air, and comes back only by the take-back. Only from the oil can it tumble, go down a drain or be boxed, and a tumble ends in the oil unless it's taken back. It never changes its cut, and once it's boxed or lost it never changes at all.
- **Flips.** A ring flips only where and as often as the rules allow, and turns over as its tumble starts.
- **Serving.** Every boxed doughnut in a rush, and no other ring, is with one order or spare, for good. It goes where the rules say, so none is spare that an open order would have taken. A dozen never changes its way of playing or its rush.
- **Records.** Only a finished box makes one, of its own kind and with its own score, time and rush number. A river keeps the better of the old and the new, and other rivers' records are left alone.
- **Events.** The page is told of each splash, flip, boxing and loss, and of none that didn't happen. It's told where the ring was, except for a boxing.
- **Crashes.** A toss, a take-back, a tick and the scoring can't crash, unless the clock overflows. Laying out a river isn't covered.

The compiler also checks that only finishing a box and muting write to the browser's storage.

## What is only tested

- **Where a ring goes.** No proof says that a ring lands where it was aimed, stays between the banks, ever flips or arrives, drains only at a drain, or is boxed only at the river's end. Nor does one cover its place and lane, or how long a whirlpool holds it. Tests compare every toss on all four rivers with the river's outline, and check that dozens finish with no ring stuck and that each river can give three stars.
- **That a face does brown, and how fast.** The heat, cooling, currents, bumps, ramps, whirlpools and drains all have examples. A referee with its own figures also watches every tick of random, crowded dozens with take-backs, on real and made-up rivers.
- **Each rush's shades, and the reason given for a spare.** All 90 rushes are checked. Random rushes must fry just as a plain dozen does, and be served as a model with its own figures says.
- **The forecast.** A lone ring ends as it says, even after a take-back, and each river shows less of it.
- **The page.** Tests cover its controls, figures, colors, advice, clock, popups and fit. They check that each record is saved under the right river, even from two tabs, and that the two kinds of record and the mute setting leave each other alone.
- **What a page test can't see.** Scripts drive the built site, to check that the river's words are whole, legible and right, that the pictures survive a lost GPU, that another tab doesn't lose a finished box, and that Mute silences everything.

The tests run the code for the sounds, the sprays and the customers' faces, but nothing checks how they sound or look.

## The code

    stet prove          # proves the claims
    stet test           # runs the tests, of which the page's need Chromium
    stet test --scripts # also runs those in test/, which need Python 3.10 and Chromium
    stet release        # writes the site to site/dist

**site/src/rules** has the game, with no vars or views. Start at game.stet, and then read ring.stet, whose `ages_fairly`, `browns_fairly` and `flips_fairly` say what time may do to a ring. grade.stet scores every doughnut, order.stet says what the customers want, and rush.stet who gets what. The `spec` functions, the figures in claims, referee.tests and serving.tests' `model_fate` repeat the rules on purpose, so keep them apart, and change them when a rule changes.

**site/src/paint** draws on the canvas. The rest of **site/src** is the page, whose views app.stet lays out.

- play.stet holds the game, and whatever mustn't outlast one restarts on its `switch_count`. rivers.stet and choosing.stet choose the game.
- clock.stet drives it, and passes what happens to baker.stet, effects.stet and sound.stet.
- popups.stet says which popup is open. finishing.stet opens the finished box, and records.stet saves it.
- typing.stet says when a typed number counts, pointer.stet when a press tosses, and keys.stet what each key does.

A view's styles are beside it, or in site/style.css. Every rule that depends on the window's size is in site/layouts.css.

A file's tests are beside it too, though Space, the take-back and fit each have a file of their own. Their helpers are in player.tests, exits.tests and rules/fixtures.tests.

The page uses Stet's look, icons, dialog, tabs, tooltips and shortcuts. It leaves out toasts, since twelve in a row would cover the river. It leaves out extra/data_table, since the box and the orders are pictures with no columns and nothing to sort. A rush's number isn't a combobox, since a list of 90 numbers would tell the player nothing.
