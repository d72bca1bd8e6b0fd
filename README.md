# Doughnuts Down the River

A bakery's fryer has grown into a river. Lob a dozen rings of raw dough into it, so that its ramps and whirlpools flip them and both faces come out golden. It's a game on a 2D canvas, written in Stet. Stet's pages are experimental, and this one has been tried only in Chromium.

    stet run --watch    # serves it at http://127.0.0.1:8080, and needs Node 22.15 or later
    stet prove          # proves the claims
    stet test           # runs the tests, of which the page's need Chromium
    stet release        # writes the site to site/dist

## How to play

You choose only an angle and a strength. Point at the oil and click, or drag a finger and let go. The two sliders do the same, and so do the arrow keys with Space. F is fast forward, and ? is help. To call off a toss, let go outside the picture or press Escape.

- Each face browns from 0 to 200, and 100 is golden. A face within 5 of that is worth 100 points, and loses 2 for each step beyond. A box earns its stars at 500, 800 and 1050.
- Pale channels are fast, red pools are hot and slow, and a drain or the counter loses the ring. Minis brown sooner than classics and jumbos later, so each wants its own route.
- The dotted line shows where a ring would go if it were alone. It isn't alone: rings bump each other, and cold dough leaves a blue patch that slows the others' browning.
- There are four rivers, and each shows less of the route than the one before.

The river stands still while a popup is open, the tab is hidden or you're on another river. The browser keeps each river's best box, with time breaking a tie. A dozen that's under way doesn't survive a reload.

## The rules

These are **proved**, for any river and any tosses:

- **Only the face in the oil browns.** The face that's up doesn't, and neither does a ring that's waiting, in the air, boxed or lost.
- **Browning never reverses.**
- **Each doughnut is graded by its worse face,** which is the one further from 100. It's called golden just when both faces are, and one raw or burnt face makes it worth nothing. The score is the sum of the boxed doughnuts' grades.
- **The numbers waiting, floating, boxed and lost add up to twelve.** The brief has no count for a ring in the air, so it's counted as floating.
- Rings go one at a time. A toss is accepted just when one is waiting and the last has landed, and it changes only that ring. A ring that's boxed or lost never changes again.
- Of a record and a new box, the one that's kept has the higher score.

These are **only tested**:

- That the face in the oil does brown, and how fast. The points between full marks and none. The currents, ramps, whirlpools, drains, bumps and cooling.
- That every dozen finishes with no ring stuck or over the bank, and that each river can give three stars.
- That a lone ring ends as its forecast says.
- The page: its controls, the figures and colors that it shows, and saving the records.

The tests run the sound's code, but nothing checks what it sounds like.

## The code

- site/src/rules has the game, with no vars or views. Start at game.stet, and then ring.stet, whose `ages_fairly` states the rules of browning.
- site/src/paint draws on the canvas.
- The rest of site/src is the page. play.stet holds the game and its clock, and app.stet lays out the views.

It uses Stet's look, icons, dialog, tabs, tooltips and shortcuts. It leaves out toasts, since twelve in a row would cover the river, so the baker's advice has one line of its own. It also leaves out extra/data_table, since the box is a picture of twelve compartments, with no columns and nothing to sort.
