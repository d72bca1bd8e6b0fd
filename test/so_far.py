#!/usr/bin/env python3
"""Only the tag where the dotted line stops short of the box is marked "so far"."""
from support.chromium import GOOD_TOSS, open_game
from support.words import WATCH_WORDS

HELPERS = WATCH_WORDS + """
const drawn = []
watchWords((pen, words) => drawn.push(words))

// The words on the tags in one frame, once the page has settled.
async function tags() {
  for (let frame = 0; frame < 4; frame++) {
    drawn.length = 0
    await new Promise(requestAnimationFrame)
  }
  return drawn.filter(words => /^([0-9]+|so far)$/.test(words))
}
"""

with open_game(HELPERS) as tab:
    # Butter Bend shows the whole route.
    tab.aim(*GOOD_TOSS)
    assert (tags := tab.evaluate("tags()")) == ["105", "100"], tags

    # Glaze Canyon shows six seconds of it.
    tab.evaluate("document.querySelectorAll('[role=tab]')[3].click()")
    tab.aim(0, 61)
    assert (tags := tab.evaluate("tags()"))[2:] == ["so far"], tags

    # A real ring's tag is drawn after the forecast's, and has only its two figures.
    tab.click(".toss")
    tab.wait_for("tags().then(words => (window.seen = words).length > 3)")
    tags = tab.evaluate("seen")
    assert [words == "so far" for words in tags] == [False, False, True, False, False], tags
