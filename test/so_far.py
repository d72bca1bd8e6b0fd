#!/usr/bin/env python3
"""Only the tag where the dotted line stops short of the box is marked "so far"."""
from support.chromium import open_game

HELPERS = """
const drawn = []
const fillText = CanvasRenderingContext2D.prototype.fillText
CanvasRenderingContext2D.prototype.fillText = function (words, x, y) {
  drawn.push(words)
  fillText.call(this, words, x, y)
}

// The words on the tags in one frame, once the page has settled.
async function tags() {
  for (let frame = 0; frame < 4; frame++) {
    drawn.length = 0
    await new Promise(requestAnimationFrame)
  }
  return drawn.filter(words => /^([0-9]+|so far)$/.test(words))
}
"""

with open_game(HELPERS) as tab:
    # Butter Bend shows the whole route.
    tab.slide("Angle", -18)
    tab.slide("Strength", 36)
    assert (tags := tab.evaluate("tags()")) == ["105", "100"], tags

    # Glaze Canyon shows six seconds of it.
    tab.evaluate("document.querySelectorAll('[role=tab]')[3].click()")
    tab.slide("Angle", 0)
    tab.slide("Strength", 61)
    assert (tags := tab.evaluate("tags()"))[2:] == ["so far"], tags

    # A real ring's tag is drawn after the forecast's, and has only its two figures.
    tab.click(".toss")
    tab.wait_for("tags().then(words => (window.seen = words).length > 3)")
    tags = tab.evaluate("seen")
    assert [words == "so far" for words in tags] == [False, False, True, False, False], tags
