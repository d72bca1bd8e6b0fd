#!/usr/bin/env python3
"""Every word and figure that's drawn on the river's canvas is wholly inside it."""
from support.chromium import open_game
from support.words import WATCH_WORDS

HELPERS = WATCH_WORDS + """
const drawn = new Set(), cutOff = new Set()
watchWords((pen, words, x, y) => {
  const ink = pen.measureText(words), toPixels = pen.getTransform()
  const from = toPixels.transformPoint(
    { x: x - ink.actualBoundingBoxLeft, y: y - ink.actualBoundingBoxAscent })
  const to = toPixels.transformPoint(
    { x: x + ink.actualBoundingBoxRight, y: y + ink.actualBoundingBoxDescent })
  drawn.add(words)
  if (!(from.x >= 0 && from.y >= 0 && to.x <= pen.canvas.width && to.y <= pen.canvas.height)) {
    cutOff.add(words)
  }
})

// The pointer goes round the picture, 35 of the counter's 1200 units in from its edge.
async function pointAlongEdges() {
  const canvas = document.querySelector("#river"), box = canvas.getBoundingClientRect()
  const inset = Math.max(box.width, box.height) * 35 / 1200
  for (let step = 1; step < 8; step++) {
    const x = box.left + box.width * step / 8, y = box.top + box.height * step / 8
    const spots =
      [[x, box.top + inset], [x, box.bottom - inset], [box.left + inset, y], [box.right - inset, y]]
    for (const [clientX, clientY] of spots) {
      canvas.dispatchEvent(new PointerEvent("pointermove", { clientX, clientY, bubbles: true }))
      await new Promise(requestAnimationFrame)
    }
  }
}
"""

with open_game(HELPERS) as tab:
    for width, height in [(900, 600), (390, 800), (800, 380), (375, 667), (360, 780)]:
        tab.resize(width, height)
        for river in range(4):
            tab.evaluate(f"document.querySelectorAll('[role=tab]')[{river}].click()")
            tab.evaluate("pointAlongEdges()")

    # This toss lands far beyond the picture.
    tab.aim(-75, 100)
    tab.click(".toss")
    tab.wait_for("drawn.has('Splat!')")

    drawn, cut_off = tab.evaluate("[[...drawn], [...cutOff]]")
    assert {"Drain!", "Whirlpool", "0", "so far"} <= set(drawn), drawn
    assert not cut_off, f"These were cut off: {cut_off}"
