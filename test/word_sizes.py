#!/usr/bin/env python3
"""The river's words are legible on every phone, and as large on its side as upright."""
import itertools

from support.chromium import GOOD_TOSS, open_game
from support.words import WATCH_WORDS

HELPERS = WATCH_WORDS + """
// The height of each word's font, in the page's pixels.
const sizes = new Map()
watchWords((pen, words) => {
  const toPixels = pen.getTransform()
  const scale = Math.hypot(toPixels.a, toPixels.b) * pen.canvas.clientWidth / pen.canvas.width
  sizes.set(words, Number(pen.font.match(/([0-9.]+)px/)[1]) * scale)
})

async function measure() {
  for (let frame = 0; frame < 6; frame++) {
    if (frame == 3) sizes.clear()
    await new Promise(requestAnimationFrame)
  }
  return Object.fromEntries(sizes)
}
"""


def measure(tab, width, height, pixel_ratio):
    tab.resize(width, height, pixel_ratio)
    return tab.evaluate("measure()")


with open_game(HELPERS) as tab:
    tab.aim(*GOOD_TOSS)
    for has_touch, way in itertools.product([True, False], ["Plain dozen", "Morning rush"]):
        tab.call("Emulation.setTouchEmulationEnabled", enabled=has_touch)
        assert tab.evaluate("matchMedia('(pointer: coarse)').matches") == has_touch
        tab.click(f'[aria-label="{way}"]')
        for pixel_ratio in [1, 3]:
            upright = measure(tab, 390, 800, pixel_ratio)
            sideways = measure(tab, 800, 380, pixel_ratio)
            assert set(upright) == set(sideways) == {"105", "100", "Ramp", "Fast", "Hot"}, upright
            assert all(sideways[word] >= upright[word] for word in upright), (sideways, upright)
            assert upright["105"] > 7.5, upright
            for width, height in [(375, 667), (360, 780)]:
                small = measure(tab, width, height, pixel_ratio)
                assert set(small) == set(upright) and small["105"] > 7.5, (width, height, small)

    # A laptop's words aren't enlarged: a tag's are 13 of the counter's 1200 units.
    laptop = measure(tab, 1280, 800, 1)
    width = tab.evaluate("document.querySelector('#river').clientWidth")
    assert abs(laptop["105"] - 13 * width / 1200) < 0.01, laptop
