#!/usr/bin/env python3
"""In a rush, the words on the river give the points that were earned, and no plain verdict."""
from support.chromium import GOOD_TOSS, open_game
from support.words import WATCH_WORDS

HELPERS = WATCH_WORDS + """
// A caption is outlined, which tells it from the figures on a tag.
const captions = new Set()
watchWords((pen, words) => captions.add(words), "strokeText")

// The page's frames keep this clock, so the tosses are as far apart on any machine.
let now = 0
const nextFrame = requestAnimationFrame.bind(window)
window.requestAnimationFrame = callback => nextFrame(() => callback(now))
async function pass(seconds) {
  for (let step = 0; step < 4 * seconds; step++) {
    now += 250
    for (let frame = 0; frame < 2; frame++) await new Promise(nextFrame)
  }
}
"""


def toss(tab, angle, strength):
    tab.aim(angle, strength)
    tab.click(".toss")
    tab.evaluate("pass(1)")


with open_game(HELPERS) as tab:
    tab.click('[aria-label="Morning rush"]')
    tab.evaluate(
        "Object.assign(document.querySelector('.chooser input'), { value: 1 })"
        ".dispatchEvent(new Event('change', { bubbles: true }))"
    )

    # The first ends at 86/97 and the last at 141/133, which a plain dozen calls "Pale +82" and
    # "Dark +28". The second misses, and the third never flips.
    for angle, strength in [(-17, 55), (0, 0), (30, 33), GOOD_TOSS]:
        toss(tab, angle, strength)
        tab.evaluate("pass(2)")
    tab.evaluate("pass(12)")

    captions = set(tab.evaluate("[...captions]")) - {"Ramp", "Fast", "Hot", "Splat!"}
    assert captions == {"Fern +82", "82", "Spare", "0", "Otto +78", "78"}, captions
