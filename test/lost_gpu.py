#!/usr/bin/env python3
"""A browser that loses its GPU wipes every canvas, and the page has to paint them again."""
from support.chromium import open_game

# A GPU is run in software, so that there's one to lose, and the oil's glints stand still.
FLAGS = [
    "--enable-gpu",
    "--use-angle=swiftshader",
    "--ignore-gpu-blocklist",
    "--force-prefers-reduced-motion",
]

HELPERS = """
const restored = new Set()
addEventListener("contextrestored", event => restored.add(event.target.id), true)

const canvases = () => [...document.querySelectorAll("canvas")]

// This reads a copy, since a canvas that's read directly may be moved off the GPU.
function pixels(canvas) {
  const pen = new OffscreenCanvas(canvas.width, canvas.height).getContext("2d")
  pen.drawImage(canvas, 0, 0)
  return pen.getImageData(0, 0, canvas.width, canvas.height).data
}

// Gives the number of canvases that have something on them.
let remembered
async function remember() {
  for (let frame = 0; frame < 3; frame++) await new Promise(requestAnimationFrame)
  remembered = canvases().map(pixels)
  return remembered.filter(bytes => bytes.some(byte => byte > 0)).length
}

// Edges may be smoothed differently afterward, so a few pixels can differ.
const looksAsRemembered = () => canvases().every((canvas, index) => {
  const now = pixels(canvas), was = remembered[index]
  return now.filter((byte, i) => Math.abs(byte - was[i]) > 40).length < now.length / 100
})
"""


def check_repainting(tab, canvas_count):
    assert tab.evaluate("remember()") == canvas_count
    tab.call("Browser.crashGpuProcess")
    tab.wait_for("restored.has('river')")
    tab.wait_for("looksAsRemembered()")


with open_game(HELPERS, FLAGS) as tab:
    check_repainting(tab, 1)

# Nothing moves while the box is open, so the next frame doesn't mend any of these by chance.
with open_game(HELPERS, FLAGS) as tab:
    tab.click('[aria-label="Open the box"]')
    check_repainting(tab, 1 + 24)
