"""Lets a script read the words that the page draws on a canvas."""

# The watcher is given the pen, the words and their place, just before `method` draws them.
WATCH_WORDS = """
function watchWords(watcher, method = "fillText") {
  const draw = CanvasRenderingContext2D.prototype[method]
  CanvasRenderingContext2D.prototype[method] = function (words, x, y) {
    watcher(this, words, x, y)
    draw.call(this, words, x, y)
  }
}
"""
