#!/usr/bin/env python3
"""Nothing reaches the loudspeaker while the game is muted."""
from support.chromium import open_game

# The ear hears whatever is connected to the loudspeaker, and keeps the last fifth of a second.
HELPERS = """
let ear
const connect = AudioNode.prototype.connect
AudioNode.prototype.connect = function (target) {
  if (target instanceof AudioDestinationNode) {
    connect.call(this, ear ??= new AnalyserNode(this.context, { fftSize: 8192 }))
  }
  return connect.apply(this, arguments)
}

function isAudible() {
  const samples = new Float32Array(8192)
  ear?.getFloatTimeDomainData(samples)
  return samples.some(sample => sample !== 0)
}

// This goes by the sound's own clock, which a busy machine may hold up.
async function listen(seconds) {
  let hasHeard = false
  for (const end = ear.context.currentTime + seconds; ear.context.currentTime < end; ) {
    hasHeard ||= isAudible()
    await new Promise(done => setTimeout(done, 20))
  }
  return hasHeard
}
"""

with open_game(HELPERS) as tab:
    # The whoosh is over within a second, and the splash then sizzles for five.
    tab.click(".toss")
    tab.evaluate("listen(1)")
    tab.wait_for("isAudible()")
    tab.click("[aria-label=Mute]")
    tab.evaluate("listen(0.5)")
    assert not tab.evaluate("listen(0.5)"), "A sound went on after Mute."

    # The setting is saved, so it has to hold from the very first sound after a reload.
    tab.call("Page.navigate", url=tab.evaluate("location.href"))
    tab.wait_for("ear === undefined && document.querySelector('.toss') !== null")
    tab.click(".toss")
    assert not tab.evaluate("listen(1.5)"), "A sound began while the game was muted."
    tab.click("[aria-label=Unmute]")
    tab.click(".toss")
    tab.wait_for("isAudible()")
