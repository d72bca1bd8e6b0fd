#!/usr/bin/env python3
"""Looking at another tab as a rush ends doesn't enter a typed number, and so lose the box."""
from support.chromium import open_game

HELPERS = """
const tally = () => [...document.querySelectorAll(".tally dd")].map(dd => dd.textContent).join(" ")
const field = () => document.querySelector("#rush-number")
"""

with open_game(HELPERS) as tab:
    tab.click('[aria-label="Morning rush"]')
    number = tab.evaluate("field().value")
    tab.evaluate("field().focus(); field().select()")
    tab.call("Input.insertText", text="8" if number == "7" else "7")

    # These clicks leave the focus in the field.
    tab.aim(0, 0)
    for lost in range(1, 13):
        tab.click(".toss")
        tab.wait_for(f"tally() == '{12 - lost} 0 0 {lost} 0'")

    tab.call("Target.createTarget", url="about:blank")
    tab.wait_for("!document.hasFocus()")
    tab.call("Page.bringToFront")
    assert tab.evaluate("tally()") == "0 0 0 12 0", "The finished dozen has gone."
    tab.wait_for("document.querySelector('.box') !== null")
    assert tab.evaluate("field().value") == number
