#!/usr/bin/env python3
"""B, P and M work on a Russian keyboard, and go by their letters on Dvorak.

A page test can't give a key's letter and its place apart, so this drives the built site in Chromium.
"""
import driver

CTRL, SHIFT = 2, 8

# A run is over in a second, so the page itself notes what the cat was doing before each change.
HELPERS = """
const doings = []
new MutationObserver(changes => doings.push(...changes.map(change => change.oldValue)))
  .observe(document, { subtree: true, attributeFilter: ["aria-label"], attributeOldValue: true })
"""


def press(tab, letter, place, modifiers=0):
    for stroke in ["keyDown", "keyUp"]:
        tab.call("Input.dispatchKeyEvent", type=stroke, key=letter, code=place, modifiers=modifiers)
    tab.run("pass(1)")


def shows(tab, selector):
    return tab.run(f"document.querySelector({selector!r}) !== null")


def await_cat(tab, doing):
    while not shows(tab, f'canvas[aria-label^="The cat is {doing}"]'):
        is_early = tab.run("document.querySelector('[role=timer]').textContent.endsWith('am')")
        assert is_early, f"It's noon, and the cat still isn't {doing}."
        tab.run("pass(1)")


def check(tab):
    tab.resize(700, 400)
    tab.run("click('.playbill button')")
    await_cat(tab, "napping in the sun")

    for letter, place, modifiers, is_paused in [
        ("з", "KeyP", CTRL, False),
        ("з", "KeyP", 0, True),
        ("з", "KeyP", CTRL, True),
        ("з", "KeyP", 0, False),
        ("l", "KeyP", 0, False),
        ("p", "KeyR", 0, True),
        ("l", "KeyP", 0, True),
        ("p", "KeyR", 0, False),
    ]:
        press(tab, letter, place, modifiers)
        assert shows(tab, "dialog") == is_paused, f"After {letter}, paused should be {is_paused}."

    press(tab, "ь", "KeyM")
    assert shows(tab, '[aria-label="Strike up the band"]'), "ь didn't silence the band."

    for letter, modifiers, gait in [("и", 0, "strolling"), ("И", SHIFT, "running")]:
        press(tab, "4", "Digit4")
        await_cat(tab, "napping under the Colander")
        tab.run("doings.length = 0")
        press(tab, letter, "KeyB", modifiers)
        await_cat(tab, "napping in the sun")
        assert gait in tab.run("doings.join()"), f"{letter} didn't send her {gait}."


driver.run(check, HELPERS)
