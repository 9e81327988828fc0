#!/usr/bin/env python3
"""The picture comes back after the browser wipes the page's canvases.

A browser does that when its graphics driver restarts. No step of a page test causes it, so this
drives the built site in Chromium.
"""
import driver

# This runs in the page, ahead of the page's own script.
HELPERS = """
const pens = new Set()
const getContext = HTMLCanvasElement.prototype.getContext
HTMLCanvasElement.prototype.getContext = function (...options) {
  const pen = getContext.apply(this, options)
  pens.add(pen)
  return pen
}

async function picture() {
  await pass(3)
  return document.querySelector("canvas").toDataURL()
}

// These are the HTML standard's steps for a context that's lost and then restored.
function wipe(pen) {
  pen.canvas.dispatchEvent(new Event("contextlost"))
  pen.reset()
  pen.canvas.dispatchEvent(new Event("contextrestored"))
}

async function survives(isWiped) {
  const before = await picture()
  Array.from(pens).filter(pen => isWiped(pen.canvas)).forEach(wipe)
  return (await picture()) === before
}
"""


def check(tab):
    # The interval holds the picture still.
    tab.run("click('.playbill button')")
    tab.run("click('[aria-label=\"Interval and help\"]')")

    # Each canvas is restored in its own time, whether it's on the page or kept aside.
    for width, height in [(700, 400), (1280, 800)]:
        tab.resize(width, height)
        for which in ["true", "canvas.isConnected", "!canvas.isConnected"]:
            is_same = tab.run(f"survives(canvas => {which})")
            assert is_same, f"The picture didn't come back: {which}, at {width} by {height}."


driver.run(check, HELPERS)
