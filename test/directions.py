#!/usr/bin/env python3
"""In a small window, a finger can scroll to the Gala's last direction, and moves nothing else.

A page test's scroll can stop a line short of the end, so this drives the built site in Chromium.
"""
import driver

HELPERS = """
localStorage.scrapbook = '{"earliest_triumph":1,"passing_clouds":1,"spring_cleaning":1}'

const box = selector => document.querySelector(selector).getBoundingClientRect()
const frame = () => JSON.stringify([box("dialog h2"), box(".choices")])
const isLastInSight = () => box("dd:last-child").bottom <= box("dl").bottom
"""


def swipe_up(tab):
    x, y = tab.run("box('dl').left + 50"), tab.run("box('dl').bottom - 10")
    for step in range(8):
        stroke = "touchMove" if step else "touchStart"
        tab.call("Input.dispatchTouchEvent", type=stroke, touchPoints=[{"x": x, "y": y - 20 * step}])
        tab.run("pass(1)")
    tab.call("Input.dispatchTouchEvent", type="touchEnd", touchPoints=[])


def check(tab):
    tab.call("Emulation.setTouchEmulationEnabled", enabled=True)
    tab.run("click('.playbill button')")
    for width, height in [(360, 640), (568, 320), (320, 568), (500, 568), (844, 320)]:
        tab.resize(width, height)
        tab.run("click('[aria-label=\"Interval and help\"]')")
        tab.run("pass(2).then(() => document.getAnimations().forEach(flight => flight.cancel()))")
        frame = tab.run("frame()")
        for _ in range(4):
            swipe_up(tab)

        assert tab.run("isLastInSight()"), f"The last one is out of reach at {width} by {height}."
        assert tab.run("frame()") == frame, f"The whole poster scrolled at {width} by {height}."
        tab.run("click('dialog .primary')")


driver.run(check, HELPERS)
