#!/usr/bin/env python3
"""In a browser that blocks storage, M silences the band for the visit, and no notice comes up.

A page test can fill the storage but can't block it, so this drives the built site in Chromium.
"""
import driver

HELPERS = """
Object.defineProperty(window, "localStorage", {
  get() { throw new DOMException("Access is denied for this document.", "SecurityError") },
})
"""


def press_m(tab):
    for stroke in ["keyDown", "keyUp"]:
        tab.call("Input.dispatchKeyEvent", type=stroke, key="m", code="KeyM")


def expect_switch(tab, label):
    tab.run("pass(5)")
    assert tab.run("document.querySelector('.switches button').ariaLabel") == label
    assert "be saved" not in tab.run("document.body.innerText"), "A notice came up."


def check(tab):
    tab.resize(390, 800)
    tab.run("click('.playbill button')")
    press_m(tab)
    expect_switch(tab, "Strike up the band")

    tab.run("click('[aria-label=\"Interval and help\"]')")
    tab.run("click('dialog .choices :nth-child(2)')")
    expect_switch(tab, "Strike up the band")

    press_m(tab)
    expect_switch(tab, "Silence the band")


driver.run(check, HELPERS)
