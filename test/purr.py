#!/usr/bin/env python3
"""A purr is heard once, unless the band is silenced, and shows its "Prrr!" either way.

A page test can't listen, so this drives the built site in Chromium, and notes each tone that starts.
"""
import driver

HELPERS = """
const tones = []
const start = OscillatorNode.prototype.start
OscillatorNode.prototype.start = function (time) {
  tones.push({ pitch: this.frequency.value, time })
  start.call(this, time)
}

// The purr's lower note is 87 Hz, and the rest of the band plays nothing so low.
const pulses = () => tones.filter(tone => tone.pitch < 90).map(tone => tone.time)
const text = selector => document.querySelector(selector)?.textContent

function press(key) {
  const stroke = { key, code: "Key" + key.toUpperCase(), bubbles: true }
  const target = document.querySelector("dialog") ?? document.querySelector("main")
  for (const type of ["keydown", "keyup"]) target.dispatchEvent(new KeyboardEvent(type, stroke))
}

// This is all done in the page, so that a slow machine can't let her warm up first.
async function tickle() {
  while (!/^9:1\\d am/.test(text("[role=timer]"))) await pass(1)
  press("t")
  await pass(1)
  const word = text(".purr")
  press("t")
  await pass(1)
  return word
}
"""


def start_again(tab):
    tab.run("press('p'); click('dialog .choices :nth-child(2)').then(() => pass(1))")


def check(tab):
    tab.resize(700, 400)
    tab.run("click('.playbill button')")
    assert tab.run("tickle()") == "Prrr!"
    count, seconds = tab.run("pulses().length"), tab.run("pulses().at(-1) - pulses()[0]")
    assert count == 24 and 0.8 < seconds < 1.2, f"A purr and a flick gave {count} in {seconds} s."

    start_again(tab)
    assert tab.run("pulses().length") == 24, "She purred as the day began again."

    tab.run("press('m'); pass(1).then(() => { tones.length = 0 })")
    assert tab.run("tickle()") == "Prrr!"
    assert tab.run("tones.length") == 0, "There was a sound while the band was silenced."

    tab.run("press('m'); pass(2)")
    assert tab.run("tones.length") > 0, "The band didn't strike up again."
    assert tab.run("pulses().length") == 0, "The silenced purr was heard late."


driver.run(check, HELPERS)
