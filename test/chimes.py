#!/usr/bin/env python3
"""Listens to the page, which a page test can't do."""
import time
from support.chromium import run

# Counts the notes that start, and copies whatever goes to the speakers into an echo that never
# fades, so a slow machine can't miss it.
EAR = """(() => {
  const {start} = AudioScheduledSourceNode.prototype, {connect} = AudioNode.prototype
  window.ear = {notes: 0}
  window.after_note = () => {}
  AudioScheduledSourceNode.prototype.start = function (...given) {
    ear.notes += 1
    queueMicrotask(after_note)
    return start.apply(this, given)
  }
  AudioNode.prototype.connect = function (to, ...given) {
    if (to instanceof AudioDestinationNode) {
      if (!ear.echo) {
        ear.echo = new DelayNode(this.context, {delayTime: 0.2})
        ear.meter = new AnalyserNode(this.context, {fftSize: 32768})
        for (const next of [ear.echo, ear.meter]) connect.call(ear.echo, next)
      }
      connect.call(this, ear.echo)
    }
    return connect.call(this, to, ...given)
  }
  window.is_audible = () => {
    const wave = new Float32Array(32768)
    ear.meter?.getFloatTimeDomainData(wave)
    return wave.some(level => Math.abs(level) > 0.01)
  }
})()"""

SOUND_OFF, SOUND_ON = '[aria-label="Turn the sound off"]', '[aria-label="Turn the sound on"]'
LAY, UNDO, REDO = ".hand .primary", ".history > :nth-child(1)", ".history > :nth-child(2)"

# The opening kite has a note, and so has each of the 21 tiles that it forces.
WHOLE_RUSH = 22


def click(tab, button):
    tab.press(*tab.middle_of(button))


def notes_after(tab, *buttons):
    """How many notes start between the first of these clicks and the end of the rush."""
    tab.ask("void (window.ear = {notes: 0})")
    for button in buttons:
        click(tab, button)
    while tab.remark()[0] == "Here they come":
        pass
    assert tab.remark()[0] == "Your kite forced 21 tiles", tab.remark()
    return tab.ask("ear.notes")


def expect_silence(tab, *buttons):
    notes = notes_after(tab, *buttons)
    assert notes == 0, f"{notes} notes started with the sound off"


def expect_chimes(tab, count, *buttons):
    notes = notes_after(tab, *buttons)
    assert notes == count, f"{notes} notes started with the sound on, and not {count}"
    deadline = time.monotonic() + 20
    while not tab.ask("is_audible()"):
        assert time.monotonic() < deadline, "notes started, but nothing reached the speakers"


def a_rush_chimes_just_while_the_sound_is_on(tab):
    tab.ask(EAR)
    expect_silence(tab, SOUND_OFF, LAY)
    expect_silence(tab, UNDO, REDO)
    expect_chimes(tab, WHOLE_RUSH, SOUND_ON, UNDO, REDO)
    expect_silence(tab, SOUND_OFF, UNDO, REDO)


def the_sound_is_on_at_first_and_stays_off_through_a_reload(tab):
    tab.ask(EAR)
    expect_chimes(tab, WHOLE_RUSH, LAY)
    click(tab, SOUND_OFF)
    tab.reload()
    tab.ask(EAR)
    expect_silence(tab, UNDO, REDO)


def turning_the_sound_off_silences_the_rest_of_a_rush(tab):
    tab.ask(EAR)
    # The page does this itself at the fifth note, since a click from here could come too late.
    switch = f"document.querySelector('{SOUND_OFF}')"
    tab.ask(f"void (after_note = () => ear.notes == 5 && {switch}.click())")
    expect_chimes(tab, 5, LAY)


def with_reduced_motion_a_rush_has_one_note(tab):
    tab.send("Emulation.setEmulatedMedia",
             features=[{"name": "prefers-reduced-motion", "value": "reduce"}])
    tab.ask(EAR)
    expect_chimes(tab, 1, LAY)
    expect_silence(tab, SOUND_OFF, UNDO, REDO)


run([a_rush_chimes_just_while_the_sound_is_on,
     the_sound_is_on_at_first_and_stays_off_through_a_reload,
     turning_the_sound_off_silences_the_rest_of_a_rush,
     with_reduced_motion_a_rush_has_one_note])
