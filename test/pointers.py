#!/usr/bin/env python3
"""Presses that a page test can't make: a pen's, a swipe, a wheel's, and a mouse that slips."""
from support.chromium import run
from support.saves import FIRST_CHOICE, dart, kite, resume


def a_pen_that_cannot_hover_aims_first_and_then_lays(tab):
    for spot in [(0, 6), (2, 0.5), (-2, 0.5)]:
        tab.press(*tab.pixel_of(*spot), kind="pen", slip=spot[0] / 2)
        assert tab.choices_made() == 0, f"a first tap at {spot} laid a tile"
    tab.press(*tab.pixel_of(-2, 0.5), kind="pen", count=2)
    assert tab.choices_made() == 1


def a_pen_that_hovers_lays_at_one_tap(tab):
    tab.pointer("mouseMoved", *tab.pixel_of(2, 0.5), pointerType="pen")
    tab.press(*tab.pixel_of(2, 0.5), kind="pen")
    assert tab.choices_made() == 1


def a_pen_asks_why_after_a_loss(tab):
    resume(tab, choices={"gate": [
        FIRST_CHOICE, dart((-1, 0, -1, 1), 0), kite((4, -1, 3, -3), 2), kite((-1, -2, -2, -3), 5)]})
    tab.press(*tab.middle_of(".choice + .choice"), kind="pen")
    assert tab.remark()[:2] == ["Out of choices", "This dart was your choice 2"], tab.remark()
    tab.pointer("mouseMoved", *tab.middle_of(".choice"), pointerType="pen")
    assert tab.remark()[:2] == ["Out of choices", "This kite was your choice 1"], tab.remark()
    assert tab.choices_made() == 4


def a_double_click_on_a_plan_lays_nothing_even_if_it_slips(tab):
    tab.press(*tab.middle_of(".current"))
    x, y = tab.middle_of(".plan:nth-child(6) svg")
    tab.pointer("mouseMoved", x, y)
    tab.press(x, y)
    tab.pointer("mouseMoved", x + 1, y)
    assert tab.ask("!!document.querySelector('.aiming')"), "the mouse isn't near the paving"
    tab.press(x + 1, y, count=2)
    assert tab.choices_made() == 0, "the second click laid a tile"
    tab.press(x + 1, y)
    assert tab.choices_made() == 1


def held_at(tab):
    return tab.ask("document.querySelector('.held')?.style.translate")


def a_dot_that_the_wheel_brings_under_the_mouse_holds_its_tile(tab):
    for number in range(1, 11):
        x, y = tab.middle_of(f":nth-child({number} of .place)")
        tab.pointer("mouseMoved", x, y)
        its_own = held_at(tab)
        tab.pointer("mouseMoved", *tab.pixel_of(0, -0.1))  # Or the zoom would follow the tile.
        for _ in range(2):
            tab.press(*tab.middle_of('[aria-label="Zoom in"]'))
        tab.pointer("mouseMoved", x, y)
        assert held_at(tab) != its_own, f"dot {number} is still under the mouse"
        for _ in range(6):  # This zooms right out.
            tab.pointer("mouseWheel", x, y, deltaX=0, deltaY=300)
        assert held_at(tab) == its_own, f"dot {number}"


def a_click_on_a_dot_that_the_mouse_never_moved_to_lays_its_tile(tab):
    x, y = tab.middle_of(":nth-child(5 of .place)")
    tab.press(x, y)
    laid_x, laid_y = tab.middle_of(".choice circle")
    assert abs(laid_x - x) < 1 and abs(laid_y - y) < 1


def swipe_to(tab, button, x):
    """Swipes up the smallest window at this distance from its left, until all the button shows."""
    for _ in range(8):
        if tab.ask(f"document.querySelector('{button}').getBoundingClientRect().bottom") < 221:
            return
        for y in range(200, 20, -20):
            tab.send("Input.dispatchTouchEvent", type="touchStart" if y == 200 else "touchMove",
                     touchPoints=[{"x": x, "y": y}])
            tab.ask("0")
        tab.send("Input.dispatchTouchEvent", type="touchEnd", touchPoints=[])
    assert False, f"a finger can't scroll to {button}"


def a_finger_scrolls_past_a_board_that_fills_the_window(tab):
    tab.resize(320, 220, has_fingers=True)
    swipe_to(tab, ".history button", 20)
    for button in [".current", ".makers button"]:
        tab.ask(f"document.querySelector('{button}').click()")
    swipe_to(tab, "#done", 160)
    assert tab.ask("document.querySelectorAll('.placed').length") == 0


run([a_pen_that_cannot_hover_aims_first_and_then_lays,
     a_pen_that_hovers_lays_at_one_tap,
     a_pen_asks_why_after_a_loss,
     a_double_click_on_a_plan_lays_nothing_even_if_it_slips,
     a_dot_that_the_wheel_brings_under_the_mouse_holds_its_tile,
     a_click_on_a_dot_that_the_mouse_never_moved_to_lays_its_tile,
     a_finger_scrolls_past_a_board_that_fills_the_window])
