#!/usr/bin/env python3
"""What a page test fakes: long searches in a real worker, and a worker or a clipboard that fails."""
import json, time
from support.chromium import run
from support.saves import kite, resume

# This takes eight fountains, the largest walls and all four choices.
HARDEST = ("?walls=plaza&start=kites&fountains=14.0.0.0_0.14.0.0_0.0.14.0_0.0.0.14"
           "_-14.0.0.0_0.-14.0.0_0.0.-14.0_0.0.0.-14")


def follow(tab, query):
    tab.post("Page.navigate", url=tab.ask("location.origin") + "/" + query)
    tab.wait_for("method", "Page.loadEventFired")
    while not tab.remark():
        pass


def arrivals(tab):
    stored = tab.ask("({...localStorage})")
    return [json.loads(text) for key, text in stored.items() if key.startswith("arrival/")]


def frames_while_searching(tab):
    """Waits for the search to end, and counts the times that the page drew and answered."""
    began, frames = time.monotonic(), 0
    while tab.ask("!!document.querySelector('.stop')"):
        frames += 1
    print(f"searched for {time.monotonic() - began:.1f} s, and answered {frames} times")
    return frames


def the_page_answers_all_through_the_longest_search(tab):
    follow(tab, HARDEST)
    assert frames_while_searching(tab) > 5
    assert tab.title() == "My courtyard Par 4", tab.title()
    tab.reload()
    assert frames_while_searching(tab) == 0 and tab.title() == "My courtyard Par 4"


def press_edit(tab):
    tab.press(*tab.middle_of(".current"))
    tab.ask("document.querySelector('.owner').scrollIntoView()")
    tab.press(*tab.middle_of(".owner button:nth-child(2)"))


def the_largest_game_outlasts_an_edit(tab):
    follow(tab, HARDEST)
    frames_while_searching(tab)
    [arrival] = arrivals(tab)
    resume(tab, choices={f"mine/{arrival['unique']}": arrival["puzzle"]["route"]})

    press_edit(tab)
    tab.press(*tab.middle_of(".placed path"))
    tab.press(*tab.middle_of("#done"))
    began, frames = time.monotonic(), 0
    while tab.ask("!!document.querySelector('.designer')"):
        frames += 1
    print(f"saved the edit in {time.monotonic() - began:.1f} s, and answered {frames} times")
    assert frames > 5
    assert tab.title() == "My courtyard Par 4" and tab.choices_made() == 4, tab.title()
    assert tab.ask("document.querySelectorAll('.fountain.flowing').length") == 7
    assert list(json.loads(tab.ask("localStorage.progress"))["fewest_to_win"].values()) == [4]


def a_search_that_is_stopped_adds_nothing_and_the_next_one_works(tab):
    follow(tab, HARDEST)
    tab.ask("document.querySelector('.stop').click()")
    assert frames_while_searching(tab) == 0
    tab.press(*tab.middle_of(".current"))
    tab.press(*tab.middle_of(".makers button:last-child"))
    frames_while_searching(tab)
    assert tab.title().startswith("Surprise"), tab.title()
    assert len(arrivals(tab)) == 1


def a_hint_searches_back_through_the_longest_par(tab):
    resume(tab, current="cloister", choices={"cloister": [
        kite((-8, -1, 2, -1), 6), kite((-11, 0, -2, 1), 0), kite((-7, 1, 4, -1), 5)]})
    tab.press(*tab.middle_of(".history button:last-child"))
    frames_while_searching(tab)
    assert tab.remark()[:2] == ["A dead end", "Par can't be made from here"], tab.remark()


def without_a_worker_the_page_says_so_and_adds_nothing(tab):
    tab.ask("(window.Worker = class extends Worker { constructor() { super('/missing.js') } }, 0)")
    tab.press(*tab.middle_of(".current"))
    tab.press(*tab.middle_of(".makers button:last-child"))
    frames_while_searching(tab)
    assert "The search couldn't start" in tab.ask("document.body.innerText")
    assert tab.title() == "Garden Gate Par 2"


def a_link_that_the_browser_will_not_copy_is_shown(tab):
    query = "?walls=gate&start=kites&fountains=5.0.0.0&name=Well"
    follow(tab, query)
    frames_while_searching(tab)
    tab.ask("(navigator.clipboard.writeText = () => Promise.reject(new Error()), 0)")
    tab.press(*tab.middle_of(".current"))
    tab.ask("document.querySelector('.owner').scrollIntoView()")
    tab.press(*tab.middle_of(".owner button"))
    assert tab.ask("document.querySelector('.owner input').value") == tab.ask("location.href") + query


run([the_page_answers_all_through_the_longest_search,
     the_largest_game_outlasts_an_edit,
     a_search_that_is_stopped_adds_nothing_and_the_next_one_works,
     a_hint_searches_back_through_the_longest_par,
     without_a_worker_the_page_says_so_and_adds_nothing,
     a_link_that_the_browser_will_not_copy_is_shown])
