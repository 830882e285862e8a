#!/usr/bin/env python3
"""Links in tabs that really run side by side, as a page test's don't."""
import contextlib, os
from support.chromium import run
from support.saves import FIRST_CHOICE, GATE_ROUTE, puzzle, resume

TRIES = int(os.environ.get("TRIES", 3))  # slow/many_links.sh makes more.
FOUNTAINS = {"L0": "5.0.0.0", "L1": "-5.0.0.0", "L2": "0.5.0.0", "L3": "0.-5.0.0"}

WELLS = "mine/3f1c0a52-7b1e-4c57-9d0a-6e2b8f4a91c3"

# Two Wells is won, and Garden Gate has one kite.
EARLIER_SAVE = {
    "current": "gate",
    "choices": {WELLS: GATE_ROUTE, "gate": [FIRST_CHOICE]},
    "undone": {WELLS: [], "gate": []},
    "fewest_to_win": {WELLS: 2},
    "mine": {WELLS: puzzle("Two Wells", "gate", "kite", [(1, 0, 4, 1), (-1, 0, -4, -1)],
                           GATE_ROUTE)},
}


@contextlib.contextmanager
def opened_together(first, names):
    link = first.ask("location.origin") + "/?walls=gate&start=kites&fountains={}&name={}"
    tabs = first.open_together([link.format(FOUNTAINS[name], name) for name in names])
    try:
        for tab in tabs:
            tab.send("Page.bringToFront")
            while not tab.ask("!!document.querySelector('.tile:not(body:has(.stop) *)')"):
                pass
        yield tabs
    finally:
        for tab in tabs:
            tab.send("Page.close")


def seen_in(tab):
    """The courtyard that the tab shows, and each that's listed after the nine."""
    tab.send("Page.bringToFront")
    tab.ask("document.querySelector('.current').click()")
    mine = tab.ask("[...document.querySelectorAll('.mine .plan')].map(it => it.innerText)")
    tab.ask("document.querySelector('.picker header button').click()")
    return tab.title(), [" ".join(it.split()) for it in mine]


def expect_each_to_show(tabs, titles, listed):
    for tab, title in zip(tabs, titles):
        for _ in ["before a reload", "and after"]:
            shown, mine = seen_in(tab)
            assert (shown, sorted(mine)) == (title, sorted(listed)), f"{title}: {shown}, {mine}"
            tab.reload()


def four_links_add_four_courtyards(first):
    titles = [f"{name} Par 1" for name in FOUNTAINS]
    for _ in range(TRIES):
        first.start_afresh(first.ask("location.origin"))
        with opened_together(first, FOUNTAINS) as tabs:
            expect_each_to_show(tabs, titles, titles)
        first.send("Page.bringToFront")


def five_links_leave_an_earlier_save_as_it_was_and_one_can_be_removed(first):
    resume(first, **EARLIER_SAVE)
    names, wells = ["L0", "L0", "L1", "L2", "L3"], "Two Wells Par 2, won in 2 ★"
    titles = [f"{name} Par 1" for name in names]
    with opened_together(first, names) as tabs:
        expect_each_to_show(tabs, titles, [wells] + titles[1:])
        assert seen_in(tabs[0])[1][0] == wells

        for button in [".current", '[aria-label="Remove L1"]', "dialog.confirm .danger",
                       ".picker header button"]:
            tabs[0].ask(f"document.querySelector('{button}').click()")
        titles[2] = "Garden Gate Par 2"
        expect_each_to_show(tabs, titles, [wells, "L0 Par 1", "L2 Par 1", "L3 Par 1"])
        tabs[2].send("Page.bringToFront")
        assert tabs[2].ask("document.querySelectorAll('.tile').length") == 27


run([four_links_add_four_courtyards,
     five_links_leave_an_earlier_save_as_it_was_and_one_can_be_removed])
