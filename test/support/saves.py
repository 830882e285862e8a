"""Tiles and courtyards as the page saves them, and a way to open the page on a save."""
import json


def point(a, b, c, d):
    return {"a": a, "b": b, "c": c, "d": d}


def kite(center, heading):
    return {"shape": "kite", "center": point(*center), "heading": heading}


def dart(center, heading):
    return {"shape": "dart", "center": point(*center), "heading": heading}


def puzzle(name, walls, start, fountains, route):
    centers = [point(*center) for center in fountains]
    return {"design": {"walls": walls, "start": start, "fountains": centers, "name": name},
            "route": route}


# These win Garden Gate.
FIRST_CHOICE, SECOND_CHOICE = kite((1, 1, 0, -1), 4), dart((4, -1, 3, -3), 9)
GATE_ROUTE = [FIRST_CHOICE, SECOND_CHOICE]


def resume(tab, **progress):
    """Reloads the tab with these fields of rules/progress.stet's Progress as its save."""
    tab.ask(f"localStorage.setItem('progress', {json.dumps(json.dumps(progress))})")
    tab.reload()
