# Kites and Darts Courtyard

A puzzle played with Penrose's two tiles. Pave your way to every fountain with a small allowance of choices. After each one, the page lays every tile that has become the only option, and one good choice can bring four hundred more. There are eight courtyards, and an open plaza with no limit.

It's a web page of HTML and SVG, written in Stet. Stet's pages are experimental, and this one has only been tried in Chromium.

    stet run --watch    # serves the page, and needs Node 22.15 or later
    stet test           # runs the tests, some of which need Chromium
    stet prove          # proves the claims
    stet release        # writes the site to site/dist

## How to play

Pick a kite or a dart, and point at the edge of the paving. The tile turns into place, and gold outlines show all that it would force. Turning it yourself takes it to the nearest place where it fits that way round. Point at a laid tile to see why it was forced.

| | Mouse | Finger | Keys |
|-|-|-|-|
| Aim | point | tap or drag | ↑ ↓ |
| Turn | Turn buttons | Turn buttons | ← → |
| Change shape | right-click | Kite and Dart buttons | K, D |
| Lay | click | tap again | Enter |
| Zoom | wheel | pinch | zoom buttons |

Undo and hints are free. Your choices and best results are kept in the browser.

## The rules

- A tile is **legal** if it overlaps no other, its arcs join its neighbors', and each of its corners can still be closed in one of the seven possible ways. A choice has to lie against a bare side.
- A bare side can take one kite or one dart. If just one of them is legal, it's **forced**, and is laid without costing a choice.
- Paving stops at the wall, where tiles are cut to fit. The wall never makes a tile illegal, so it never forces one.
- A fountain is **reached** when a tile touches its basin. Reaching them all wins, and doing that in par earns a star.
- Legal tiles can still lead to a side where neither shape fits. That's a **dead end**, which doesn't win, and stops play until it's undone. The preview warns of it.
- Undo removes a choice together with everything that it forced.

A corner is four whole numbers, which count steps in four directions, so nothing drifts. Floats are used to draw, to follow the pointer, and to skip tiles that are too far apart to touch.

## What's proved

These hold for every call that returns. "Clash" means what `agree` in site/src/rules/matching.stet says, and that function is only tested.

- A tile's sides close up, and the tile that's laid against a side shares both its ends exactly.
- One kite and one dart are the only tiles that have a given side, with its arc in the same place.
- No tile clashes with one that was laid before it.
- A tile is laid automatically only if the other shape, at the same side, clashes with an earlier tile.
- After a rush, no side on the paving's list of bare sides has just one legal tile. That the list has exactly the bare sides is only tested.
- Each tile that you lay costs one choice, a forced tile costs none, and the allowance is never exceeded.
- Undo, straight after a choice, brings back the very game that was there before it. Longer runs of Undo and Redo are only tested.
- Recording a game never makes a best result worse.

## What's only tested

- That clashes are what the rules above say. `agree` is compared with a slow model that measures polygons and arcs, and finds the seven kinds of corner by trying them all. The same model checks every tile of random games, and that no open corner is left with a tile that it must have.
- That rushes end, that fountains and dead ends are noticed, and that each courtyard can be won in par. Nothing here checks that par is the fewest possible.
- All that the page draws and does: previews, counts, explanations, hints, saving, and play by mouse, finger and keys. No test listens to the chimes.

## The code

In site/src, geometry/ has exact numbers and points, and rules/ has the game, with no vars or views. Start at rules/paving.stet. play.stet has the page's state, and views/ draws it.

It uses Stet's look, icons, dialog, shortcuts and extra/gestures, and the rules and buttons of extra/zoomable. It leaves these parts:

- The `Zoomable` view, which takes the double tap and the arrow keys that lay and turn a tile here.
- Toasts and tooltips, since they would cover the paving. One status line beside the board says what's happening.
- extra/undo, whose steps are private, so a claim can't name what a long run of Undo brings back. Two lists in rules/session.stet keep the same whole games.
