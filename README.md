# Kites and Darts Courtyard

This web page is a puzzle that's played with Roger Penrose's two tiles, the kite and the dart, whose pattern never repeats. You pave your way to every fountain in a courtyard, and may choose only a few tiles. After each choice, the page lays for free every tile that has become the only option, so one good choice can bring four hundred more. There are eight puzzles, an open plaza with no limit, and as many courtyards of your own as you care to make or share.

## Running it

You need Stet, and Node 22.15 or later. Run this in the project's folder, and open the address that it prints.

    stet run --watch

To put it on a web host, run `stet release`, which writes the site to site/dist. Stet's pages are experimental, and this one has only been tried in Chromium.

## Your first game

The page opens on Garden Gate, which has five kites, two dry fountains and an allowance of four choices. Two are enough. Use just the buttons for now, since pointing at the board moves your tile.

1. A kite is already held out, and gold outlines show what would follow it. The page says "This kite forces 21 tiles".
2. Press **Lay it,** and wait for the rush of tiles to end. There are now 27 tiles, and one fountain is flowing.
3. Press **Dart.** The page says "This dart forces 57 tiles", and "That would set every fountain flowing."
4. Press **Lay it** again. There are now 85 tiles, and the page says "Every fountain is flowing", and "You used just 2 choices, which earns a star."

Press **Next courtyard** to go on, or press the courtyard's name for a list of them all. From here on, choose your own places. A faint dot marks each place where your tile fits, and the tile turns into place when you point at one. Point at a laid tile to learn why it's there. Undo and Hint cost nothing, and your games are kept in the browser.

| | Mouse | Finger or pen | Keys |
|-|-|-|-|
| Aim | point | tap or drag | ↑ ↓ |
| Turn | Turn buttons | Turn buttons | ← → |
| Change shape | right-click or Ctrl+click | Kite and Dart buttons | K, D |
| Lay | click | tap again | Enter |
| Ask why | point | tap | W, Shift+W |
| Zoom | wheel | pinch | zoom buttons |
| Pan, once zoomed | drag | drag | follows the tile |

## What's proved

`stet prove` proves these of the game's rules, for every call that returns and one save at a time. Here, a tile is legal if it clashes with none that's been laid. The proofs rest on the first list in the next section.

**Tiles and the paving**

- A tile's sides close up. One kite and one dart are the only tiles that have a given side with its arc in the same place, and each shares both its ends exactly.
- No tile clashes with an earlier one. If two tiles share a corner and don't clash, their angles there don't overlap. If they run together from it, they share that whole side, and agree on which end the arc is nearer.
- A tile is laid automatically only at a side that was bare just then, and only if the other shape there clashed with an earlier tile. No game is left with a bare side that has just one legal tile.
- The paving lists exactly the bare sides, the legal tiles against them, and the dead ends.

**A game**

- A new or resumed game has its courtyard's walls, fountains and allowance, and a new one has its first tiles.
- A choice is taken just when the game is still going and the tile is legal and against a bare side. That very tile is laid, every tile after it is forced, and those before it stay. A refused choice changes nothing.
- Each tile that you lay costs one choice, a forced tile costs none, and the allowance is never exceeded.
- A fountain is reached just when some tile touches its basin, and it remembers the first that did.
- A game is won just when it has fountains, all are reached, and there's no dead end. If it's neither won nor at a dead end, it's out of choices just when the allowance is used up. Failing that, it's paved from wall to wall just when no side is bare.
- Every choice can be undone, together with all that it forced. Any number of Undos brings back the very game that was there, and as many Redos put everything back. A new choice leaves nothing to redo.
- A hint's tile is the next on the courtyard's known route, or else begins a route that wins in par. A hint never says to undo more choices than were made.

**Saves**

- Saving a game, or adding, editing or removing a courtyard, changes no other courtyard's game or best result.
- Your choices are saved, with those that Redo would bring back, but never over another tab's that this one hasn't seen. A win sets the best result to the fewest choices so far, and other play leaves it alone. Nothing is saved if the courtyard has been removed or has other fountains now.
- Resuming makes the saved choices again, as far as the first that's refused, and undoes just those that were undone.
- Adding a courtyard that you already have changes nothing. Removing one deletes it with its game and result.
- When the courtyards that tabs have added are gathered into the list, each is there, or else one that's the same. Nothing else is added, none is added twice, and nothing that was saved earlier changes.
- An edit is saved over its courtyard just when that still has the fountains that it had, and wouldn't become the same as another of yours. The list keeps its order.
- An edit that keeps the fountains changes no par, game or best result. One with new fountains stores their par, and keeps your choices as far as the first that can no longer be made. It keeps a best result unless that's below the new par, and a game that's now won counts as a win.

**Designs**

- A design has no fault just when its name has at most 30 characters, it has one to eight fountains, and each is inside the walls and touches no other basin and no tile that's there at the start.
- Only a design with no fault gets a par. That's from 1 to 4, and is the length of a route that wins the design when it's played with no limit. Its allowance is one more.
- A surprise has no fault, three to six fountains and a par of 3 or 4. It isn't one that you had when you asked, and its walls aren't those of your newest.

## What's only tested

The proofs rely on these, which are only tested:

- The geometry says truly whether two tiles clash, whether a side or a basin is inside the walls, and whether a basin touches a tile or another basin. A slow model that measures polygons and arcs checks this, and whole games in every courtyard too.
- A design is built into the right courtyard, and two count as the same just when their walls, start and fountains match.
- A hint can tell whether a game is on the known route.
- The page hands the rules your moves, designs and pars, and shows and stores their answers. That includes keeping an edit's walls and start fixed, and what Done does with an edit that can't be saved over its courtyard.

These are only tested too:

- Rushes end, no open corner is left with a tile that it must have, and no floor shows once no side is bare.
- The nine courtyards' rooms leave no seam uncovered. Each puzzle's route wins in par, and trying every choice finds no shorter win.
- The search finds the fewest choices, and refuses a design only if four can't win it. In all nine walls and from both starts, it misses no paving that three choices can make. slow/every_paving.sh takes that to four, and to five in The Cloister.
- A surprise is always found, and can be won in its par. A link reads back as its design.
- A star takes a win in par or better, and no run of edits and play leaves a best result below its par.
- The hints earn the star, and undo no more than they must. That's tried after every first choice in the eight puzzles, and from random games in the five whose par is 2 or 3.
- Tabs follow one another's moves, edits and removals, even after sleeping through them. Links that are opened together lose nothing, however late tabs hear of one another.
- The page draws, says and sounds what the rules below ask, by mouse, finger, pen and keys, and in about ninety sizes of window. High-contrast colors are emulated, and the chimes' tune isn't checked.

Two things are checked as the page runs, and would panic: a courtyard's first tiles don't clash, and undoing every choice brings par within reach. Two are taken on trust: a new courtyard's random id isn't in use, and a saved par or best result is true, since only its own player can edit it.

## Rules that must always hold

- Every courtyard of yours, however it came, can be won in its par, and in no fewer choices.
- From any game with fountains that isn't yet won, following the hints, and undoing when they say to, earns the star.
- Once you've pointed at a dot, a click there lays that dot's tile, unless you've since moved the tile by key or button.
- Making, opening, editing or removing a courtyard never changes another's game or best result, in any tab.
- Opening links never loses a courtyard, or anything that was already saved.
- Changing just a name changes nothing else.
- An edit that's cancelled, stopped or refused changes nothing.

## The finer rules

### Paving and winning

- A tile is **legal** if it overlaps no other, its arcs join its neighbors', and each of its corners can still be closed in one of the seven possible ways. A choice has to lie against a bare side.
- A side is **bare** if some of it is inside the walls, and it has a tile on just one hand. If just one shape is legal there, that tile is **forced,** and costs no choice.
- If neither shape fits at a bare side, that's a **dead end,** which doesn't win, and stops play until it's undone. The preview warns of it.
- Paving stops at the wall, where tiles are drawn cut to fit. The wall never makes a tile illegal, but what lies under it still has to match, so the reason for a forced tile or a dead end may be out of sight.
- A fountain is **reached** when a tile touches its basin, and reaching them all wins.
- **Par** is the fewest choices that can win, and a win in par earns a star. A star goes by today's par, so a best result that's above it shows with no star.
- A **hint** holds out a tile that leads to a win in par, if there is one. Otherwise it gives the fewest choices to undo so that there is.
- Undo removes a choice with everything that it forced. Redo brings it back, until another choice is made.

### Aiming and asking

- Pointing or tapping anywhere in a dot holds that dot's tile, or the nearest's if dots overlap. So does a dot that comes under a resting mouse, as after a rush, an Undo or a change of shape.
- Turning a tile takes it to the nearest place where it fits that way round. A tremor of up to four pixels undoes no turn, move, hint or question that came from a key or a button.
- A double click counts as one click. A tap only lays a tile that an earlier tap, a drag or a hovering pen has aimed. Enter lays the tile whose preview is showing, unless a dialog is open or a button has the focus, when it just presses that button.
- Each of the first five tiles says that it was there at the start. Its note invites you to add to the paving only while the game is still going.
- In a lost game, the headline of the loss stays up, and a note or a hint takes the place of its second line. If W picks out a tile that a zoomed board can't show together with a dead end's red marks, the board zooms out until it can.

### Saves and tabs

- The browser keeps your choices, even those that you've undone, your best results and your own courtyards.
- A page opens on the courtyard that was last opened or played in any tab. But a tab that has just opened a link, a surprise or a design keeps to that through a reload, until you play there or go to another.
- Every tab that shows a courtyard follows the moves and edits that are made there, and goes to Garden Gate if it's removed. A tab that slept through a move or a change of fountains drops its next move, and catches up. A win with the old fountains doesn't count.

### Courtyards of your own

Yours follow the nine in the list, where each has **Copy link, Edit** and **Remove.** Remove asks first, and then deletes the courtyard with its game and result. Two of yours are the same if their walls, start and fountains match, in any order and under any name, and making or receiving one that you have just opens yours.

**Make your own,** in the list, opens the designer. Pick the walls of any of the nine, five kites or five darts to start, one to eight fountains, and a name. Click or tap the board to place or remove a fountain, or move an outline with the arrows and press Enter or Space. Done finds the par and opens the courtyard, and Cancel changes nothing.

- The first five tiles have the tips and headings of that courtyard's own, and what they force is laid too. Fountains don't move when the walls or the start change.
- A basin's corners must all be strictly inside the walls, and it mustn't touch another basin or a tile that's there at the start. A fountain that's wrong turns red, and the designer says why.
- Four choices must be able to win. The allowance is par plus one.
- A name has up to 30 Unicode code points, and is kept as it was typed. A blank one becomes "My courtyard".

**Surprise me** makes and opens a random one that you don't have, with three to six fountains and a par of 3 or 4. Its walls are never those of your newest one, and seldom Garden Gate's or Kite Yard's, where such a par is rare.

**Edit** opens the designer, where you can change the name and the fountains, but not the walls or the start. Done saves over the courtyard and opens it, with the name that the designer shows, even if another tab has renamed it.

- It keeps its place in the list, and has the new design's par, allowance, plan and link. A link that was copied earlier gives the old design. A new name needs no search.
- It keeps your choices, and then those that Redo would bring back, as far as the first that can no longer be made. If the game is now won, that counts as a win.
- It keeps your best result, unless that's below the new par. Then it's dropped, and the page says so.
- If another tab has removed it since you pressed Edit, or has left it with other fountains, Done acts as it does in Make your own.
- If it would be the same as another of yours, Done opens that one, changes neither, and says so.

**A link** looks like `?walls=gate&start=kites&fountains=1.0.4.1_-1.0.-4.-1&name=Two%20Wells`.

- The walls are gate, star, clover, twins, great, kite, rose, cloister or plaza, and the start is kites or darts. A fountain is its center's four whole numbers, each from -99 to 99. The name is optional, a line break in it becomes a space, and other parameters are ignored.
- A link that's malformed, or that the designer would refuse, says why and changes nothing. Every link is taken out of the address at once, so a reload doesn't open it again.
- Links that are opened together come in any order in the list. Each tab shows its own, and the same link in two tabs adds one courtyard.

### Searches

Finding a par or a hint takes up to a few seconds, and play can go on meanwhile. The page says that it's searching, and Escape or Stop, which takes Hint's place, ends that. Changing the game drops the search for its hint, and changing a design drops the search for its par. Going to another courtyard or to the designer drops a link or a surprise that's still on its way. A par is saved with its courtyard, which opens again with no search.

### Windows, colors and sound

- In any window of at least 320 by 220, the board and the designer's are each at least 220 pixels each way. The page may then scroll up and down, but never sideways, and there's room beside the game's board for a finger to scroll.
- With high-contrast colors, the held shape's button and the list's current courtyard take the theme's highlight.
- A rush chimes. With the sound off, no note starts, even in a rush that's under way.

## Known limits

- If a link's search fails, or the page is reloaded during it, the link has to be opened again.
- A pointer can't ask about a dart that stands alone, such as the first on Kite Yard's route, since pointing at it aims the next tile. W can.
- If two tabs each save a move, an edit or a removal within a few milliseconds, one of those can be lost with no warning.

## The code

    stet test             # runs the tests, some of which need Chromium
    stet test --scripts   # also tries real sound, pointers, workers and tabs, and needs Python
    stet prove            # proves the claims
    slow/every_paving.sh  # checks the search against trying every choice, in some minutes
    slow/many_links.sh    # opens links together fifteen times over, in about a minute

In site/src, geometry/ has exact numbers and points. A corner is four whole numbers, which count steps in four directions, so nothing drifts. Floats are used to draw, to follow the pointer, and to skip tiles that are too far apart to touch.

rules/ has the game, with no vars or views, so start at rules/paving.stet. Claims are beside the code that they're about, and the longer proofs are in rules/proofs/. The spec functions, model.tests and slow_search.tests repeat the rules on purpose, so keep them apart from the code that they check. Workers call the searches as Wasm, through searches.stet.

views/ draws the page's state, which is in these files. None imports one that's below it.

| File | What it has |
|-|-|
| saves.stet | what the browser keeps |
| current.stet | the open courtyard and its game |
| rush.stet | how much of a rush has been shown |
| aiming.stet | the held tile, and whether the pointer or a key has the last word |
| hints.stet | the search for a hint, and its answer |
| play.stet | moves, and following other tabs |
| mine.stet | links, surprises, edits and removals |
| visits.stet | going to a courtyard in the list |

A test is beside the file that it's about, or in a file that's named for its subject, such as stars.tests. Those of saving are in saving/. The page tests' helpers are in testing/, and the scripts' are in test/support at the project's top.

The page uses Stet's look, icons, dialog, toasts, shortcuts and extra/gestures, and the rules and buttons of extra/zoomable. It leaves these parts:

- The `Zoomable` view takes the double tap and the arrow keys, which lay and turn a tile here, and place a fountain in the designer. The designer has no zoom.
- Tooltips, and toasts for news of the game, would cover the paving, so one status line says what's happening. A toast over the title says why a link was refused, that a search couldn't start, or that an edit matched another courtyard or dropped a result.
- extra/undo keeps its steps private, so a claim couldn't name what a long run of Undo brings back. Two lists in rules/session.stet keep the same whole games.
