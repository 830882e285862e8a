# Kites and Darts Courtyard

A puzzle played with Penrose's two tiles. Pave your way to every fountain with a small allowance of choices. After each one, the page lays every tile that has become the only option, and one good choice can bring four hundred more. There are eight courtyards, an open plaza with no limit, and as many more as you care to make or share.

It's a web page of HTML and SVG, written in Stet. Stet's pages are experimental, and this one has only been tried in Chromium.

    stet run --watch      # serves the page, and needs Node 22.15 or later
    stet test             # runs the tests, some of which need Chromium
    stet test --scripts   # also listens to the chimes, tries real pointers, workers, tabs and high contrast, and needs Python
    slow/every_paving.sh  # checks the search against trying every choice, in some minutes
    slow/many_links.sh    # opens links together fifteen times over, in about a minute
    stet prove            # proves the claims
    stet release          # writes the site to site/dist

## How to play

Pick a kite or a dart. A faint dot marks each place where it fits, so point at one. The tile turns into place, and gold outlines show all that it would force. Turning it yourself takes it to the nearest place where it fits that way round. Point at a laid tile to see why it was forced. Each of the first five says that it was there at the start, and its note only invites you to add to the paving while the game is still going. Asking why works in a lost game too, where the headline of the loss stays up, and a note or a hint takes the place of its second line. If W picks out a tile that a zoomed board can't show together with a dead end's red marks, the board zooms out until it can.

| | Mouse | Finger or pen | Keys |
|-|-|-|-|
| Aim | point | tap or drag | ↑ ↓ |
| Turn | Turn buttons | Turn buttons | ← → |
| Change shape | right-click | Kite and Dart buttons | K, D |
| Lay | click | tap again | Enter |
| Ask why | point | tap | W, Shift+W |
| Zoom | wheel | pinch | zoom buttons |
| Pan, once zoomed | drag | drag | follows the tile |

Pointing or tapping anywhere in a dot holds that dot's tile, or the nearest's if dots overlap. So does a dot that comes under a resting mouse, as after a rush, an Undo or a change of shape. A tremor of up to four pixels undoes no turn, move, hint or question that came from a key or a button.

A double click counts as one click. A tap only lays a tile that an earlier tap, a drag or a hovering pen has aimed. Enter lays the tile whose preview is showing, unless a dialog is open or a button has the focus, when it just presses that button.

In any window of at least 320 by 220, the board and the designer's are each at least 220 pixels each way. The page may then scroll up and down, but never sideways. A finger on the game's board moves the tile, so there's room beside it to scroll.

With high-contrast colors, the held shape's button and the list's current courtyard take the theme's highlight.

A rush chimes. With the sound off, no note starts, even in a rush that's under way.

Undo and hints are free. Your choices, even those that you've undone, and your best results are kept in the browser. A saved best result or par is believed, since only its own player can edit it. Tabs that show the same courtyard follow one another. One that slept through another's moves drops its next move, and catches up.

## Courtyards of your own

**Make your own,** in the list of courtyards, opens the designer. Pick the walls of any of the nine, five kites or five darts to start, one to eight fountains, and a name. Click or tap the board to place a fountain, and do the same on a fountain to remove it. With keys, the arrows move an outline, and Enter or Space does what a click would there. A fountain that's wrong turns red, and the designer says why. Changing the walls or the start leaves the fountains where they are. Done finds the par and opens the courtyard, and Cancel changes nothing.

**Surprise me** makes and opens a random one that you don't have, with three to six fountains and a par of 3 or 4. Its walls are never those of your newest one, and seldom Garden Gate's or Kite Yard's, where such a par is rare.

Yours follow the nine in the list, where each has **Copy link, Edit** and **Remove.** Remove asks first, and then deletes the courtyard with its game and result. Any tab that's showing it goes to Garden Gate.

- The first five tiles have the tips and headings of that courtyard's own, and what they force is laid too.
- A basin's corners must all be strictly inside the walls. It mustn't touch another basin, or a tile that's there at the start.
- Four choices must be able to win. The allowance is par plus one.
- A name has up to 30 characters, counted as Unicode code points, and is kept as it was typed. A blank one becomes "My courtyard".
- Two of yours are the same if their walls, start and fountains match, in any order and under any name. Making or receiving one that you have just opens yours.

**Edit** opens the designer with a courtyard's name and fountains. Its walls and start show, but can't be changed, and the nine can't be edited. Done saves over the courtyard and opens it.

- It keeps its place in the list, and has the new design's par, allowance, plan and link. There's no search if just the name has changed. A link that was copied earlier still gives the old design.
- Done saves the name that the designer shows, even if another tab has renamed the courtyard.
- It keeps your best result, and a star goes by the new par. But a result that's below the new par can't have won the new design, so it's dropped, and the page says so.
- It keeps your choices, and then those that Redo would bring back, as far as the first that can no longer be made. If the game is now won, that counts as a win.
- Any tab that's showing it follows, and stays on it. One that slept through a change of fountains drops its next move, even a winning one, and catches up.
- If another tab has removed it since you pressed Edit, or has left it with other fountains, Done acts as it does in Make your own.
- If it would be the same as another of yours, Done opens that one, changes neither, and says so.

A link looks like `?walls=gate&start=kites&fountains=1.0.4.1_-1.0.-4.-1&name=Two%20Wells`. The walls are gate, star, clover, twins, great, kite, rose, cloister or plaza, and the start is kites or darts. A fountain is its center's four whole numbers, each from -99 to 99. The name is optional, a line break in it becomes a space, and other parameters are ignored. A link that's malformed, or that the designer would refuse, says why and changes nothing. Either way it's taken out of the address at once, so a reload doesn't open it again.

Links may be opened together, and then come in any order in the list. Each tab shows its own, and the same link in two tabs adds one courtyard. A page opens on the courtyard that was last opened or played in any tab. But a tab that has just opened a link, a surprise or a design keeps to that through a reload, until you play there or go to another.

While the page searches for a par or a hint, it says so, and Stop, which takes Hint's place, or Escape ends the search. That takes up to a few seconds, in a worker, so play can go on. Changing the game drops the search for its hint, and changing a design drops the search for its par. Going to another courtyard or to the designer drops a link or a surprise that's still on its way. A par is saved with its courtyard, which opens again with no search.

These must always hold:

- Every courtyard of yours, however it came, can be won in its par, and in no fewer choices.
- From any game with fountains that isn't yet won, following the hints, and undoing when they say to, earns the star.
- Making, opening, editing or removing a courtyard never changes another's game or best result, in any tab.
- Once you've pointed at a dot, a click there lays that dot's tile, unless you've since moved the tile by key or button.
- Opening links never loses a courtyard, or anything that was already saved.
- Changing just a name changes nothing else.
- An edit that's cancelled, stopped or refused changes nothing.

## The rules

- A tile is **legal** if it overlaps no other, its arcs join its neighbors', and each of its corners can still be closed in one of the seven possible ways. A choice has to lie against a bare side.
- A side is **bare** if some of it is inside the walls, and it has a tile on just one hand. It can take one kite or one dart. If just one of them is legal, it's **forced**, and is laid without costing a choice.
- Paving stops at the wall, where tiles are drawn cut to fit. The wall never makes a tile illegal, but the parts of tiles that lie under it still have to match. So a tile can be forced, or a game can reach a dead end, for a reason that's out of sight.
- A fountain is **reached** when a tile touches its basin. Reaching them all wins, and doing that in par earns a star.
- **Par** is the fewest choices that can win, and following the hints from the start takes just that many. A star goes by today's par, so a best result that's above it still shows, but has no star.
- A **hint** holds out a tile that leads to a win in par, whenever there is one. Otherwise it says that par can't be made from here, and gives the fewest choices to undo so that it can.
- Legal tiles can still lead to a side where neither shape fits. That's a **dead end**, which doesn't win, and stops play until it's undone. The preview warns of it.
- Undo removes a choice together with everything that it forced. Redo brings it back, until another choice is made.

A corner is four whole numbers, which count steps in four directions, so nothing drifts. Floats are used to draw, to follow the pointer, and to skip tiles that are too far apart to touch.

## What's proved

These are proved of the game's rules, for every call that returns. Here, a tile is legal if it clashes with none that's been laid. They share these gaps:

- Three pieces of geometry are only tested: whether two tiles clash (`agree`), whether a side is inside the walls (`enters_a_room`), and whether a tile touches a basin (`Basin.touches`).
- So are building a courtyard from its design (`Design.draft`), and telling whether two designs are the same (`Design.id`).
- So is the page, which hands the rules your moves, designs and pars, and shows and stores their answers. A par or a best result that it reads from storage is taken on trust.
- The rules about saving hold for one save at a time. If two tabs each save a move, an edit or a removal within a few milliseconds, one of those can be lost with no warning. A new courtyard is saved apart from them, and that it can neither be lost nor lose one of them is only tested.

**Tiles**

- A tile's sides close up, and the tile that's laid against a side shares both its ends exactly.
- One kite and one dart are the only tiles that have a given side, with its arc in the same place.
- No tile clashes with one that was laid before it.
- If two tiles share a corner and don't clash, their angles there don't overlap. If they run together from it, they share that whole side, and agree on which end of it the arc is nearer. That's all that's proved of `agree`.

**The paving**

- Its list of openings has every bare side, and nothing else.
- A tile is laid automatically only at a side that was bare just then, and only if the other shape there clashed with an earlier tile.
- No game has a bare side with just one legal tile, at its start or after a choice.
- The places that it lists are exactly the legal tiles against bare sides. Its dead ends are exactly the bare sides where neither shape is legal.

**A game**

- A new game has its courtyard's walls, fountains, allowance and first tiles. A resumed one has the same walls, fountains and allowance.
- A choice is taken if the game is still going and the tile is legal and against a bare side. Otherwise it's refused, and nothing changes.
- The tile that's laid is the one that was chosen. Every tile after it is forced, and those before it stay as they were.
- Each tile that you lay costs one choice, a forced tile costs none, and the allowance is never exceeded.
- A fountain is reached just when some tile touches its basin, and it remembers the first that did.
- A game is won just when it has fountains, all are reached, and there's no dead end.
- If it's neither won nor at a dead end, it's out of choices just when the allowance is used up. Failing that, it's "paved from wall to wall" just when no side is bare.

**Undo and results**

- Every choice can be undone, and each Undo or Redo moves one choice with all that it forced.
- Undoing any number of choices brings back the very game that was there before them, and redoing as many puts everything back.
- A new choice leaves nothing to redo, and a refused one leaves Undo and Redo alone.
- Saving a game changes no other courtyard's game or best result. If its own courtyard has been removed, or has other fountains now, it changes nothing at all.
- Otherwise, a win sets the best result to the fewest choices so far, and a game that isn't won leaves it alone.
- Your choices are saved too, with those that Redo would bring back. But if another tab has saved choices that this one hasn't seen, those stay.
- Resuming makes the saved choices again in order, as far as the first that's refused, and undoes just those that were undone.

**Your own courtyards, and hints**

- A design has no fault just when its name has at most 30 characters, it has one to eight fountains, and each is inside the walls and touches no other basin and no tile that's there at the start. Whether a basin is inside the walls, and whether two touch, are only tested.
- A design only gets a par if it has no fault. That par is from 1 to 4, and is the length of a route that wins the design when it's played with no limit. Its allowance is one more. That no shorter route wins, and that a design is refused only if four choices can't win it, are only tested.
- A surprise has no fault, three to six fountains and a par of 3 or 4. It isn't one that you had when you asked, and its walls aren't those of your newest. That one is always found, and can be won in its par, are only tested.
- A hint's tile is the next on the courtyard's known route, or else begins a route that wins in par. A hint never says to undo more choices than were made. Telling whether a game is on the known route, and saying to undo only when par can't be made, are only tested.
- Adding a courtyard changes no game and no best result, and adding one that you already have changes nothing. Removing one deletes it with its game and result, and changes no other's.
- When the courtyards that tabs have added are gathered into the list, each is there, or else one that's the same. Nothing else is added, none is added twice, and no earlier courtyard, game or best result changes.
- An edit is saved over its courtyard just when that's still there with the fountains that it had, and the edit doesn't make it the same as another of yours. If not, Done goes on to add or open a courtyard, which is only tested.
- Saving over a courtyard keeps the list's order, and changes no other courtyard, game or best result. That its walls and start can't be changed is only tested.
- An edit that keeps the fountains changes no par, game or best result.
- An edit with new fountains stores their par, and keeps your choices as far as the first that can no longer be made. A best result is kept unless it's below the new par, and a game that's now won counts as a win.

## What's only tested

- The three pieces of geometry. Each is compared with a slow model that measures polygons and arcs, and finds the seven kinds of corner by trying them all. So are the bare sides, forced tiles and dead ends of whole games in every courtyard, including The Cloister's two ends meeting in step and out of it.
- That no open corner is left with a tile that it must have, that no floor shows once no side is bare, and that rushes end.
- That the courtyards are sound: their rooms leave no seam uncovered, each route wins in par, and a search of every choice finds no shorter win. Following the hints earns each star.
- That the search finds the fewest choices. It follows each paving once, and lays just one of a set of tiles that force one another. In all nine walls and from both starts, it misses no paving that trying every choice makes within three choices. slow/every_paving.sh takes that to four, and to five in The Cloister. Pars of random designs are compared with a slow search too.
- That the hints earn the star from any game, and undo no more than they must. That's tried after every first choice in the eight puzzles, and from random games in the five whose par is 2 or 3.
- That two designs count as the same just when their walls, start and fountains match, and that a link reads back as its design.
- That the designer hands over the edit that it shows, and nothing if it's cancelled, stopped or refused. That other tabs follow an edit, even after sleeping through it, and that a new name leaves their held tile alone. That no run of edits and play leaves a best result below its par.
- That links which are opened together each show their courtyard, and undo no move, new name or removal, however late tabs hear of one another. test/links.py opens them in real tabs.
- That Remove asks first. That the page drops a search that's stopped or out of date, and follows a removal in another tab. test/searches.py sees it keep drawing through a long search.
- That a star takes a win in par or better.
- That the page plays the courtyard that it names, and only aims a tile where it can be laid. Those are checked after each event of a page test.
- That the page saves each move, says truly what it last saw, and follows other tabs. Runs of random steps in two tabs are compared with a plain history.
- All that the page draws and does: arcs, previews, counts, explanations, hints, the designer, links, Start over, zooming, and play by mouse, finger, pen and keys.
- That a dot holds and lays its own tile, however the pointer came to it, that a note is about the tile under the pointer, and that a tremor undoes no key.
- That both boards have room, and every button is in reach, in about ninety sizes of window. test/pointers.py scrolls the smallest by finger.
- That every button can be read with light and dark high-contrast colors, and that what's picked stands out. test/contrast.py measures pictures of the page, with those colors emulated.
- That a lost game says so once its rush has been shown, whatever is pointed at or asked, and that asking changes nothing.
- That no note starts with the sound off, and that a rush can be heard with it on. test/chimes.py counts the notes in Chromium, and measures what goes to the speakers. It doesn't check the tune.

Two things are checked as the page runs, and would panic: that a courtyard's first tiles don't clash, and that undoing every choice brings par within reach. A new courtyard's random id is trusted not to be in use.

## The code

In site/src, geometry/ has exact numbers and points, and rules/ has the game, with no vars or views. Start at rules/paving.stet. Claims are beside the code that they're about, and the longer proofs are in rules/proofs/. rules/search.stet finds pars and hints, and searches.stet is how workers call it, as Wasm. play.stet has the page's state, saves.stet stores it, mine.stet opens links, surprises and edits, and views/ draws it all.

It uses Stet's look, icons, dialog, toasts, shortcuts and extra/gestures, and the rules and buttons of extra/zoomable. It leaves these parts:

- The `Zoomable` view, which takes the double tap and the arrow keys that lay and turn a tile here, and that place a fountain in the designer. The designer has no zoom of its own.
- Tooltips, and toasts for news of the game, since they would cover the paving. One status line beside the board says what's happening. A toast over the title says why a link was refused, that a search couldn't start, or that an edit matched another courtyard or dropped a result.
- extra/undo, whose steps are private, so a claim can't name what a long run of Undo brings back. Two lists in rules/session.stet keep the same whole games.
