# Reviews

## 2027-01-08, a second look (549c3b3)

This looks at play, small windows and failures, which the review below mostly didn't. Everything was seen in the site that `stet build` makes, in Chromium. I found no new way to lose saved work. The code hasn't changed since the review below, so its two bugs stand, and its first is worse than these.

### Bugs, worst first

**1. In a narrow window that's wider than it's tall, the board shrinks to a thumbnail.**

- Input: open the page in a touch window of 412 by 380, about half of a phone's split screen. Then open Make your own.
- Right: a board that's large enough to play on, with scrolling if need be. At 412 by 420 it's 412 pixels wide.
- Seen: the board is 60 pixels wide, so a tile's short side is under 4, and there are no zoom buttons. The designer's board, which has no zoom, is 81 wide. At 360 by 340, both are 29 wide. With a mouse at 455 by 220, as a laptop at 300% zoom gives, they're 88 and 109.

**2. A mouse that's resting on a dot can hold the tile at another dot, and a click lays that one.**

- Input: in Garden Gate at 1280 by 800, lay kite (1,1,0,-1) 4 and pick the dart. Move the mouse a pixel at a time, through the dot at (999,202), to the dot at (965,171). Stop 4 pixels short of its middle, which is well inside it, and click.
- Right: dart (3,1,3,-1) 9, which forces 76 tiles. That's the dot's own place, and README.md and the help say to point at a dot and the tile turns into place. A mouse that jumps straight to the dot's middle does get it.
- Seen: the preview stays at the first dot, 46 pixels away, and the click lays dart (2,2,2,0) 8, which forces 26. The preview was wrong for 28 of 40 starting points along that line, and for 3 of 40 when the mouse went on to the very middle. Darts' dots lie like this somewhere along the route of each of the eight puzzles. The note on a laid tile lags too: at full zoom, it stayed on the last tile for up to 20 pixels.

**3. With light high-contrast colors, the held shape's button can't be read.** This is minor.

- Input: open the page with `forced-colors: active` and a light scheme, as a light contrast theme in Windows gives. I emulated both in DevTools.
- Right: "Kite" is as easy to read as the other buttons, which are black on white.
- Seen: it's ivory on cream, and all but invisible.

### For the owner to decide

- **A link is lost if its search doesn't finish.** Open Two Wells' link while the .wasm file can't be fetched. The page says "Check your connection, and try again", but the link is already out of the address, so a reload gives Garden Gate and adds nothing. A reload during a slow download does the same, with no message. The player has to find the link again. README.md does say that it's taken out at once.
- **A pointer can't ask about a dart that stands alone.** In Kite Yard, lay its route's first tile, dart (1,0,0,-1) 4. Pointing anywhere on it aims the next tile, with either shape held, and never says "This dart was your choice 1". By calculation, The Clover's first dart is the only other such tile along the eight routes.

### What I tried, and found right

- Every dot in 2,700 random games, in all nine walls and from both starts. Each is on the board, and pointing afresh at its middle aims its own tile.
- Hints from random games, up to eight each, in Great Court, Rose Garden and The Cloister, where README.md says that only first choices are tested. Each ended with a star, and no hint took a second. Thirty surprises took a second at most.
- About 7,000 random clicks, taps, keys, pinches and resizes in two tabs, with rushes running. There was no error, and each tab always showed as many choices as were saved.
- Double clicks and taps on Remove, with the question's own Remove button right under them, and a held Enter there. None removed anything.
- Escape in the help or the list during a link's search, Ctrl+Z behind the list and Remove's question, keys after a button is disabled, and a drag that ends off the board.
- Storage that's full or blocked, and Done again after a worker or its .wasm file failed to load.
- A save from the build before Edit, with that build's tab still open, and a link to /index.html with a fragment.

## 2027-01-08, after Edit (99e0d9e)

Everything here was seen in the released site, in Chromium.

### Bugs, worst first

**1. Links that are opened together lose courtyards, and nothing says so.**

- Input: with nothing saved, open four tabs at once, as "Open all bookmarks" does. Each is `?walls=gate&start=kites&fountains=F&name=N`, with F as `5.0.0.0`, `-5.0.0.0`, `0.5.0.0` and `0.-5.0.0`, and N as L0 to L3. I opened them with DevTools' `Target.createTarget`, with no pause.
- Right: each tab shows its courtyard, and the list has all four. A sound link adds its courtyard, and only Remove deletes one. README.md allowed for losing "one move" when two tabs save together, which a player could hardly bring about. This takes one click.
- Seen: a courtyard was missing in 11 of 15 tries, and in 1 of 15 with just two links. In one, the list had L2, L0 and L3, and L1's tab showed Garden Gate. It had no message, and its link was gone from the address, so a reload couldn't bring it back. With 0.3 s between the tabs, none was lost in 30 tries.

**2. Two of Garden Gate's first five kites aren't said to have been there at the start.** This is minor.

- Input: win Garden Gate, and point at each of the five kites in the middle.
- Right: each note says that it was there at the start, as case 8 of the Edit ticket asks. README.md and the designer treat all five as given.
- Seen: three say so. The lower left, (0,-1,0,0) 6, and the upper left, (0,0,0,-1) 8, say "The first tiles forced this kite", with a dashed dart and a red tile. In Open Plaza, paved from wall to wall, dart (0,0,0,-1) 8 does likewise. None of them invites play.

### For the owner to decide

These look deliberate, but could cost a player something.

- **An edit can take a star for good, and only says so afterward.** Win `?walls=gate&start=kites&fountains=5.0.0.0` in 1, press Start over, and edit it to add (-5,0,0,0). The page says that the win in 1 no longer counts. Edit that fountain out again, and the list says "Par 1", with no result. The ticket says that Edit keeps the best result. This is README.md's first open question.
- **An edit that matches another of yours is thrown away.** Have `fountains=1.0.4.1` as Right. Edit Two Wells, rename it, and remove its left fountain. Done closes the designer and opens Right, and a message says why. The new name is lost too. This is the second open question.
- **An edit can undo another tab's new name, without saying so.** Press Edit on Two Wells, and rename it in another tab. In the first, just add a fountain and press Done. It's Two Wells again in both.
- **Fountains that another tab changed and put back count as unchanged.** Done then saves over the courtyard. By the ticket's words it would act as in Make your own.

### What I tried, and found right

- About 300 random links, in all nine walls and from both starts, with numbers up to 99. Refusals and pars matched a separate model that closes whole corners and tries every choice. It went to four choices, but to three in Great Court, Rose Garden and Open Plaza.
- 250 edits of those, over random games with undone choices and best results. The par, kept choices, Redo, tiles and result matched the model. The hints then earned the star in all 184 games that weren't yet won.
- Double clicks and taps on Done and Cancel in six sizes of window, a held Enter, Escape during a search, and the game's keys behind the designer.
- Edits with a second tab that was open, frozen or reached by Back, and the same fountains in another order.
- Names with NUL, half a surrogate pair, markup, 30 and 31 emoji, or only spaces, through links, edits and reloads. Malformed and huge links, a save that was cut short, 25 surprises, and a list of 500.
