# Reviews

## 2027-01-08, after Edit (99e0d9e)

Everything here was seen in the released site, in Chromium.

### Bugs, worst first

**1. Links that are opened together lose courtyards, and nothing says so.**

- Input: with nothing saved, open four tabs at once, as "Open all bookmarks" does. Each is `?walls=gate&start=kites&fountains=F&name=N`, with F as `5.0.0.0`, `-5.0.0.0`, `0.5.0.0` and `0.-5.0.0`, and N as L0 to L3. I opened them with DevTools' `Target.createTarget`, with no pause.
- Right: each tab shows its courtyard, and the list has all four. A sound link adds its courtyard, and only Remove deletes one. README.md allowed for losing "one move" when two tabs save together, which a player could hardly bring about. This takes one click.
- Seen: a courtyard was missing in 11 of 15 tries, and in 1 of 15 with just two links. In one, the list had L2, L0 and L3, and L1's tab showed Garden Gate. It had no message, and its link was gone from the address, so a reload couldn't bring it back. With 0.3 s between the tabs, none was lost in 30 tries.

**2. Two of Garden Gate's first five kites aren't said to have been there at the start.** This is minor.

- Input: win Garden Gate, and point at each of the five kites in the middle.
- Right: each note says that it was there at the start, as case 8 of the Edit ticket asks. README.md and the designer treat all five as given.
- Seen: three say so. The lower left, (0,-1,0,0) 6, and the upper left, (0,0,0,-1) 8, say "The first tiles forced this kite", with a dashed dart and a red tile. In Open Plaza, paved from wall to wall, dart (0,0,0,-1) 8 does likewise. None of them invites play.

### For the owner to decide

These look deliberate, but could cost a player something.

- **An edit can take a star for good, and only says so afterward.** Win `?walls=gate&start=kites&fountains=5.0.0.0` in 1, press Start over, and edit it to add (-5,0,0,0). The page says that the win in 1 no longer counts. Edit that fountain out again, and the list says "Par 1", with no result. The ticket says that Edit keeps the best result. This is README.md's first open question.
- **An edit that matches another of yours is thrown away.** Have `fountains=1.0.4.1` as Right. Edit Two Wells, rename it, and remove its left fountain. Done closes the designer and opens Right, and a message says why. The new name is lost too. This is the second open question.
- **An edit can undo another tab's new name, without saying so.** Press Edit on Two Wells, and rename it in another tab. In the first, just add a fountain and press Done. It's Two Wells again in both.
- **Fountains that another tab changed and put back count as unchanged.** Done then saves over the courtyard. By the ticket's words it would act as in Make your own.

### What I tried, and found right

- About 300 random links, in all nine walls and from both starts, with numbers up to 99. Refusals and pars matched a separate model that closes whole corners and tries every choice. It went to four choices, but to three in Great Court, Rose Garden and Open Plaza.
- 250 edits of those, over random games with undone choices and best results. The par, kept choices, Redo, tiles and result matched the model. The hints then earned the star in all 184 games that weren't yet won.
- Double clicks and taps on Done and Cancel in six sizes of window, a held Enter, Escape during a search, and the game's keys behind the designer.
- Edits with a second tab that was open, frozen or reached by Back, and the same fountains in another order.
- Names with NUL, half a surrogate pair, markup, 30 and 31 emoji, or only spaces, through links, edits and reloads. Malformed and huge links, a save that was cut short, 25 surprises, and a list of 500.
