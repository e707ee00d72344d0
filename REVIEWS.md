# Reviews

## 2027-01-08, after Swing

I found no bug, and no break of the brief's three rules. Four things below are for the owner to decide.

### What I tried

In Chromium, on the built page:

- **Swing:** when each note reaches Web Audio in the ticket's cases 1 to 3, the star, Undo and reloading, and S in the menu, behind a question and during a drag.
- **Links:** damaged, escaped and overlong ones, one on top of another or of a question, and Back afterwards.
- **Saved work:** two tabs on one piece, a tab that's left and comes back, replacing a tune and getting it back, and blocked storage.
- **Dragging and layout:** letting go outside the floor, Escape, two fingers, windows from 320 to 1366 wide, and the score following a show on a phone.
- **The largest tune:** 64 four-note chords, with six robots and four hammers. It stalled the page for 0.1 s, had a hint in 6 s, and kept time.

Outside the browser, I planned 236,064 generated designs with chords, swung or not. None panicked, every clunk had a reason, and every link read back as the same design. Nobody has yet listened to the page, or tried another browser.

### For the owner to decide

1. **One more harmony note can cost nearly all the harmony.** Open the link below, which has 7 clunks, and click D in bar 6, beat 3. It then has 26, and 25 are "Too crowded to work out". README.md allows this when the steps run out, but it doesn't take a cluttered floor: this is Twinkle's, with more robots and hammers. The steps ran out for 18 of 20,000 generated tunes on the pieces' own floors, with up to four robots and two hammers added. Should the harmony that did fit be kept?

       #C.A.........x......x.....xD.B...x...H..............RE.c...x...H........x..H.R.F.G.d.e.H.RRx-EF..C(EF)CCCE(Ce)(EG)(DF)(CD).D.EG(DE)(CEF)(Bd)(CE)(CE)(EA)(CE)(DGA)(CDE)(CD)(EFB)d.(CFG)D(CE)(CF)(CDG)(de)(DF)(GB).(AB)(Cd)FF(DFGB)C.(DAB).(EB)B(Cc)(DGd)D.-3

2. **A tab that was opened before Swing came out can lose a tune.** In a tab that's still running commit 0edf2c3, write C, D and E in Your tune. Turn Swing on in a new tab. The old tab's score goes blank without a word, and one click there replaces the tune in both. The new tab's Undo is then empty. Today's page also shows the original in place of a draft that it can't read, so the next change to links could do the same. Should the page warn, and leave such a draft alone?

3. **A hint gives up early in a background tab, and doesn't say so.** In Auld Lang Syne, choose "Suggest a move" and make that move. Ask again, switch at once to another browser tab, and come back in 12 seconds. The page says "Found no single move that helps", and can't be asked again, even after a change and Undo. Left in front, it finds a move that leaves no clunks in under two seconds. Switching after half a second gives a worse move instead. README.md allows "as many as it can try in eight seconds". Should time in the background count?

4. **On a touch screen at 1366 by 650, the score's lowest rows need a scroll.** In every piece, D and C are below the window and E is cut off: the rows end at 709 px. The ticket asks for all ten at that size, and doesn't mention touch. With a mouse they fit, and on a touch screen it was the same before Swing. Should fingers get smaller rows there?
