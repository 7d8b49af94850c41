# Reviews

## 2027-01-09, at 68d1bfe

Tried on the built site in Chromium, by real mouse, touch and key events:

- Check on 1,637 random layouts. It agreed with a separate solver, written for this review, on all
  1,433 that the solver finished. The slowest check took 3 seconds.
- Following Hint wins all twelve beaches in par, and 192 random ones with 0, 3 or 8 spare moves.
- Odd names, damaged links and links past each limit. Storage that's full, blocked or cut short.
- Two tabs, a tab of the last version, and a rollback. Held keys, double clicks, drags that are
  interrupted, and ten sizes of window.

Nothing that's proved was found false. Not tried: other browsers, a real phone, a screen reader, sound.

### Bugs

**1. Opening a beach in a tab where it's over erases the game that another tab has on it.**

- Input: in tab A, win beach 1, and leave "High and dry" showing. In tab B, restart beach 1 and haul
  Puffin twice, which leaves 7 moves. In tab A, choose beach 1 from the list. Reload tab B.
- Right: 7 moves left. README.md says that the game that's kept is the one that was moved last, and
  tab A has made no move since.
- Seen: 9 moves left, and the saved game has no moves. There's no warning. Undo brings nothing back
  in tab B, and in tab A it brings back the old win.
- A beach of your own loses its game in the same way. It also does if tab A follows its link, or
  keeps it again under a new name, though the dialog says "this only renames it".

**2. Holding Space on the last move also presses the result's button.**

- Input: on beach 1, haul Puffin twice, carry the log in row 1 to row 10, and haul her once more. With
  the focus on Puffin, hold Space for 2 seconds, so that it repeats, and let go. With reduced motion,
  0.7 seconds is enough.
- Right: one haul, and "High and dry" stays, as it does for one press or a held Enter. README.md says
  that a key that's held down acts once, except for Undo and Redo.
- Seen: the page goes on to "2. Side by Side". The score is saved. If the haul loses the game instead,
  "Try again" is pressed, and the beach restarts.

**3. On a small phone on its side, the result covers the top bar's buttons.**

- Input: in a touch window of 667 by 375, win beach 1, and tap the middle of "1. First Drops".
- Right: the list of beaches opens. The result isn't a modal dialog, and can't be closed.
- Seen: nothing happens, since the result covers 57% of that button, and the start of the status line.
  It covers 99% of the button at 667 by 331, and all of it at 568 by 320, so a player has to leave
  the result or turn the phone to reach the list. After a loss at 568 by 320 it covers all of Mute,
  How to play and the count of moves.

### For the owner to decide

- **A tab that's behind stays behind.** With beach 1 at its start in tab A, haul twice in tab B and
  close it. Choosing beach 1 in tab A still shows 9 moves left, and one move there replaces the longer
  game without warning. That follows the rule of the game that was moved last.
- **Another tab ends the builder's Undo.** Clear a draft in tab A, and change the lanes in tab B. Now
  neither tab can bring the draft back, though README.md says that Undo can until a reload.
- **A rollback loses spare moves.** Keep one layout as "Easy" with 8 and "Hard" with 0, and win Easy.
  Serve the version before spare moves, keep any beach, and go back to this version. Both now have 4,
  Easy shows no score, and deleting Hard deletes Easy too. An old tab that's merely left open does no
  such harm: it says that it couldn't save.
- **A damaged list of beaches is shown as empty, with no warning.** This was seen only by cutting the
  saved text short by hand. The next beach that's kept starts a new list, and the old text is left
  under "beaches.unread", which the page never offers back.
- **Hint can give up on a beach that Check accepted,** as README.md allows. It did on one of the 192,
  after random moves had used up the limit, and never at a beach's start.
