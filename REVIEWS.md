# Reviews

The five bugs below have been fixed. The questions were settled as the program stood, apart from the
tab that's behind, which now catches up. README.md gives the limits.

## 2027-01-09, at 68d1bfe

Tried on the built site in Chromium, by real mouse, touch and key events:

- Check on 1,637 random layouts. It agreed with a separate solver, written for this review, on all
  1,433 that the solver finished. The slowest check took 3 seconds.
- Following Hint wins all twelve beaches in par, and 192 random ones with 0, 3 or 8 spare moves.
- Odd names, damaged links and links past each limit. Storage that's full, blocked or cut short.
- Two tabs, a tab of the last version, and a rollback. Held keys, double clicks, drags that are
  interrupted, and ten sizes of window.

Nothing that's proved was found false. Not tried: other browsers, a real phone, a screen reader, sound.

### Bugs

**1. Opening a beach in a tab where it's over erases the game that another tab has on it.**

- Input: in tab A, win beach 1, and leave "High and dry" showing. In tab B, restart beach 1 and haul
  Puffin twice, which leaves 7 moves. In tab A, choose beach 1 from the list. Reload tab B.
- Right: 7 moves left. README.md says that the game that's kept is the one that was moved last, and
  tab A has made no move since.
- Seen: 9 moves left, and the saved game has no moves. There's no warning. Undo brings nothing back
  in tab B, and in tab A it brings back the old win.
- A beach of your own loses its game in the same way. It also does if tab A follows its link, or
  keeps it again under a new name, though the dialog says "this only renames it".

**2. Holding Space on the last move also presses the result's button.**

- Input: on beach 1, haul Puffin twice, carry the log in row 1 to row 10, and haul her once more. With
  the focus on Puffin, hold Space for 2 seconds, so that it repeats, and let go. With reduced motion,
  0.7 seconds is enough.
- Right: one haul, and "High and dry" stays, as it does for one press or a held Enter. README.md says
  that a key that's held down acts once, except for Undo and Redo.
- Seen: the page goes on to "2. Side by Side". The score is saved. If the haul loses the game instead,
  "Try again" is pressed, and the beach restarts.

**3. On a small phone on its side, the result covers the top bar's buttons.**

- Input: in a touch window of 667 by 375, win beach 1, and tap the middle of "1. First Drops".
- Right: the list of beaches opens. The result isn't a modal dialog, and can't be closed.
- Seen: nothing happens, since the result covers 57% of that button, and the start of the status line.
  It covers 99% of the button at 667 by 331, and all of it at 568 by 320, so a player has to leave
  the result or turn the phone to reach the list. After a loss at 568 by 320 it covers all of Mute,
  How to play and the count of moves.

### For the owner to decide

- **A tab that's behind stays behind.** With beach 1 at its start in tab A, haul twice in tab B and
  close it. Choosing beach 1 in tab A still shows 9 moves left, and one move there replaces the longer
  game without warning. That follows the rule of the game that was moved last.
- **Another tab ends the builder's Undo.** Clear a draft in tab A, and change the lanes in tab B. Now
  neither tab can bring the draft back, though README.md says that Undo can until a reload.
- **A rollback loses spare moves.** Keep one layout as "Easy" with 8 and "Hard" with 0, and win Easy.
  Serve the version before spare moves, keep any beach, and go back to this version. Both now have 4,
  Easy shows no score, and deleting Hard deletes Easy too. An old tab that's merely left open does no
  such harm: it says that it couldn't save.
- **A damaged list of beaches is shown as empty, with no warning.** This was seen only by cutting the
  saved text short by hand. The next beach that's kept starts a new list, and the old text is left
  under "beaches.unread", which the page never offers back.
- **Hint can give up on a beach that Check accepted,** as README.md allows. It did on one of the 192,
  after random moves had used up the limit, and never at a beach's start.

## 2027-01-09, second review, at d8fd7cc

The code is the same as at the review above, so its three bugs are still open. This one looked
elsewhere, on the built site in Chromium:

- Links opened together, on a slow connection, over a dialog and with a query. Back and Forward, and
  a tab that's restored by Back after another has changed things. A worker that's slow or missing.
- Presses that slip a few pixels, by mouse and by touch. About 7,000 random presses, drags, keys,
  reloads and resizes in two tabs, with animation on, which gave no error.
- Hint off the best path, in about 2,000 random games on the twelve. Following it always won, and the
  slowest took 0.14 seconds. Called from a test, it gave up at the start of none of the 24 largest
  searches among about 4,000 random beaches that Check accepts.
- A list of 1,000 beaches, which opens in 0.7 seconds. Keys inside dialogs, Caps Lock, forced colors,
  the accessibility tree, and the level of the sound with and without Mute.

Nothing that's proved was found false. Not tried: other browsers, a real phone, a real screen reader,
listening to the sound.

### Bugs

**1. When two links load at the same time, one of the beaches is lost.**

- Input: in a fresh browser, Ctrl-click these two links 0.7 seconds apart, with the server taking 2
  seconds to send the page's script, which may be cached. Then look at "Your beaches".
  - Easy: `/#beach=AAgBBAAAAQQBAAIBAQAEAQEABQFFYXN5REVelA`
  - Hard: `/#beach=AAABBAAAAQQBAAIBAQAEAQEABQFIYXJkzIuY9w`
- Right: both are kept, and each tab shows its own. README.md says that opening a link keeps the
  beach and opens it.
- Seen: only one is kept, in 10 tries of 10.
- With no delay in the server, two tabs that are sent to links at the same moment lose a beach in 9
  tries of 10, and three tabs in 10 of 10. A tab whose beach is lost shows "1. First Drops" with no
  message, and the link is gone from its address. Tabs that start 0.1 seconds apart lose nothing.

**2. A press that slips a few pixels spends a move that wasn't asked for, or is ignored.**

- Input: in a touch window of 390 by 664, on beach 3, haul Puffin twice, which leaves 10 moves. Tap
  the log in lane 1, row 10, with the finger sliding 7 pixels sideways before it lifts.
- Right: the log is picked up, and 10 moves are left, as with a slide of 5. The finger never left the
  log, and the browser counts it as a tap.
- Seen: the log is carried to row 16, and 9 moves are left. Beaches 4, 6, 7 and 8 do the same with a
  log under a safe boat. Undo takes it back.
- With reduced motion, that one tap also presses the boat. On
  `/#beach=AAACCAAAAQQBAAIBAQAEAQEABQEAAQgEAQEJAQEBCgEBAQsBU2xpcPcNHBs`, such a tap on the log in lane
  2, row 11 carries it and hauls Selkie, so 5 moves left become 3.
- With a mouse, at 1280 by 800, a click that slips 5 to 12 pixels is ignored on a boat or a log, and
  in the builder on a square or a piece. A slip of 4 still hauls. If a log is in hand, such a click
  on a log lays the held one down instead: in the position above, click the log to pick it up, and
  click it again with a slip of 5 to put it back. It goes to row 16, and a move is spent.

### For the owner to decide

- **A link is forgotten before its beach is kept.** Open a link to a copy of beach 11 while the worker
  can't be fetched. The page says "Try again when you're online", but the link has left the address,
  so a reload shows beach 1. A reload during "Checking the beach…" drops it too, with no message.
- **A screen reader isn't told where the boats are.** In a game, a boat is only "Haul Puffin", and
  posts and logs that can't be lifted aren't in the accessibility tree at all. On beach 8 it gives the
  place of one log, and of nothing else. The builder does give each piece's place.
- **The builder is very small on a small phone on its side.** At 568 by 320, the whole beach is 73
  pixels high, and a row is 9 pixels wide.
- **Mute doesn't stop a sound that's already due.** Press it just after the winning haul, and the tune
  still plays a second later.
