# Boats on Rollers

A puzzle in a web page. A storm is coming, and a village has to haul its fishing boats up the beach
on too few logs. There are twelve beaches, each with a limit of moves, and three stars for doing it
in the fewest that are possible. You can also build your own, choose how soon the storm comes to
them, and send them to a friend.

    stet run --watch    # serves it at http://127.0.0.1:8080, and needs Node 22.15 or later
    stet test --scripts # the scripts, and some page tests, need Chromium
    stet prove
    stet release        # writes the site to site/dist

It's written in Stet, whose pages are experimental. It has been tried only in Chromium.

## How to play

Press a boat to haul it. Pointing at one first outlines what would move, in red if it can't be done.
Drag a log with a white outline to carry it, or press it and then press where it should go. Undo is
free. Hint gives the next move of a shortest win, or says how many moves to take back. A boat that
it names gets a ring and an arrow, which leave her color, name and number in view. It all works by
mouse, touch or keyboard, and `?` lists the keys.

A press that never strays more than 12 pixels does what a still one does where it began, in the game
and the builder. In a dialog, a phone may take a shorter slide for a scroll. A key that's held down
acts once, even if the focus moves meanwhile. The keys for Undo and Redo repeat, and so do Tab, the
arrows and typing.

In windows down to 568 by 320, or 320 by 568 upright, the result of a game is wholly in view, and
covers neither the bars' buttons nor the count of moves.

The browser keeps your scores, and your game on each beach, which goes on when you come back to it.
A game that's over starts afresh instead, and Undo brings it back. If two tabs play the same beach,
the game that's kept is the one that was moved last, and Undo, Redo and Restart count as moves for
that. Choosing a beach, following its link or keeping it again opens the game that's kept for it,
whichever tab played that, even if the beach is already open.

Exactly when a game isn't over and no haul or carry is allowed, the page says "Nothing can be
moved. Take back a move, or restart." in place of the beach's advice, and to a screen reader. It
doesn't say so while any move is allowed, even if the beach can no longer be won.

## The rules

- A haul moves a boat two spaces, and each log under it one. Any other boat on such a log goes two
  spaces as well, with its own logs.
- Every boat that moves needs a log on each side of its middle, before the haul and after it.
- A log that nothing rests on rolls downhill until a post, a bow or another log catches it. Posts
  along the water's edge catch the rest, so no log is ever created or lost.

A beach's limit is its par plus its spare moves, and a win on the last move is still a win. The twelve
have 4 spare moves. A win in par earns three stars, one that uses no more than half of the spare
moves, rounded down, earns two, and any other earns one.

The brief left these open, and this is how they were decided.

- A haul is one move and so is a carry, and they can come in any order. A refused move is free.
- A boat is safe once its stern is past the tide mark. Until then, the logs under it can't be
  lifted. A log can never be put down under a hull: it has to go under at the bow.
- A haul also moves the logs in the two spaces ahead of a bow, and any that a moving log shoves.
- Posts stand between lanes, so they stop only the logs that are long enough to lie across that line.
- A haul is refused if it would drive a log into a post, the sea wall or the stern of a boat that
  stands still, or a boat into the wall or another boat.
- A carry that would leave the logs just as they are is refused.
- A boat of odd length has a middle space, and a log there is on neither side.

A number of boats or logs that a beach's name or advice gives is true of that beach. Nobody loses a
score or a game when a beach is renamed, since they're saved under the name that it first had.

## Your own beaches

These must always hold:

- Every beach that can be played, however it arrived, can be won in its par and in no fewer moves.
- A link gives back the very beach that it was made from.
- Building, keeping, opening or deleting one beach never changes another's score or game.
- Opening a beach, in any tab and at any moment, never loses a kept beach or an unfinished game.
- One press, one drag or one held key makes one move at most, apart from Undo and Redo.
- No game goes past its beach's limit, and none is lost before it.
- Three stars are given exactly for a win in par, whatever the spare moves.

**Building.** A beach has 1 to 4 lanes, and up to 4 boats (3 to 7 spaces long), 8 logs and 4 posts.
Boats are named in the order placed, so removing one renames those that came after her. Logs may go
under hulls, and nothing rolls. An edit is refused, with its reason, if it passes a limit, leaves
something off the beach, overlaps two things of a kind, or leaves a log across a post. A post that
isn't between two lanes is off the beach. There's one draft, which lasts until it's kept, cleared or
replaced by a copy of a beach. Undo takes back any of those, until the page is reloaded or another
tab edits the draft.

Choose Boat, Log or Post, and press a square. With Move, drag a piece, or press it and then a square.
With Remove, press it. By keyboard, 1 to 5 choose the tool, the arrows and Enter work the squares, and
C checks. A tab that's reloaded in the builder stays there.

**Checking.** Check asks for a boat below the tide mark, for each such boat to be balanced, and for
no log to be about to roll, in that order. Then it looks for the shortest win of up to 15 moves. A
search gives up once it has met more than **50,000 positions**, and the beach is then too big to
check. That depends on the layout alone, and not on the device or the order of placing. On a desktop,
the searches that were timed took about a second and 150 MB to get that far, in a worker. Hint has the
same bound on each of its searches, and says so when it can't see that far. Any edit discards
Check's answer, and so do Undo and Redo. An edit that's refused doesn't.

**Keeping.** A beach with a par can be kept under a name of 1 to 24 characters (Unicode code
points), not all spaces, and with 0 to 8 spare moves. That choice starts at 4 each time, even on a
copy of a beach that has some other number. The list gives each beach's limit, as in "Storm in 9
moves". It plays as the twelve do, but its stars don't count toward the 36.

Two beaches are the same if they have the same lanes, the same things in the same places, and the
same spare moves. Keeping one again only renames it, so its boats keep their names. With other spare
moves it's another beach, with its own name, score and game. Deleting a beach asks first, and removes
its score and its game. In any tab where it was open, beach 1 opens just as it was left.

**Sharing.** A link holds a beach's name, layout and spare moves after its `#`, so no server sees
them. It holds no par. Opening it takes the beach out of the address, checks it, and then keeps it
and opens it. A reload returns to the beach that was last opened or played, in any tab. A beach that's
already there keeps its name, and opens as if it had been chosen from the list. A link that's damaged,
passes a limit or gets no par changes nothing saved. A par in the browser's storage isn't trusted
either: a kept beach is checked again before it's played. However many tabs open links at once, each
beach is kept, and each tab shows its own. They're listed after those that were there, in any order.

A beach that was kept, or a link that was made, before spare moves could be chosen has 4 of them.
Such a beach keeps its score and its game, and its link is still the same.

## Limits

- An edit in another tab ends the builder's Undo.
- A link isn't kept until it's been checked. After a reload, a failure, Stop or another link in the
  same tab before then, it has to be opened again.
- A saved list that can't be read is shown as empty, and a saved beach that can't be read is left out.
- Going back to an older version can lose what it doesn't know of. One from before each beach was
  saved by itself sees none of the beaches, scores or games that have been saved since.
- A screen reader isn't told where everything lies in a game.
- The builder is cramped on a small phone on its side.
- Mute doesn't stop a sound that's already due.

## What's proved

These hold for any beach, and not just the twelve. The rules of a move are written out in
[site/src/laws.stet](site/src/laws.stet), and are proved of `Game.play`, which the page calls.

**Moves**

- The boat that a haul names goes exactly two spaces. A log that's under a hull at the start or the
  end of a haul travels exactly half as far as that hull, so it stays put if the hull does. Loose
  logs roll only after that.
- In a haul every log keeps its lane, and goes one space if a moving hull or log pushes it, and
  otherwise none. Nothing moves that the hauled boat doesn't set moving.
- Every boat that moves has a log on each side of its middle, when it starts and when it stops.
- No move unbalances a boat that's below the tide mark.
- A carry moves the log that it names to the lane and row that it names, never from under a boat
  that's in danger, and never to under a hull. Once the rolling is over, the logs don't lie just as
  they did.
- Loose logs roll straight downhill, never through a post, a hull or another log, and each ends up
  caught. Loaded logs don't roll.
- Until a game is over, every move that these rules allow is accepted, and can end in only one way.
- The reason for refusing a haul names a boat or a log that would move, and is true of it.
- A game always has the logs that it began with, each of the same length. They're all on the beach.
  No two logs cover the same square, nor do two hulls, and no log lies across a post.

**Games**

- A game never goes over its limit of moves, takes none once it's over, and isn't changed by one
  that's refused. No move changes its limit or its starting beach. It's won exactly when every stern
  is past the tide mark.
- A game that has its beach's limit never takes more moves than the par plus the spare moves, and
  isn't lost in fewer. That the page gives each game that limit is only tested.
- Replaying a game's saved moves gives that very game, and replaying the first few gives the game as
  it was then. Any other list of moves is replayed up to the first that's refused, and no further.
  Undo, Redo and Restart are only tested.
- A game is at a standstill, where nothing can be moved, exactly when it isn't over and would refuse
  every haul and every carry.

**Hints and scores**

- A move that a hint gives begins a win within the moves that are left. If it says to take back some
  moves, there are that many to take back, and the game can be won from there. That it can't be won
  without taking them back is only tested.
- A win earns one to three stars: three exactly when it's within par, whatever the spare moves, and
  one exactly when it uses more than half of them. If the par is right, no win is under it. The pars
  of the twelve are only tested.
- Recording a win works out the better of the two scores for that beach, and changes no other.
- Saving a game or a score, or keeping or deleting a beach, sets only what's filed under that beach's
  name. The filing itself, in keyed.stet, is only tested.
- The step that opens a chosen or linked beach never saves a game. That it shows the game that was
  moved last, and puts away only a finished one, is only tested.
- The compiler checks that the page writes to the browser's storage only to record a win, save the
  game or the draft, note which beach is open, put a finished game away, keep or delete a beach, enter
  or leave the builder, or set the mute button.

**Your own beaches**

- A draft or a kept beach is always within the builder's limits, with everything on the beach, no
  two things of a kind overlapping and no log across a post. No layout that keeps to that is refused.
- The beach that's played from a layout has just that layout's lanes, boats, logs and posts.
- Check says that no boat is below the tide mark, that a boat would tip, or that a log would roll,
  exactly when that's the first of the three to be true. It names the first boat that would tip.
  Which half of her it names is only tested.
- A beach that gets a par can be won in that many lawful moves and in no fewer, in any order of
  placing, and no game on it is won in fewer. One that "can't be won in 15 moves" can't be. That a
  beach gets an answer, and isn't just called too big, is only tested.
- A kept beach is played with its true par, whatever par was saved, and with its own spare moves. Its
  limit is the two together. That the page never plays it with any other par is only tested.
- A link reads back as the very name, layout and spare moves that it was made from, in the same order
  of placing. That nothing else reads as a beach is checked on every call, by making the link again.
- Two of your beaches share a score and a game exactly when they have the same layout and spare moves,
  whatever they're called. Removing one beach's score and game changes no other's.
- Keeping a layout that's already there with the same spare moves adds nothing, and leaves its order
  of placing alone. Otherwise it's added. Keeping or deleting a beach changes no other on the list.
  Putting the list together from what's saved is only tested.
- The page deletes a beach only after a yes to a question. That it's the beach that the question
  named is only tested.

**Where the proofs stop.** They're about the functions that the page calls. That it passes them the
move that you meant, and draws and saves what they return, is only tested. So is that each of the
twelve has a score and a game to itself. The proofs don't say that a hint is the best one, or that
there is one. Nor do they say why a carry is refused. A haul's reason is proved where it's worked
out, and that `Game.play` hands it on unchanged is only tested. The proofs hold for calls that
return: indexes and sums that aren't proved safe are checked at run time.

## What's only tested

- That the laws say what the rules above do. Hauls, carries and rolling are compared with a slow
  model that shares no code with them, along random games and on random beaches.
- That a hint's win is a shortest one, that it takes back the fewest moves, and that no win is
  missed. Hints are compared with a plain search at up to 60 positions spread over each beach, along
  games that stray from the best path, and at every position of some small random beaches.
- That the pars written down for the twelve are right. The proved search and a plain one agree on them.
- That what's drawn, counted and saved agrees with the game. Random sessions of hauls, carries,
  hints, undo, redo, restarts, reloads and changes of beach are played by keyboard, and compared with
  a model of the page, which has a game for each beach. Another test clicks at random, and compares
  the page with its saved game. That the game belongs to the beach that's named, and has its limit,
  is a `tested claim`, tried as page tests run.
- That a press on a hull goes to the boat unless it's inside a log's outline, at a spread of
  positions where a safe boat lies on logs.
- That holding a key on a boat, a log or a marked place does just what one press does, and so does
  holding one while the focus moves to the result or a dialog.
- That a press which slips does what a still one does, at random places in three sizes of window, and
  that no press or drag makes two moves. A script tries taps in a browser that has a phone's own limit.
- That the result is in view and clear of the bars' buttons, in some 80 sizes of window.
- That tabs which act at the same moment lose no beach, score or game. A test stages that for each
  kind of save, and a script opens links at once in a real browser. Random sessions in two tabs are
  compared with a model of which game is kept.
- That the page asks for a log to be laid down exactly when it can be, and that a marked place with
  the focus shows where the log would end up. Both are compared with the slow model.
- That a haul's outline, a log's marked places and the animation match the move, on random beaches.
- That the numbers in each beach's name and advice are true, and that each beach finds the score and
  the game that earlier versions saved for it.
- That an edit does what was asked or gives a true reason, against a slow model on random edits.
- That being too big to check doesn't depend on the order of placing, on shuffles of four beaches.
- That a link is refused if it's cut short, or any one character is changed, added or dropped.
- That the page never changes one beach's score or game for another's sake. Random sessions of
  keeping, following links, playing and deleting are compared with a model. Some of their beaches
  differ only in their spare moves.
- That a beach, a score, a game and a link from before spare moves could be chosen still open, with 4,
  and that what earlier versions saved keeps its order, and can be renamed and deleted.
- Building, checking, keeping, choosing spare moves, deleting and sharing on the page, by examples,
  some with two tabs.
- The rest of the page, by examples: dragging, the words, the marks for refusals and the phone's
  layout. One test wins all twelve beaches by following the hints, and another opens the page on
  every standstill that can be reached.

Tests measure that a hinted boat's mark lies clear of her. That it's easy to see was judged from
pictures.

Nobody has listened to the sounds. The tests only check that the mute button is remembered. Nor has
anyone tried a real phone or a screen reader. The tests check that a standstill is told of in a live region.

## The code

It's all in site/src, apart from two scripts in site/test that drive the built page in Chromium.

| Files | What they have |
|-|-|
| beach, convoy, haul, carry, rolling, moves, game | The rules, which know nothing of the page |
| winning, pruning, solver_proof | What it means to win in so many moves, and why the search finds the fewest |
| laws, squares | What the rules are proved to keep, and what it means to be in the same place |
| levels, chart, solver, hint | The beaches, drawn as text, and the search for a shortest win |
| design, challenge, rating, shelf, link | Your own beaches: their layouts, spare moves and pars, the list of them and their links |
| geometry, motion, aim, forecast, words | Plain functions that work out what to show |
| play, hand, sound, commands | The page's state, and its keys |
| progress, keyed | What the browser keeps |
| pressing, taps | What counts as a press, on a picture and on a button |
| builder, dragging, opening | The builder's state, and the ways into a beach |
| app, views/ | The HTML and the SVG, with a style sheet beside each view |

The page uses Stet's look, icons, dialog, shortcuts, toasts, tooltips and undo. Toasts are only for
a link that's copied or a beach that won't open, since one line of status under the beach covers none
of the game. It leaves out extra/sortable, since a log is dragged to a place in a picture and not in a
list, and extra/zoomable, since the whole beach always fits the window.

Each beach, score and game is saved under a key of its own, by keyed.stet, so that tabs never rewrite
one shared text. That isn't `storage.records`, which reads and saves a moment late, and so could lose
a move to a reload. What earlier versions saved is read where it lies.
