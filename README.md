# Boats on Rollers

This is a puzzle in a web page. A storm is coming, and a village has to haul its fishing boats up the
beach on too few logs. You win by getting every boat past the tide mark before your moves run out.
There are twelve beaches, and you can build your own and send them to a friend.

## Starting and playing

The page is written in Stet, whose pages are experimental. Run these in the project's folder.

    stet run --watch     # serves it at http://127.0.0.1:8080, and needs Node 22.15 or later
    stet test --scripts  # runs the tests, some of which need Chromium
    stet prove           # proves the claims
    stet release         # writes the site to site/dist

Press a boat to haul her. Pointing at her first outlines what would move, in red if it can't be done.
To carry a log that has a white outline, drag it, or press it and then press where it should go. It
all works by mouse, touch or keyboard, and `?` lists the keys.

A fresh browser opens on beach 1, with 9 moves left. These five moves win it.

| What you do | What the page says |
|-|-|
| Press Puffin. | Puffin rolls up the beach. |
| Press her again. | Puffin rolls up the beach. 1 log drops out behind. |
| Press the log at the water's edge, and then the marked place at her bow. | The log comes to rest at Puffin's bow. |
| Press Puffin. | Puffin rolls up the beach. |
| Press her again. | Puffin rolls up the beach. 1 log drops out behind. Puffin is safe! |

The page then shows "High and dry" and three stars, since nobody could do it in fewer moves. That
number is the beach's *par*.

If you're stuck, Undo is free. Hint gives the next move of a shortest win, or says how many moves to
take back. To make a beach of your own, open the list at the top and press "Build a beach".

## Rules that must always hold

The first three are from the brief, [SPEC.md](SPEC.md).

1. A loaded log always travels exactly half as far as its hull.
2. A haul is allowed only if every boat that moves has a log on each side of her middle, both before
   it and after it.
3. No log is ever created or lost.
4. Every beach that can be played, however it arrived, can be won in its par and in no fewer moves.
5. No game goes past its beach's limit, and none is lost before it.
6. Three stars are given exactly for a win in par, whatever the spare moves.
7. One press, one drag or one held key makes one move at most, apart from Undo and Redo.
8. A link gives back the very beach that it was made from.
9. Building, keeping, opening or deleting one beach never changes another's score or game.
10. Opening a beach, in any tab and at any moment, never loses a kept beach or an unfinished game.

## The other rules

### Moves

- A haul is one move and so is a carry, and they can come in any order. A refused move is free.
- A haul moves a boat two spaces. The logs under her go one, as do those in the two spaces ahead of
  her bow and any that a moving log shoves. Any other boat on a moving log is hauled in the same way.
- A haul is refused if it would drive a log into a post, the sea wall or the stern of a boat that
  stands still, or a boat into the wall or another boat.
- A boat of odd length has a middle space, and a log there is on neither side.
- A boat is safe once her stern is past the tide mark. Until then, the logs under her can't be lifted.
- A carry is refused if it would put a log under a hull, or leave the logs just as they are.
- A loose log rolls downhill until a post, a bow, another log or the water's edge catches it. Posts
  stand between lanes, so they stop only the logs that lie across that line.

### The storm and the stars

A beach's limit is its par plus its spare moves, and a win on the last move is still a win. The twelve
have 4 spare moves. A win over par earns two stars if it uses no more than half of them, rounded down,
and otherwise one. Only the twelve count toward the total of 36.

Exactly when a game isn't over and no haul or carry is allowed, the page says "Nothing can be moved.
Take back a move, or restart." It says so in place of the beach's advice, and to a screen reader.

### Presses, and what's shown

- A press that never strays more than 12 pixels does what a still one does where it began, in the game
  and in the builder.
- A held key acts once, even if the focus moves meanwhile. Only the keys for Undo and Redo repeat,
  along with Tab, the arrows and typing.
- A boat that Hint names gets a ring and an arrow, which leave her color, name and number in view.
- In windows down to 568 by 320, or 320 by 568 upright, a game's result is wholly in view, and covers
  neither the bars' buttons nor the count of moves.
- A number of boats or logs that a beach's name or advice gives is true of that beach.
- The page reports in one line under the beach, which covers none of the game. It shows a toast only
  for a copied link, a beach that won't open or a save that failed.

### What's saved

The browser keeps your best score and your game on each beach. If two tabs play one beach, it keeps
the game that was moved last, and Undo, Redo and Restart count as moves for that.

Choosing a beach, following its link or keeping it again opens that game, even if the beach is already
open. A game that's over starts afresh instead, and Undo brings it back. A reload returns to the beach
that was last opened or played in any tab, unless the tab was in the builder, where it stays.

Renaming a beach loses no score or game, and each of the twelve is saved under the name that it first
had. Whatever an earlier version saved or shared still opens, and a beach from before spare moves could
be chosen has 4.

### Your own beaches

**Building.** Choose Boat, Log or Post, and press a square. With Move, drag a piece, or press it and
then a square. With Remove, press it. By keyboard, 1 to 5 choose the tool, the arrows and Enter work
the squares, and C checks.

A beach has 1 to 4 lanes, and up to 4 boats (3 to 7 spaces long), 8 logs and 4 posts. Boats are named
in the order placed, so removing one renames those after her. Logs may go under hulls, and nothing
rolls. An edit is refused, with its reason, if it passes a limit, leaves something off the beach,
overlaps two things of a kind, or leaves a log across a post. A post that isn't between two lanes is
off the beach.

There's one draft, which lasts until it's kept, cleared or replaced by a copy of a beach. Undo takes
back any of those, until the page is reloaded or another tab edits the draft.

**Checking.** Check asks for a boat below the tide mark, for each such boat to be balanced, and for no
log to be about to roll, in that order. Then it looks for the shortest win of up to 15 moves. Its
answer is discarded whenever the draft changes, including by Undo or Redo.

**Keeping.** A beach with a par can be kept with 0 to 8 spare moves, and that choice always starts at
4. Its name has 1 to 24 characters (Unicode code points), not all spaces. The list gives its limit, as
in "Storm in 9 moves".

Two beaches are the same if they have the same lanes, the same things in the same places, and the same
spare moves. Keeping one again only renames it, so its boats keep their names. Deleting a beach asks
first, and removes its score and its game. Any tab where it was open then shows beach 1 as it was left.

**Sharing.** A link holds a beach's name, layout and spare moves after its `#`, so no server sees them.
Opening it takes the beach out of the address, checks it, and then keeps it and opens it. A beach
that's already there keeps its name. A link that's damaged, passes a limit or gets no par changes
nothing saved. A link holds no par, and a saved one isn't trusted, so a kept beach is checked again
before it's played.

However many tabs open links at once, each beach is kept, and each tab shows its own. They're listed
after those that were there, in any order.

## Limits

- A search gives up once it has met more than 50,000 positions. Check then calls the beach too big,
  which depends on the layout alone, and not on the device or the order of placing. Hint has that bound
  on each of its searches, and says when it can't see that far. On a desktop, the searches that were
  timed took about a second and 150 MB to reach it, in a worker.
- A link isn't kept until it's been checked. After a reload, a failure, Stop or another link in the
  same tab before then, it has to be opened again.
- A saved list that can't be read is shown as empty, and a saved beach that can't be read is left out.
- Going back to an older version can lose what it doesn't know of. One from before each beach was
  saved by itself sees none of the beaches, scores or games that have been saved since.
- In a dialog, a phone may take a slide of under 12 pixels for a scroll.
- A screen reader isn't told where everything lies in a game.
- The builder is cramped on a small phone on its side.
- Mute doesn't stop a sound that's already due.

## What's proved

The proofs are about the functions that the page calls, on any beach, and not about what it draws.
They hold for calls that return, since an index or a sum that isn't proved safe is checked at run time.
[laws.stet](site/src/laws.stet) writes out the rules of a move for the prover.

**Moves.** Every move keeps rules 1 to 3. A hauled boat goes exactly two spaces, each log that's pushed
goes one in its own lane, and nothing else moves until the loose logs roll. They roll straight downhill,
through nothing, until they're caught. A carry puts the log where it was asked to, never takes it from
under a boat in danger or puts it under a hull, and always changes how the logs lie. No move unbalances
a boat below the tide mark, or leaves anything off the beach, overlapping its own kind or across a
post. Every move that these rules allow is accepted until the game is over, and can end in only one
way. The reason that's worked out for refusing a haul is true of a boat or a log that would move.

**Games.** A game that's given its beach's limit keeps rule 5. It's won exactly when every stern is past
the tide mark, takes no move once it's over, and isn't changed by one that's refused. It's at a
standstill exactly when it isn't over and would refuse every move. Replaying its moves gives that very
game, and any other list is replayed up to the first move that's refused.

**Hints and stars.** A move that a hint gives begins a win within the moves that are left. If it says
to take back some moves, the game can be won from there. Rule 6 holds if the par is right, and a win
earns one star exactly when it uses more than half of the spare moves.

**Building and checking.** A layout is accepted exactly when it keeps to the builder's rules, and is
played with just its own lanes and pieces. Check gives the first of its three objections that's true,
and names the first boat that would tip. A beach that gets a par can be won in that many moves and in
no fewer, in any order of placing, and one that "can't be won in 15 moves" can't be. A kept beach is set
up for play with that par and its own spare moves, whatever par was saved.

**Links and the list.** A link keeps rule 8. Nothing else reads as a beach, which is checked on every
call by making the link again. Two of your beaches share a score and a game exactly when they're the
same beach. Keeping a beach adds it unless it's already there, and changes no other on the list.

**Saving.** Recording a win works out the better of the two scores. Saving a game or a score, or
keeping or deleting a beach, sets only what's filed under that beach's name. Taking a beach out of an
earlier version's saves changes no other. The step that opens a chosen or linked beach never saves a
game, and the page deletes a beach only after a yes to a question. The compiler checks that only the
nine functions listed in [app.stet](site/src/app.stet) write to the browser's storage.

## What's only tested

Everything else is only tested. That includes rules 7, 9 and 10, and the twelve's pars in rule 4.

**The laws and the searches.** A slow model, which shares no code with the game, is compared with its
hauls, carries and rolling on random beaches. That shows that the laws match the rules above. Two
searches agree on the twelve's pars. A plain search shows that Hint misses no win, gives a shortest
one, and takes back no more moves than it must. Examples show that Check answers for an ordinary beach,
and that being too big doesn't depend on the order of placing.

**The page's use of the proved functions.** Tests show that the page passes on the move that you meant,
gives each game its beach's true par and limit, and draws and saves what comes back. Random sessions of
moves, hints, Undo, Redo, Restart, reloads and changes of beach are compared with a model. So are the
builder's edits and their reasons, and a log's marked places. Outlines and the animation are compared
with the move. Examples cover the words, including why a move is refused and which half of a boat is
bare, and the numbers in the twelve's names and advice.

**Saving.** Tests cover the filing in keyed.stet, putting the list together, and giving each of the
twelve its own score and game. They show that opening a beach brings up the game that was moved last,
and puts away only a finished one, and that a deletion takes the beach that the question named. Random
sessions are played in one tab and in two, and other tests have tabs act at the same moment. What
earlier versions saved is opened, renamed and deleted, and damaged links are refused.

**Presses and layout.** Held keys are compared with single presses, and presses that slip with still
ones. The result is measured in some 80 sizes of window. Three scripts drive the built page, to open
links at once, slide taps past a phone's own limit, and refuse it the clipboard and the search's script.

The page has been tried only in Chromium, and never on a real phone or with a screen reader. Nobody has
listened to the sounds. Only pictures show that a hint's mark is easy to see.

## The code

The page is in site/src, and the scripts are in site/test. A view's style sheet lies beside it.

| Files | What they have |
|-|-|
| beach, convoy, haul, carry, rolling, moves, game | The rules, which know nothing of the page |
| laws, squares, winning, pruning, solver_proof | What the rules and the search are proved to keep |
| levels, chart, solver, hint | The twelve beaches, drawn as text, and the search for a shortest win |
| design, challenge, rating, shelf, link | Your own beaches: their layouts, spare moves, pars, list and links |
| geometry, motion, aim, forecast, words | Plain functions that work out what to show and say |
| play, hinting, animation, sound | The state of the game that's being played |
| builder, opening | The state of the builder, and the ways into a beach |
| progress, keyed, scores, earlier_saves | What the browser keeps, and what earlier versions left there |
| input/game_pointer, input/builder_pointer | What a press or a drag does on each screen |
| the rest of input/ | The shortcuts, and what counts as a press or a held key on both screens |
| app, views/ | The page, its dialogs, and the bars and drawing that both screens share |
| views/game/, views/builder/ | The views that belong to one screen |
| *.tests | The tests, by subject, with the steps that they share in page_helpers, list_helpers and builder_helpers |

The spec functions, the slow models and the tests' numbers for the drawing look like copies of the code
that they check. Keep them apart from it, so that one slip can't change both.

The page uses Stet's look, icons, dialog, shortcuts, toasts, tooltips and undo. It leaves out
extra/sortable, since a log is dragged to a place in a picture and not in a list, and extra/zoomable,
since the whole beach always fits the window. It saves by keyed.stet in place of `storage.records`,
which reads and saves a moment late, and so could lose a move to a reload.
