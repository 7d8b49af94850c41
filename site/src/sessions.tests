// Plays long random sessions on the page, and compares it with a model of it or with its saved
// game.
import random { Rng }
import test_tabs { BrowserTab, css, wait }
import ./game { replay }
import ./hint { hint_for }
import ./levels { levels }
import ./list_helpers { choose_beach }
import ./moves { Move }
import ./page_helpers { follow_hint, open_page, position, status }
import ./reading_back { Played, expect_counted, expect_drawn, saved_best, saved_game }

with test_tabs

// What the page ought to remember. `past` is for Undo, and `future` for Redo. `left`
// has each beach's game as it was when the player last left it.
data Session {
  now: Played,
  past: List<Played> = [],
  future: List<Played> = [],
  best: Map<Int, Int> = Map(),
  left: Map<Int, Played> = Map(),
}

fn Session.go_on_to(edit self, take next: Played) {
  @past.push(replace(edit @now, next))
  @future.clear()
}

fn Session.make(edit self, move: Move) {
  if @now.is_over() or @now.model().after(move) is none { return }
  @go_on_to(Played { level: @now.level, moves: @now.moves + [move] })
  if @now.is_won() {
    count = @now.moves.size
    @best[@now.level] = min(count, @best.get(@now.level) else count)
  }
}

fn Session.undo(edit self) {
  if @past.pop() is some(earlier) { @future.push(replace(edit @now, earlier)) }
}

fn Session.redo(edit self) {
  if @future.pop() is some(later) { @past.push(replace(edit @now, later)) }
}

// Only the moves outlast a reload, and each of them can be undone.
fn Session.open(edit self, played: Played) {
  @now = played
  @past = List.filled_by(played.moves.size, count => Played {
    level: played.level,
    moves: played.moves[..count].list(),
  })

  @future.clear()
}

// A game that's over is restarted, which can be undone.
fn Session.choose(edit self, tab: BrowserTab, level: Int) {
  choose_beach(tab, level + 1)
  if level != @now.level {
    @left[@now.level] = @now
    @open(copy (@left.get(level) else Played { level }))
  }

  if @now.is_over() { @go_on_to(Played { level }) }
}

type Press = haul | lift | carry | follow_hints | undo | redo | restart | reload | choose | go_back

// The repeats make a press likelier, so that games get far enough to end.
const presses: List<Press> = [
  :haul, :haul, :haul, :lift, :carry, :carry, :carry, :follow_hints, :follow_hints, :undo, :undo,
  :redo, :redo, :restart, :reload, :choose, :go_back,
]

fn Session.press(edit self, tab: BrowserTab, press: Press, edit rng: Rng) {
  match press {
    :haul => {
      boat = rng.below(tab.count(css(".boat")))
      tab.press("{boat + 1}")
      @make(:haul(boat))
    }
    :lift => _ = lift_a_log(tab, edit rng)
    :carry => @carry_a_log(tab, edit rng)
    :follow_hints => for _ in 0..rng.between(1, 8) { @take_hint(tab) }
    :undo => {
      tab.press("z")
      @undo()
    }
    :redo => {
      tab.press("y")
      @redo()
    }
    :restart => {
      tab.press("r")
      if not @now.moves.is_empty() { @go_on_to(Played { level: @now.level }) }
    }
    :reload => {
      tab.reload()
      @open(copy @now)
    }
    :choose => {
      level = if rng.chance(0.5) { @now.level } else { rng.below(levels.size) }
      @choose(tab, level)
    }
    :go_back => if rng.choice(@left.keys()) is some(level) { @choose(tab, level) }
  }
}

// Returns the log that's now in hand, if any can be lifted.
fn lift_a_log(tab: BrowserTab, edit rng: Rng) -> Int? {
  logs = List.filled_by(tab.count(css(".log")), i => i)
  log = try rng.choice(logs.filter(i => tab.count(css("#log-{i}")) == 1))
  if tab.attribute(css("#log-{log}"), "aria-pressed") == "false" {
    tab.press_in(css("#log-{log}"), "enter")
  }

  log
}

// The log should go to where its marked place is drawn.
fn Session.carry_a_log(edit self, tab: BrowserTab, edit rng: Rng) {
  log = lift_a_log(tab, edit rng) else return
  places = tab.count(css(".destination"))
  if places == 0 { return }
  place = rng.below(places)
  (x, y) = position(tab, "destination", place + 1)
  beach = levels[@now.level].beach()
  lane = ((y - 228.0) / 52.0 + F64(beach.lanes - beach.rollers[log].span)) / 2.0
  move = Move.carry(log, lane.to_int_clamped(0, 3), ((x - 178.0) / 56.0).to_int_clamped(0, 15))
  expect @now.model().after(move) is not none
  tab.press_in(css("#place-{place}"), "enter")
  @make(move)
}

// The page is played by the hint's words, so this finds out if they name the wrong move.
fn Session.take_hint(edit self, tab: BrowserTab) {
  level = levels[@now.level]
  match hint_for(replay(level.beach(), level.limit(), @now.moves)) {
    some(:make(move)) => {
      follow_hint(tab)
      @make(move)
    }
    some(:take_back(count)) => {
      tab.press("h")
      expect status(tab).ends_with("Take back {count.with_noun("move", "moves")}.")
      for _ in 0..count {
        tab.press("z")
        @undo()
      }
    }
    none => expect tab.is_disabled("Hint")
  }
}

fn Session.expect_remembered(self, tab: BrowserTab) {
  expect saved_game(tab) == @now
  for level in 0..levels.size { expect saved_best(tab, level) == @best.get(level) }
  expect tab.is_disabled("Undo") == @past.is_empty()
  expect tab.is_disabled("Redo") == @future.is_empty()
  expect tab.is_disabled("Restart") == @now.moves.is_empty()
}

test "after every press, what's drawn, counted and saved is what the model has" {
  set_time_limit(240s)
  level = each(0..levels.size)
  var rng = random.new(level), session = Session { now: Played { level } }
  tab = open_page()
  choose_beach(tab, level + 1)
  for _ in 0..40 {
    session.press(tab, presses[rng.below(presses.size)], edit rng)
    expect_counted(tab, session.now)
    session.expect_remembered(tab)

    // The other presses come while things are still moving.
    if rng.chance(0.6) {
      wait(3s)
      expect_drawn(tab, session.now)
    }
  }

  for visited in session.left.keys() {
    session.choose(tab, visited)
    expect_counted(tab, session.now)
    session.expect_remembered(tab)
  }
}

test "random presses never break the page, or set it at odds with the saved game" {
  set_time_limit(240s)
  tab = open_page(has_sound: true)
  choose_beach(tab, 8)
  var most_moves = 0
  for _ in 0..12 {
    tab.run_random_steps(10)
    wait(3s)
    expect tab.count(css(".plan")) == 1
    if tab.count(css(".draft")) == 1 {
      tab.press("escape")
      tab.click("Back to the game")
    }

    played = saved_game(tab)
    expect_counted(tab, played)
    expect_drawn(tab, played)
    most_moves = max(most_moves, played.moves.size)
  }

  expect most_moves > 0
}
