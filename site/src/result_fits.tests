import test_tabs { BoundingBox, BrowserTab, css, role, wait }
import ./game { Game, replay }
import ./levels { Level, levels }
import ./page_helpers { open_page, waste_moves, win_first_beach }
import ./positions { open_game }
import ./solver { possible_steps, shortest_rescue }

with test_tabs

fn is_inside(box: BoundingBox, outer: BoundingBox) -> Bool {
  outer.x <= box.x
    and outer.y <= box.y
    and box.x + box.width <= outer.x + outer.width
    and box.y + box.height <= outer.y + outer.height
}

fn expect_result_fits(tab: BrowserTab, width: Int, height: Int) {
  tab.resize(width, height)
  result = tab.bounding_box(css(".ending"))
  expect is_inside(result, BoundingBox { x: 0.0, y: 0.0, width: F64(width), height: F64(height) })
  parts = tab.bounding_boxes(css(".ending :is(.award, h2, p, button)"))
  for at, part in parts {
    expect is_inside(part, result) and not parts[..at].any(other => other.overlaps(part))
  }

  expect not tab.overflows_horizontally(css(".ending :is(h2, p, button)"))
  others = tab.bounding_boxes(css("button:not(.ending *), .countdown"))
  expect others.size == 8 and not others.any(other => other.overlaps(result))
}

test "on a small phone, a win or a loss leaves the buttons and the count of moves clear" {
  set_time_limit(120s)
  tab = open_page(is_touch: true, is_motion_reduced: true)
  if each(true, false) { win_first_beach(tab) } else { waste_moves(tab, 9) }
  for (width, height) in [(667, 375), (667, 331), (568, 320), (320, 568)] {
    expect_result_fits(tab, width, height)
    tab.tap("1. First Drops")
    expect tab.is_visible(role(:dialog, "Beaches"))
    tab.press("escape")
    wait(1s)
  }
}

fn won_game(level: Level) -> Game {
  moves = shortest_rescue(level.beach(), level.par) else panic("it has a par")
  replay(level.beach(), level.limit(), moves)
}

// Carries come first, so that as many boats as possible are named in the result.
fn lost_game(level: Level) -> Game {
  var game = Game(level.beach(), level.limit())
  while game.outcome() == :playing {
    step = possible_steps(game.beach).min_by(it => it.move is :haul(_)) else panic("it's stuck")
    _ = game.play(step.move)
  }

  game
}

// These lie on both sides of each size where the layout changes.
const widths: List<Int> = [320, 390, 567, 568, 667, 699, 700, 999, 1000, 1920]
const heights: List<Int> = [320, 375, 479, 480, 539, 540, 568, 779, 780, 1080]

test "the longest results fit every size of window, clear of everything else that can be pressed" {
  set_time_limit(240s)
  (level, is_won) = (levels[11], each(true, false))
  game = if is_won { won_game(level) } else { lost_game(level) }
  tab = open_page(is_touch: true, is_motion_reduced: true)
  open_game(tab, level, game)
  if is_won and game.moves.last() is some(:haul(boat)) {
    // The winning haul's long report takes room from the beach.
    for key in ["z", "{boat + 1}"] { tab.press(key) }
  } else {
    expect tab.has_text(css(".ending"), "Puffin, Selkie, Marigold and Tern are still")
  }

  for width in widths {
    for height in heights {
      if width >= 568 or height >= 568 { expect_result_fits(tab, width, height) }
    }
  }
}
