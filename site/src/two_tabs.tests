import test_tabs { BrowserTab, wait }
import ./builder_helpers { build_on_copy, choose_own, keep_draft, open_muted }
import ./page_helpers { carry, choose_beach, moves_left, press }

with test_tabs

const easy = "/#beach=AAgBBAAAAQQBAAIBAQAEAQEABQFFYXN5REVelA"

fn haul_twice(tab: BrowserTab) {
  for _ in 0..2 { tab.press("1") }
  wait(2s)
}

fn win(tab: BrowserTab) {
  haul_twice(tab)
  carry(tab, "lane 1, row 1", "lane 1, row 10")
  haul_twice(tab)
  expect tab.is_visible("High and dry")
}

type Way = first_beach | list | link | keeping_again

test "opening a beach where it's over brings up the game that another tab has begun" {
  set_time_limit(120s)
  way = each(Way.first_beach, :list, :link, :keeping_again)
  first = open_muted()
  if way != :first_beach { first.visit(easy) }
  win(first)
  second = open_muted()
  press(second, "Play it again")
  haul_twice(second)
  match way {
    :first_beach => choose_beach(first, 1)
    :list => choose_own(first, 1)
    :link => first.visit(easy)
    :keeping_again => {
      build_on_copy(first, "Easy")
      keep_draft(first, "Ebb", spare_moves: 8)
    }
  }

  second.reload()
  for tab in [first, second] {
    expect moves_left(tab) == if way == :first_beach { "7 moves left" } else { "11 moves left" }
  }
}

test "a tab that's behind catches up when its beach is chosen, and can undo the other's moves" {
  (first, second) = (open_muted(), open_muted())
  haul_twice(second)
  second.close()
  choose_beach(first, 1)
  expect moves_left(first) == "7 moves left"
  first.click("Undo")
  expect moves_left(first) == "8 moves left"
}
