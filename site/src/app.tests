import test_tabs { css, open_tab, wait }
import ./list_helpers { choose_beach }
import ./page_helpers {
  carry_the_log, log_rows, moves_left, position, press, status, sterns, win_first_beach,
}

with test_tabs

test "the first beach has one boat and three logs" {
  tab = open_tab("/")
  expect tab.texts(css(".boat .name")) == ["Puffin"]
  expect sterns(tab) == [1.0] and log_rows(tab) == [2.0, 4.0, 5.0]
  expect status(tab) == "A storm is coming. Haul Puffin clear of the tide mark."
  expect moves_left(tab) == "9 moves left"
}

test "a haul moves the boat two rows and its logs one, and a dropped log rolls to the water" {
  tab = open_tab("/")
  press(tab, "Haul Puffin")
  expect sterns(tab) == [3.0] and log_rows(tab) == [3.0, 5.0, 6.0]
  expect status(tab) == "Puffin rolls up the beach."
  press(tab, "Haul Puffin")
  expect sterns(tab) == [5.0] and log_rows(tab) == [0.0, 6.0, 7.0]
  expect status(tab) == "Puffin rolls up the beach. 1 log drops out behind."
}

test "the example in README.md goes as it's shown" {
  tab = open_tab("/")
  var said = List<Text>()
  for move in 1..=5 {
    if move == 3 { carry_the_log(tab) } else { press(tab, "Haul Puffin") }
    said.push(status(tab))
  }

  expect said == [
    "Puffin rolls up the beach.",
    "Puffin rolls up the beach. 1 log drops out behind.",
    "The log comes to rest at Puffin's bow.",
    "Puffin rolls up the beach.",
    "Puffin rolls up the beach. 1 log drops out behind. Puffin is safe!",
  ]

  expect tab.is_visible("High and dry") and tab.count(css(".ending .earned")) == 3
}

test "a log has gone half as far as its hull at every moment of a haul" {
  tab = open_tab("/")
  tab.click("Haul Puffin")
  for _ in 0..7 {
    wait(100ms)
    travel = sterns(tab)[0] - 1.0
    expect 0.0 < travel < 2.0
    expect (log_rows(tab)[1] - 4.0 - travel / 2.0).abs() < 0.001
  }
}

test "hauls that come faster than they're shown all count, until one would tip the boat" {
  tab = open_tab("/")
  for _ in 0..3 { tab.press_in("Haul Puffin", "enter") }
  wait(2s)
  expect sterns(tab) == [5.0]
  expect status(tab) == "Puffin would tip, with no log under her front half."
  expect moves_left(tab) == "7 moves left"
}

test "someone who asks for less motion sees each move at once" {
  tab = open_tab("/")
  tab.set_reduced_motion(true)
  tab.click("Haul Puffin")
  expect sterns(tab) == [3.0]
}

test "the side view shows the lane of the boat that's pointed at, with that lane's logs" {
  tab = open_tab("/")
  win_first_beach(tab)
  tab.click("Next beach")
  tab.hover("Haul Puffin")
  expect tab.name_of(css(".profile")) == "Puffin's lane, from the side"
  tab.hover("Haul Selkie")
  expect tab.name_of(css(".profile")) == "Selkie's lane, from the side"
  expect tab.count(css(".beyond .paint-0")) == 1 and tab.count(css(".beyond .paint-1")) == 0
  press(tab, "Haul Selkie")

  // Both sterns are now on row 3, and the logs on rows 2, 4 and 6. The first has rolled to row 0.
  expect position(tab, "side-hull", 1, within: ".near").0 == 150.0 + 56.0 * 3.0
  log_ends = List.filled_by(3, i => position(tab, "log-end", i + 1).0)
  expect log_ends == [178.0, 178.0 + 56.0 * 4.0, 178.0 + 56.0 * 6.0]
}

test "the boat in the side view can be hauled too" {
  tab = open_tab("/")
  press(tab, css(".planking"))
  expect sterns(tab) == [3.0]
}

test "the side view fades the logs that aren't in its lane" {
  tab = open_tab("/")
  choose_beach(tab, 10)
  tab.hover("Haul Marigold")
  near = List.filled_by(2, i => position(tab, "log-end", i + 1, within: ".near").0)
  expect near == [178.0 + 56.0 * 3.0, 178.0 + 56.0 * 5.0]
  expect tab.count(css(".near .log-end")) == 2 and tab.count(css(".beyond .log-end")) == 3
}

// Three lanes of 104 have their middles at y = 124, 228 and 332.
test "boats, logs and posts are drawn in their own lanes" {
  tab = open_tab("/")
  choose_beach(tab, 6)
  expect List.filled_by(3, i => position(tab, "boat", i + 1).1) == [124.0, 228.0, 332.0]
  expect List.filled_by(5, i => position(tab, "log", i + 1).1)
    == [176.0, 124.0, 176.0, 280.0, 280.0]
  lengths =
    List.filled_by(2, i => tab.attribute(css(".log:nth-child({i + 1} of .log) .bark"), "height"))
  expect lengths == ["192", "88"]
  expect position(tab, "post", 1) == (178.0 + 56.0 * 9.0, 176.0)
}

test "a haul names the boats that it drags along" {
  tab = open_tab("/")
  choose_beach(tab, 12)
  press(tab, "Haul Tern")
  expect status(tab) == "Tern rolls up the beach, and takes Marigold with her."
  expect sterns(tab) == [3.0, 3.0, 3.0, 3.0]
}

test "beach 11 is named for the six logs that lie on it" {
  tab = open_tab("/")
  choose_beach(tab, 11)
  expect tab.count(css(".log")) == 6 and moves_left(tab) == "16 moves left"
  expect tab.texts(css(".chooser")) == ["11. Six Logs"]
  expect tab.texts(css(".advice")) == ["Four boats, six logs, and the wind is getting up."]
  tab.click(css(".chooser"))
  expect tab.texts(css("li:nth-child(11) :is(strong, small)")) == ["11. Six Logs", "Par 12"]
}
