import test_tabs { BrowserTab, css, open_tab, wait }
import ./builder_helpers { build, keep }
import ./design { Design, design_of }
import ./designs { built, lee_shore, link_to, log, long_haul, too_big }
import ./levels { levels }
import ./list_helpers { choose_beach, choose_own, listing }
import ./page_helpers { moves_left, open_page, press, saved_texts }
import ./reading_back { expect_shown }

with test_tabs

const odd_name = "Åse's <b> & 100% #1?"
const refusal = "That link doesn't hold a beach that can be played."

fn large() -> Design { design_of(levels[9].beach()) }

// A link can be pasted over the open page, which doesn't load it again, or opened in a new tab.
fn follow(tab: BrowserTab, link: Str, is_pasted: Bool, browser: Str = "tab") -> BrowserTab {
  if not is_pasted { return open_tab(link, browser: browser) }
  tab.visit(link)
  tab
}

test "a link gives a friend the very beach, once, and a reload goes to the beach last played" {
  set_time_limit(120s)
  sender = open_page()
  keep(sender, odd_name, lee_shore())
  sender.click(css(".chooser"))
  sender.click("Copy link to {odd_name}")
  link = link_to(odd_name, lee_shore())
  expect sender.is_visible("Link copied.")
  expect sender.copied() is some(text) and text.starts_with("http") and text.ends_with(link)

  friend = open_tab(link, browser: "friend")
  expect friend.texts(css(".chooser")) == [odd_name] and moves_left(friend) == "11 moves left"
  expect_shown(friend, lee_shore())
  friend.click("Mute")
  press(friend, "Haul Puffin")
  again = follow(friend, link, each(false, true), browser: "friend")
  expect moves_left(again) == "10 moves left"
  expect listing(again) == [odd_name, "Par 7", "0 of 36 stars"]
  choose_beach(again, 2)
  again.reload()
  expect again.is_visible("2. Side by Side")
}

test "a link to a beach that's already here changes neither its name nor its boats'" {
  tab = open_page()
  tab.visit(link_to("Mine", lee_shore()))
  build(tab, Design.empty())
  tab.visit(link_to("Theirs", built(2, lee_shore().pieces.reversed())))
  expect tab.texts(css(".chooser")) == ["Mine"]
  expect_shown(tab, lee_shore())
}

test "a link carries its spare moves, and leaves the same layout with others alone" {
  tab = open_page()
  tab.visit(link_to("Mine", lee_shore()))
  press(tab, "Haul Puffin")
  link = link_to("Theirs", lee_shore(), spare_moves: 1)
  tab.visit(link)
  expect tab.texts(css(".chooser")) == ["Theirs"] and moves_left(tab) == "8 moves left"
  tab.click(css(".chooser"))
  tab.click("Copy link to Theirs")
  expect tab.copied() is some(text) and text.ends_with(link)
  tab.click("Close")
  choose_own(tab, 1)
  expect tab.texts(css(".chooser")) == ["Mine"] and moves_left(tab) == "10 moves left"
}

test "a link that's damaged or gets no par changes nothing, and the last game goes on" {
  set_time_limit(120s)
  is_pasted = each(false, true)
  tab = open_page()
  tab.visit(link_to("Large", large()))
  wait(1s)
  press(tab, "Haul Marigold")
  before = saved_texts(tab)
  whole = link_to(odd_name, lee_shore())
  designs = [Design.empty(), long_haul(1), lee_shore().after(:place(log(1, 13)))]
  for link in designs.map(it => link_to("Bad", it)) + [Text(whole[..whole.size / 2]), "/#beach=%"] {
    opened = follow(tab, link, is_pasted)
    wait(1s)
    expect opened.is_visible(refusal) and opened.address() == "/"
    expect saved_texts(opened) == before and moves_left(opened) == "14 moves left"
    wait(1m)
    expect not opened.is_visible(refusal)
  }
}

test "a link to a beach that's too big is refused, and its check can be stopped" {
  set_time_limit(240s)
  tab = open_tab(link_to("Vast", too_big()))
  expect tab.is_visible("Checking the beach…")
  wait(1s)
  expect tab.is_visible(refusal)
  tab.visit(link_to("Large", large()))
  tab.click("Stop")
  wait(1s)
  expect tab.is_visible("1. First Drops") and saved_texts(tab).is_empty()
}
