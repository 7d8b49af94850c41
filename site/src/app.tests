import test_tabs { css, open_tab }

test "the first beach has one boat and three logs" with test_tabs {
  tab = open_tab("/")
  expect tab.texts(css(".boat .name")) == ["Puffin"]
  expect tab.count(css(".log")) == 3
}
