import test_tabs { css, open_tab }

with test_tabs

test "on the first morning the loyal five are devoted, and the rest content" {
  tab = open_tab("/")
  expect tab.count(css(".window[data-mood=content]")) == 25
  expect tab.texts(css(".window[data-mood=devoted]")) == ["Hana", "Tito", "Omar", "Amara", "Edna"]
  expect tab.texts(css(".countdown")) == ["10 nights left"]
}
