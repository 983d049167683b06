import test_tabs { css, open_tab }

with test_tabs

test "on the first morning the loyal five are devoted, and the rest content" {
  tab = open_tab("/")
  expect tab.count(css(".window[data-mood=content]")) == 25
  expect tab.texts(css(".window[data-mood=devoted]")) == ["Hana", "Tito", "Omar", "Amara", "Edna"]
  expect tab.texts(css(".countdown")) == ["10 nights left"]
}

test "after a day of silence, those who were ignored stay at their windows, even after a reload" {
  tab = open_tab("/")
  tab.click("Go down to the lot")
  tab.reload()
  expect tab.texts(css(".window:not(.vacant)")) == ["Mei", "Dot"]
  expect tab.count(css(".dancer")) == 29 and tab.texts(css(".leader")) == ["You"]
}
