import test_tabs { css, open_tab }

with test_tabs

test "on the first morning the loyal five are devoted, and the rest content" {
  tab = open_tab("/")
  expect tab.count(css(".window[data-mood=content]")) == 25
  expect tab.texts(css(".window[data-mood=devoted]")) == ["Hana", "Tito", "Omar", "Amara", "Edna"]
  expect tab.texts(css(".countdown")) == ["10 nights left"]
}

test "after a day of silence, Mei stays at her window, even after a reload" {
  tab = open_tab("/")
  tab.click("Go down to the lot")
  tab.reload()
  expect tab.texts(css(".window:not(.vacant)")) == ["Mei"]
  expect tab.count(css(".dancer:not(.leader)")) == 29 and tab.texts(css(".leader")) == ["You"]
}

test "a breakaway is drawn apart, and an earlier night can be brought back" {
  tab = open_tab("/")
  for label in ["Go down to the lot", "Go to bed", "Go down to the lot"] { tab.click(label) }
  expect tab.texts(css(".rival .dancer")).sorted()
    == ["Bao", "Dot", "Mei", "Pearl", "Priya", "Walter"]
  expect tab.texts(css(".leader")) == ["You", "Mei"]
  expect tab.is_visible("Mei has brought another speaker, and 5 followers.")
  expect tab.attribute(css(".nights [aria-pressed=true] .apart"), "width") == "6"

  expect tab.is_visible("Mei came back.")
  expect tab.attribute(css("[data-who=grace]"), "data-mood") == "sore"

  tab.click("Night 1: 29 with the club, 0 apart, 1 at home")
  expect tab.attribute(css(".nights [aria-pressed=true] .together"), "width") == "29"
  expect tab.attribute(css("[data-who=grace]"), "data-mood") == "content"
  expect tab.attribute(css(".dancer", text: "Tito"), "transform") == "translate(132 646)"
  expect tab.attribute(css(".dancer", text: "Paco"), "transform") == "translate(188 646)"
  expect tab.texts(css(".leader")) == ["You"] and tab.is_disabled("Night 3")
  tab.click("Go to bed")
  expect tab.texts(css(".countdown")) == ["8 nights left"]
}
