import test_tabs { open_tab }

with test_tabs

test "the instructions give the numbers that the endings are proved for" {
  tab = open_tab("/")
  tab.click("How to play")
  expect tab.screen().contains("If 6 of them, with the founder, still feel that way on the last")
  expect tab.screen().contains("But if 16 others trust one neighbor, and more than they trust you")
}

test "the instructions say that a small chat brings its members closer" {
  tab = open_tab("/")
  tab.click("How to play")
  expect tab.screen().contains("Up to 8 people can be invited or apologized to in person")
  expect tab.screen().contains("a chat that small also brings its members closer to each other.")
}

test "the instructions explain numbers" {
  tab = open_tab("/")
  tab.click("How to play")
  expect tab.screen().contains("By day 7, a side chat of 3 to 8 can start one")
  expect tab.screen()
    .contains("the captain and 2 others of them dance with the club, and 3 such nights")
  expect tab.screen().contains("or isn't shown before day 10, upsets its cast.")
}

test "the instructions explain pins" {
  tab = open_tab("/")
  tab.click("How to play")
  expect tab.screen().contains("pinning or unpinning it costs a message.")
  expect tab.screen()
    .contains("pinned trusts you 2 more, and one who finds your dig at them, 2 less.")
}
