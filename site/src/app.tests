import test_tabs { BrowserTab, css, open_tab, wait }

with test_tabs

fn open_chat(tab: BrowserTab, title: Str) { tab.click(css(".chat-row b", text: title)) }

fn choose(tab: BrowserTab, text: Str) {
  tab.click(css(".choice span", text: text))
  wait(5s)
}

test "on the first morning the loyal five are devoted, and the rest content" {
  tab = open_tab("/")
  expect tab.count(css(".window[data-mood=content]")) == 25
  expect tab.texts(css(".window[data-mood=devoted]")) == ["Hana", "Tito", "Omar", "Amara", "Edna"]
  expect tab.texts(css(".countdown")) == ["10 nights left"]
}

test "after a day of silence, Mei stays at her window, even after a reload" {
  tab = open_tab("/")
  tab.click("Go down to the lot")
  tab.reload()
  expect tab.texts(css(".window:not(.vacant)")) == ["Mei"]
  expect tab.count(css(".dancer:not(.leader)")) == 29 and tab.texts(css(".leader")) == ["You"]
}

test "an answer is sent once, costs a message, and clouds the windows of the house it upsets" {
  tab = open_tab("/")
  expect tab.texts(css(".chat-row .unread")) == ["4", "2"]
  expect tab.is_visible("Lupe and Mei will notice if you don't answer.")
  open_chat(tab, "Parking Lot Dancers")
  choose(tab, "Jasmine Flower first, same as ever.")

  expect tab.texts(css(".own p")) == ["Jasmine Flower first, same as ever."]
  expect tab.count(css(".message")) == 7 and tab.count(css(".choice")) == 0
  expect tab.texts(css(".charge")) == ["4 messages left"]
  expect tab.texts(css(".window:has(.gloom)")) == ["Rico", "Carmen", "Lupe", "Inez", "Tito"]

  tab.reload()
  expect tab.texts(css(".chat-row .unread")) == ["2"]
  expect tab.is_visible("Lupe will notice if you don't answer.")
}

test "replies that you leave before seeing stay unread" {
  tab = open_tab("/")
  open_chat(tab, "Parking Lot Dancers")
  tab.click(css(".choice span", text: "Let's shake it up. Salsa first!"))
  expect tab.count(css(".typing")) == 1
  tab.click("Back")
  wait(5s)
  expect tab.texts(css(".chat-row .unread")) == ["2", "2"]
}
