import test_tabs { css, open_tab }
import ../steps { choose, open_chat, press_twice, resume, wait_for_replies }

with test_tabs

test "an answer is sent once, costs a message, and clouds the windows of the house it upsets" {
  tab = open_tab("/")
  expect tab.texts(css(".chat-row .unread")) == ["4", "2"]
  expect tab.is_visible("Lupe and Mei will notice if you don't answer.")
  open_chat(tab, "Parking Lot Dancers")
  choose(tab, "Jasmine Flower first, same as ever.")

  expect tab.texts(css(".back .unread")) == ["2"]
  expect tab.texts(css(".own p")) == ["Jasmine Flower first, same as ever."]
  expect tab.count(css(".message")) == 7 and tab.count(css(".choice")) == 0
  expect tab.texts(css(".charge")) == ["4 messages left"]
  expect tab.texts(css(".window:has(.gloom)")) == ["Rico", "Carmen", "Lupe", "Inez", "Tito"]

  tab.reload()
  expect tab.texts(css(".chat-row .unread")) == ["2"]
  expect tab.is_visible("Lupe will notice if you don't answer.")
}

test "pressing an answer twice doesn't make a promise to the same neighbor's other question" {
  tab = resume([:go_dancing, :sleep, :go_dancing, :sleep, :send(:say(:direct(:kat), :jab(:rico)))])
  open_chat(tab, "Rico")
  press_twice(tab, css(".choice:first-child"), by_keyboard: true)
  wait_for_replies(tab)
  expect tab.texts(css(".own p")) == ["I'm sorry for what I said about you. It was cheap."]
  expect tab.texts(css(".choice span"))[0] == "The smooth patch is yours, Rico. I promise."
}

test "a dig that gives a side chat away comes back with the apology for the dig" {
  tab = resume([:send(:start_chat("Us", [:kat, :omar])), :send(:say(:group(2), :jab(:mei)))])
  open_chat(tab, "Mei")
  expect tab.texts(css(".bubble > p")) == ["This was sent to me. Would you care to explain it?"]
  choose(tab, "I'm sorry for what I said about you. It was cheap.")
  tab.click(css("[data-who=mei]"))
  expect tab.texts(css(".trust b")) == ["25 · Sore"]
  expect tab.texts(css(".held")) == ["Upset about the secret chat “Us”."]
}
