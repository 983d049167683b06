import test_tabs { css, open_tab }
import ../steps { open_chat, pick }

with test_tabs

test "forwarding a private remark to the club shows it word for word, and its author objects" {
  remark = "Congratulations, boss! Mei thought the speaker would go to HER, the old peacock 🦚"
  tab = open_tab("/")
  open_chat(tab, "Lupe")
  tab.click("Forward “{remark}”")
  expect tab.is_disabled("Forward") and tab.texts(css("blockquote p")) == [remark]
  tab.click("Parking Lot Dancers")
  tab.click("Forward")
  expect tab.texts(css(".own cite")) == ["Forwarded · Lupe wrote"]
  expect tab.texts(css(".own blockquote p")) == [remark]
  expect tab.texts(css(".window:has(.gloom)")) == ["Dot", "Lupe", "Inez"]
}

test "the list of chats previews a forward word for word" {
  question = "Just between us, what do you make of her?"
  tab = open_tab("/")
  open_chat(tab, "Lupe")
  tab.click("Forward “{question}”")
  pick(tab, "Omar")
  tab.click("Forward")
  tab.click("Back")
  expect tab.texts(css(".chat-row b")) == ["Omar", "Parking Lot Dancers", "Lupe"]
  expect tab.texts(css(".chat-row small")) == [
    "Forwarded: {question}",
    "Mei: We have opened with Jasmine Flower for eleven years. I assume that isn't changing?",
    question,
  ]
}
