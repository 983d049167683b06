import test_tabs { css, open_tab, role }
import ../steps { pick, resume }

with test_tabs

test "a side chat takes guests from the grid, the field and the drawing, and says who's left out" {
  set_time_limit(120s)
  tab = open_tab("/")
  tab.click("New side chat")
  pick(tab, "Mei")
  expect tab.is_disabled("Start the chat")
  tab.type("Members", "Pea")
  tab.click(role(:option, "Pearl"))
  tab.click(css("[data-who=gus]"))
  pick(tab, "Gus")
  expect tab.texts(css(".forecast")) == ["Priya and Vera may feel left out."]

  tab.type("Chat name", "  Fans  ")
  tab.double_click("Start the chat")
  expect tab.texts(css(".title-bar h2")) == ["Fans"]
    and tab.texts(css(".charge")) == ["4 messages left"]
  expect tab.texts(css(".window.lit")) == ["Mei", "Pearl"]

  tab.click("Members")
  pick(tab, "Vera")
  tab.click("Add Vera")
  tab.click("Members")
  pick(tab, "Mei")
  tab.click("Remove Mei")
  expect tab.texts(css(".title-bar p")) == ["Pearl and Vera"]
}

test "a side chat that's abandoned half made leaves nothing behind" {
  tab = open_tab("/")
  tab.click("New side chat")
  pick(tab, "Mei")
  pick(tab, "Gus")
  tab.click("Back")
  expect tab.count(css(".chat-row")) == 2 and tab.count(css(".window.lit")) == 0
  tab.click("New side chat")
  expect tab.is_disabled("Start the chat") and tab.texts(css(".charge")) == ["5 messages left"]
}

test "side chats that you don't name take five stock names, and then a number" {
  set_time_limit(120s)
  tab = resume([])
  for started, name in [
    "Inner Circle", "Snack Committee", "The Sensible Ones", "Quick Question", "Not A Clique",
    "Side Chat 6",
  ] {
    if started == 5 {
      for label in ["Go down to the lot", "Go to bed"] { tab.click(label) }
    }

    tab.click("New side chat")
    for guest in ["Hana", "Omar"] { pick(tab, guest) }
    tab.click("Start the chat")
    expect tab.texts(css(".title-bar h2")) == [name]
    tab.click("Back")
  }
}
