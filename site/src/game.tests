import test_tabs { BrowserTab, css, open_tab, role }
import ./steps { choose, open_chat }

with test_tabs

const rules_notice =
  "The rules have changed since you saved, so this season may not be just as you left it."

// Saves as the page wrote them before they said which rules they were played under.
const old_save_with_no_turns = `{"seed":1,"turns":[],"first_unread":[[0,6]]}`
const old_save_on_day_two = `{"seed":1,"turns":["go_dancing","sleep"],"first_unread":[]}`

fn open_save(save: Str) -> BrowserTab {
  tab = open_tab("/")
  tab.store(:local, "season", save)
  tab.reload()
  tab
}

test "an old save says that the rules have changed, until you play a turn" {
  tab = open_save(old_save_on_day_two)
  expect tab.texts(css(".countdown")) == ["9 nights left"]
  expect tab.texts(css(".phone [role=alert]")) == [rules_notice]

  open_chat(tab, "Walter")
  choose(tab, "Walter, that's wonderful. Thank you.")
  expect tab.count(role(:alert)) == 0
  tab.reload()
  expect tab.count(role(:alert)) == 0 and tab.texts(css(".charge")) == ["4 messages left"]
}

test "an old save with no turns gets no notice" {
  tab = open_save(old_save_with_no_turns)
  expect tab.count(role(:alert)) == 0 and tab.texts(css(".chat-row .unread")) == ["2"]
}
