// Steps that the page's tests share.
import json { Json }
import test_tabs { BrowserTab, css, open_tab, wait }
import ./rulebook
import ./rules/season { Turn }

pub fn open_chat(tab: BrowserTab, title: Str) { tab.click(css(".chat-row b", text: title)) }

pub fn choose(tab: BrowserTab, text: Str) {
  tab.click(css(".choice span", text: text))
  wait_for_replies(tab)
}

pub fn wait_for_replies(tab: BrowserTab) {
  while tab.count(css(".typing")) > 0 { wait(800ms) }
}

pub fn pick(tab: BrowserTab, name: Str) { tab.click(css(".face", text: name)) }

pub fn visit(tab: BrowserTab, name: Str) {
  tab.click("Neighbors")
  pick(tab, name)
}

data Save { seed: Int, turns: List<Turn>, rules: Text? }
Save is Json

pub fn save_of(turns: List<Turn>, seed: Int = 1, rules: Text? = rulebook.fingerprint) -> Text {
  json.encode(Save { seed, turns, rules })
}

pub fn saved_turns(tab: BrowserTab) -> List<Turn> {
  json.decode<Save>(tab.stored(:local, "season") else panic("nothing was saved")).turns
}

// Opens the page on a season in which these turns have been played.
pub fn resume(turns: List<Turn>, seed: Int = 1) -> BrowserTab {
  tab = open_tab("/")
  tab.store(:local, "season", save_of(turns, seed: seed))
  tab.reload()
  tab
}
