// Steps that the page's tests share.
import json { Json }
import test_tabs { BrowserTab, css, open_tab, wait }
import ./rulebook
import ./rules/season { Season, Turn }

pub fn open_chat(tab: BrowserTab, title: Str) { tab.click(css(".chat-row b", text: title)) }

pub fn choose(tab: BrowserTab, text: Str) {
  tab.click(css(".choice span", text: text))
  wait_for_replies(tab)
}

pub fn wait_for_replies(tab: BrowserTab) {
  while tab.count(css(".typing")) > 0 { wait(800ms) }
}

pub fn pick(tab: BrowserTab, name: Str) { tab.click(css(".face", text: name)) }

pub fn visit(tab: BrowserTab, name: Str) {
  tab.click("Neighbors")
  pick(tab, name)
}

pub fn press_twice(tab: BrowserTab, control: Str, by_keyboard: Bool) {
  if by_keyboard {
    tab.press_in(control, "enter")
    tab.press("enter")
  } else {
    tab.double_click(control)
  }
}

data Save { seed: Int, turns: List<Turn>, rules: Text? }
Save is Json

pub fn save_of(turns: List<Turn>, seed: Int = 1, rules: Text? = rulebook.fingerprint) -> Text {
  json.encode(Save { seed, turns, rules })
}

pub fn stored_save(tab: BrowserTab) -> Text {
  tab.stored(:local, "season") else panic("nothing was saved")
}

pub fn saved_turns(tab: BrowserTab) -> List<Turn> { json.decode<Save>(stored_save(tab)).turns }

pub fn open_save(save: Str) -> BrowserTab {
  tab = open_tab("/")
  tab.store(:local, "season", save)
  tab.reload()
  tab
}

// Opens the page on a season in which these turns have been played.
pub fn resume(turns: List<Turn>, seed: Int = 1) -> BrowserTab {
  open_save(save_of(turns, seed: seed))
}

// Opens the page on one chat of a season that has seed 1.
pub fn in_chat(played: Season, name: Str = "Us") -> BrowserTab {
  tab = resume(played.turns)
  open_chat(tab, name)
  tab
}
