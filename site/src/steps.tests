// Steps that the page's tests share.
import test_tabs { BrowserTab, css, wait }

pub fn open_chat(tab: BrowserTab, title: Str) { tab.click(css(".chat-row b", text: title)) }

pub fn choose(tab: BrowserTab, text: Str) {
  tab.click(css(".choice span", text: text))
  wait_for_replies(tab)
}

pub fn wait_for_replies(tab: BrowserTab) {
  while tab.count(css(".typing")) > 0 { wait(800ms) }
}

pub fn pick(tab: BrowserTab, name: Str) { tab.click(css(".face", text: name)) }

pub fn visit(tab: BrowserTab, name: Str) {
  tab.click("Neighbors")
  pick(tab, name)
}
