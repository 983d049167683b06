// Steps that the page's tests share.
import test_tabs { BrowserTab, css, wait }

pub fn open_chat(tab: BrowserTab, title: Str) { tab.click(css(".chat-row b", text: title)) }

pub fn choose(tab: BrowserTab, text: Str) {
  tab.click(css(".choice span", text: text))
  wait(5s)
}

pub fn pick(tab: BrowserTab, name: Str) { tab.click(css(".face", text: name)) }

pub fn visit(tab: BrowserTab, name: Str) {
  tab.click("Neighbors")
  pick(tab, name)
}
