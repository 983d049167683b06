// What holds across the whole page. Each screen's own tests are beside its code.
import test_tabs { BrowserTab, css, open_tab, role }
import ./rules/people { Neighbor }
import ./rules/players { turns_of }
import ./steps { choose, open_chat, press_twice, resume, saved_turns, wait_for_replies }

with test_tabs

const readme: Str = embed "../../README.md"

// Returns these words, which the README's first day has to quote.
fn quoted(words: Str) -> Text {
  first_day = readme.cut_text("### A first day").1?.cut_text("\n## ").0 else panic("it has none")
  expect first_day.contains("\"{words}\"")
  words
}

fn send_draft(tab: BrowserTab) -> Text? {
  tab.click(css(".choice"))
  wait_for_replies(tab)
  tab.texts(css(".bubble p")).last()
}

test "the README's first day goes just as it says, whatever the season's seed" {
  set_time_limit(120s)
  tab = resume([], seed: each(0, 1, 999_999))
  open_chat(tab, quoted("Parking Lot Dancers"))
  choose(tab, quoted("Jasmine Flower first, same as ever."))
  expect tab.texts(css(".window:has(.gloom)")) == ["Rico", "Carmen", "Lupe", "Inez", "Tito"]

  tab.click("Back")
  open_chat(tab, quoted("Lupe"))
  choose(tab, quoted("Nice try, Lupe."))
  expect tab.texts(css(".bubble p")).last() == quoted("I see.")

  tab.click(css("[data-who=carmen]"))
  expect tab.texts(css(".trust b, .plan"))
    == [quoted("37 · Sore"), quoted("Means to stay home tonight, as things stand.")]

  for label in ["Message Carmen", "Check in"] { tab.click(quoted(label)) }
  expect send_draft(tab)
    == quoted("I'm not upset about the opening song. It's fine. It's completely fine.")

  tab.click(quoted("Apologize"))
  expect send_draft(tab) == quoted("Thank you for saying so. It's forgotten.")
  tab.click("Back")
  expect tab.texts(css(".trust b")) == [quoted("47 · Content")]

  for label in ["Back", "Back", quoted("Go down to the lot")] { tab.click(label) }
  expect tab.texts(css(".turnout dd")) == ["29", "0", "1"]
  expect tab.texts(css(".recap p")) == [quoted("Rico stayed home.")]
  tab.click(quoted("Go to bed"))
  expect tab.texts(css(".countdown")) == ["9 nights left"]
}

test "every control that plays a turn plays just one when it's pressed twice" {
  set_time_limit(180s)
  by_keyboard = each(false, true)
  tab = resume([:send(:say(:direct(:kat), :jab(:pearl)))])

  // Vera tells Pearl about the new chat, which gives Pearl a second question.
  routes: List<List<Text>> = [
    ["New side chat", css(".face", text: "Vera"), css(".face", text: "Lou"), "Start the chat"],
    [css(".chat-row b", text: "Pearl"), css(".choice:last-child")],
    [css(".chat-row b", text: "Inner Circle"), "Members", css(".face", text: "Gus"), "Add Gus"],
    [
      css(".chat-row b", text: "Lupe"),
      css(".message:last-child .forward"),
      css(".face", text: "Lou"),
      "Forward",
    ],
    ["Go down to the lot"],
    ["Go to bed"],
    [css(".chat-row b", text: "Walter"), "Check in", css(".choice")],
  ]
  for done, route in routes {
    control = route[route.size - 1]
    for step in route[..route.size - 1] { tab.click(step) }
    press_twice(tab, control, by_keyboard: by_keyboard)
    expect (control, saved_turns(tab).size) == (control, done + 2)
    tab.reload()
  }
}

test "the keyboard can find out why someone stayed home" {
  tab = resume([:go_dancing])
  tab.press_in("Neighbors", "enter")
  tab.press_in(role(:button, "Mei"), "enter")
  expect tab.texts(css(".trust b")) == ["34 · Sore"]
}

test "by day, by night and at the end, the keyboard opens whatever a click on the drawing does" {
  set_time_limit(120s)
  turns = turns_of(:silent, 1)
  tab = resume(turns[..each(2, 3, turns.size)])

  // On the second night, one is with the club, one dances apart and one is at home.
  for who in [Neighbor.lou, :mei, :grace] {
    tab.click(css("[data-who={who.name}]"))
    by_mouse = tab.texts(css(".phone"))
    tab.press_in("Back", "enter")
    if tab.is_visible("Neighbors") { tab.press_in("Neighbors", "enter") }
    expect tab.texts(css("button.face")) == Neighbor.all.map(it => Text(it.label))
    tab.press_in(role(:button, who.label), "enter")
    expect tab.texts(css(".phone")) == by_mouse
    tab.press_in("Back", "enter")
  }
}

test "the page and its instructions fit a small phone" {
  tab = open_tab("/")
  tab.resize(360, 700)
  tab.click("How to play")
  tab.click("Got it")
  open_chat(tab, "Parking Lot Dancers")
  expect not tab.overflows_horizontally(css("html"))
  expect not tab.overflows_horizontally(css(".composer"))
}

test "every screen that shows a chat's name has room for the widest one on a small phone" {
  set_time_limit(120s)
  name = "W".repeat(30)
  tab = resume([:send(:start_chat(name, [:vera, :lou]))])
  tab.resize(360, 700)
  for step in [
    "Chats",
    css(".chat-row b", text: name),
    css(".own .forward"),
    css("[data-who=pearl]"),
    "Message Pearl",
  ] {
    tab.click(step)
    check_fits(tab, name)
  }

  tab.reload()
  tab.click("Go down to the lot")
  check_fits(tab, name)
}

fn check_fits(tab: BrowserTab, text: Str) {
  expect tab.has_text(css(".phone"), text)
  expect not tab.overflows_horizontally(
    css("html, .phone > *, .phone hgroup, .phone button, .gist")
  )
}

test "pressing things at random breaks nothing" {
  set_time_limit(180s)
  resume(turns_of(:reckless, 1)[..21]).run_random_steps(60)
}
