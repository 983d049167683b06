import test_tabs { BrowserTab, css, open_tab, wait }
import ../rules/players { turns_of }
import ../rules/season { Turn }
import ../steps { choose, open_chat, pick, resume }

with test_tabs

test "replies that you leave before seeing stay unread" {
  tab = open_tab("/")
  open_chat(tab, "Parking Lot Dancers")
  tab.click(css(".choice span", text: "Let's shake it up. Salsa first!"))
  expect tab.count(css(".typing")) == 1
  tab.click("Back")
  wait(2s)
  expect tab.texts(css(".chat-row .unread")) == ["2", "2"]
}

test "a dig that's told to Lupe comes back from Mei, unaltered" {
  tab = open_tab("/")
  open_chat(tab, "Lupe")
  choose(tab, "Honestly? Mei dances like she's directing traffic.")
  tab.click("Back")
  expect tab.texts(css(".chat-row b")) == ["Mei", "Lupe", "Parking Lot Dancers"]

  open_chat(tab, "Mei")
  expect tab.texts(css("cite")) == ["Forwarded · You wrote"]
  expect tab.texts(css("blockquote p")) == ["Honestly? Mei dances like she's directing traffic."]
  expect tab.texts(css(".choice span"))
    == ["I'm sorry for what I said about you. It was cheap.", "I stand by it."]
}

test "a forward in a group names who sent it, apart from who wrote it" {
  var turns: List<Turn> = [:go_dancing, :sleep, :go_dancing, :sleep]
  favor = season.replay(1, turns).club.questions[0]
  turns += [Turn.send(:answer(favor.id, 0)), :go_dancing, :sleep]
  issue = season.replay(1, turns).club.questions[1]
  turns.push(:send(:answer(issue.id, 1)))

  tab = resume(turns)
  open_chat(tab, "Parking Lot Dancers")
  expect tab.texts(css(".bubble:has(blockquote) .sender")).map(it => it.starts_with("Rico"))
    == [true]
  expect tab.texts(css("cite")) == ["Forwarded · You wrote"]
  expect tab.texts(css("blockquote p")) == ["The smooth patch is yours, Rico. I promise."]
}

test "every chat on a phone shows just what its owner received there, word for word" {
  set_time_limit(180s)
  owner = each(Person.you, :neighbor(:dot))
  turns = turns_of(:reckless, 1)
  service = season.replay(1, turns).club.messenger
  received = service.inbox(owner)

  // This season has a long forward on both phones, which would show if one were cut short.
  expect received.any(it => it.copy_of is not none and it.words.text.size > 90)

  tab = resume(turns)
  if owner == :you { tab.click("Your chats") } else { pick(tab, owner.label()) }
  latest_first = Set.of(received.reversed().map(it => it.chat)).keys()
  expect tab.count(css(".chat-row")) == latest_first.size
  for row, chat in latest_first {
    messages = received.filter(it => it.chat == chat)
    expect tab.texts(css(".chat-row small"))[row].ends_with(messages[messages.size - 1].words.text)
    tab.click(css(".chats li:nth-child({row + 1}) .chat-row"))
    check_bubbles(tab, messages.filter(it => it.words.meaning != :notice))
    tab.click("Back")
  }
}

fn check_bubbles(tab: BrowserTab, messages: [Message]) {
  forwards = messages.filter(it => it.copy_of is not none)
  expect tab.texts(css(".bubble p")) == messages.map(it => it.words.text)
  expect tab.texts(css("blockquote p")) == forwards.map(it => it.words.text)
  expect tab.texts(css("cite")) == forwards.map(it => "Forwarded · {it.words.author.label()} wrote")
}

test "a long name for a chat stays clear of its Members button" {
  name = "TheParkingLotSnackCommittee"
  tab = resume([:send(:start_chat(name, [:dot, :lou]))])
  open_chat(tab, name)
  expect not tab.overflows_horizontally(css(".title-bar hgroup"))
}
