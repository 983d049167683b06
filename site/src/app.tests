import test_tabs { BrowserTab, css, open_tab, role, wait }
import ./rules/messenger { Message }
import ./rules/openings { with_us }
import ./rules/people { Neighbor, Person }
import ./rules/players { turns_of }
import ./rules/season { Turn }
import ./steps { choose, open_chat, pick, press_twice, resume, saved_turns, visit, wait_for_replies }

with test_tabs

test "an answer is sent once, costs a message, and clouds the windows of the house it upsets" {
  tab = open_tab("/")
  expect tab.texts(css(".chat-row .unread")) == ["4", "2"]
  expect tab.is_visible("Lupe and Mei will notice if you don't answer.")
  open_chat(tab, "Parking Lot Dancers")
  choose(tab, "Jasmine Flower first, same as ever.")

  expect tab.texts(css(".back .unread")) == ["2"]
  expect tab.texts(css(".own p")) == ["Jasmine Flower first, same as ever."]
  expect tab.count(css(".message")) == 7 and tab.count(css(".choice")) == 0
  expect tab.texts(css(".charge")) == ["4 messages left"]
  expect tab.texts(css(".window:has(.gloom)")) == ["Rico", "Carmen", "Lupe", "Inez", "Tito"]

  tab.reload()
  expect tab.texts(css(".chat-row .unread")) == ["2"]
  expect tab.is_visible("Lupe will notice if you don't answer.")
}

test "pressing an answer twice doesn't make a promise to the same neighbor's other question" {
  tab = resume([:go_dancing, :sleep, :go_dancing, :sleep, :send(:say(:direct(:kat), :jab(:rico)))])
  open_chat(tab, "Rico")
  press_twice(tab, css(".choice:first-child"), by_keyboard: true)
  wait_for_replies(tab)
  expect tab.texts(css(".own p")) == ["I'm sorry for what I said about you. It was cheap."]
  expect tab.texts(css(".choice span"))[0] == "The smooth patch is yours, Rico. I promise."
}

test "every control that plays a turn plays just one when it's pressed twice" {
  set_time_limit(180s)
  by_keyboard = each(false, true)
  tab = resume([:send(:say(:direct(:kat), :jab(:pearl)))])

  // Vera tells Pearl about the new chat, which gives Pearl a second question.
  routes: List<List<Text>> = [
    ["New side chat", css(".face", text: "Vera"), css(".face", text: "Lou"), "Start the chat"],
    [css(".chat-row b", text: "Pearl"), css(".choice:last-child")],
    [css(".chat-row b", text: "Inner Circle"), "Members", css(".face", text: "Gus"), "Add Gus"],
    [
      css(".chat-row b", text: "Lupe"),
      css(".message:last-child .forward"),
      css(".face", text: "Lou"),
      "Forward",
    ],
    ["Go down to the lot"],
    ["Go to bed"],
    [css(".chat-row b", text: "Walter"), "Check in", css(".choice")],
  ]
  for done, route in routes {
    control = route[route.size - 1]
    for step in route[..route.size - 1] { tab.click(step) }
    press_twice(tab, control, by_keyboard: by_keyboard)
    expect (control, saved_turns(tab).size) == (control, done + 2)
    tab.reload()
  }
}

test "replies that you leave before seeing stay unread" {
  tab = open_tab("/")
  open_chat(tab, "Parking Lot Dancers")
  tab.click(css(".choice span", text: "Let's shake it up. Salsa first!"))
  expect tab.count(css(".typing")) == 1
  tab.click("Back")
  wait(2s)
  expect tab.texts(css(".chat-row .unread")) == ["2", "2"]
}

test "a profile shows a grievance until you apologize for it" {
  set_time_limit(120s)
  tab = open_tab("/")
  open_chat(tab, "Parking Lot Dancers")
  expect tab.is_disabled("Apologize")
  choose(tab, "Jasmine Flower first, same as ever.")
  tab.click(css("[data-who=carmen]"))
  expect tab.texts(css(".trust b")) == ["37 · Sore"]
  expect tab.is_visible("Means to stay home tonight, as things stand.")
  expect tab.texts(css(".grievances li")) == ["Upset about the opening song."]
  expect tab.texts(css(".face")) == ["Bea", "Rico"] and tab.texts(css(".window.lit")) == ["Carmen"]

  tab.click("Message Carmen")
  tab.click("Apologize")
  choose(tab, "I'm sorry about the opening song. I handled it badly.")
  expect tab.is_visible("Thank you for saying so. It's forgotten.")
  tab.click("Back")
  expect tab.is_visible("Means to come tonight, as things stand.")
  expect tab.texts(css(".trust b")) == ["44 · Unsure"]
    and tab.texts(css(".grievances li")) == ["None."]
}

test "a second offer of the lead doesn't promise to win Grace over" {
  tab = resume([
    :send(:say(:direct(:grace), :handover(:grace))),
    :go_dancing,
    :sleep,
    :send(:say(:direct(:grace), :jab(:grace))),
  ])
  open_chat(tab, "Grace")
  tab.click("Let lead")
  expect not tab.has_text(css(".choice"), "Wins Grace over")
}

test "an offer of the lead says that it wins someone over just when it does" {
  set_time_limit(120s)
  (first_to_lead, is_an_answer) = (each(Neighbor.lou, :walter), each(false, true))
  tab = resume([
    :send(:say(:group(0), :handover(first_to_lead))),
    :go_dancing,
    :sleep,
    :send(:say(:direct(:walter), :jab(:walter))),
  ])
  open_chat(tab, "Walter")
  if not is_an_answer { tab.click("Let lead") }
  offer = css(".choice", showing: "leading tonight")
  is_promised = tab.has_text(offer, "Wins Walter over")
  tab.click(offer)
  expect is_promised
    == season.replay(1, saved_turns(tab)).club.minds.of(:walter).grievances.is_empty()
}

test "a dig that's told to Lupe comes back from Mei, unaltered" {
  tab = open_tab("/")
  open_chat(tab, "Lupe")
  choose(tab, "Honestly? Mei dances like she's directing traffic.")
  tab.click("Back")
  expect tab.texts(css(".chat-row b")) == ["Mei", "Lupe", "Parking Lot Dancers"]

  open_chat(tab, "Mei")
  expect tab.texts(css("cite")) == ["Forwarded · You wrote"]
  expect tab.texts(css("blockquote p")) == ["Honestly? Mei dances like she's directing traffic."]
  expect tab.texts(css(".choice span"))
    == ["I'm sorry for what I said about you. It was cheap.", "I stand by it."]
}

test "a dig that gives a side chat away comes back with the apology for the dig" {
  tab = resume([:send(:start_chat("Us", [:kat, :omar])), :send(:say(:group(2), :jab(:mei)))])
  open_chat(tab, "Mei")
  expect tab.texts(css(".bubble > p")) == ["This was sent to me. Would you care to explain it?"]
  choose(tab, "I'm sorry for what I said about you. It was cheap.")
  tab.click(css("[data-who=mei]"))
  expect tab.texts(css(".trust b")) == ["25 · Sore"]
  expect tab.texts(css(".held")) == ["Upset about the secret chat “Us”."]
}

test "the recap doesn't name someone you've removed among those who spot the chat" {
  tab = resume(with_us().turns + [Turn.send(:remove(2, :carmen)), :go_dancing])
  expect tab.texts(css(".recap p")).last() == "Walter and Grace saw “Us” light up a friend's phone."
}

test "a canceled remark costs nothing, a sent one reads as its draft did, and five flatten the battery" {
  set_time_limit(120s)
  tab = open_tab("/")
  visit(tab, "Lou")
  tab.click("Message Lou")
  tab.click("Gossip")
  pick(tab, "Mei")
  tab.click("Cancel")

  var drafts = List<Text>()
  for _ in 0..5 {
    tab.click("Praise")
    pick(tab, "Lou")
    drafts += tab.texts(css(".choice span"))
    tab.click(css(".choice"))
  }

  wait_for_replies(tab)
  expect tab.texts(css(".own p")) == drafts and drafts.size == 5
  expect tab.is_visible("Your battery is flat. It's time to go down to the lot.")
  expect not tab.is_visible("Praise") and tab.is_visible("Go down to the lot")
}

test "a side chat takes guests from the grid, the field and the drawing, and says who's left out" {
  set_time_limit(120s)
  tab = open_tab("/")
  tab.click("New side chat")
  pick(tab, "Mei")
  expect tab.is_disabled("Start the chat")
  tab.type("Members", "Pea")
  tab.click(role(:option, "Pearl"))
  tab.click(css("[data-who=gus]"))
  pick(tab, "Gus")
  expect tab.texts(css(".forecast")) == ["Priya and Vera may feel left out."]

  tab.type("Chat name", "  Fans  ")
  tab.double_click("Start the chat")
  expect tab.texts(css(".title-bar h2")) == ["Fans"]
    and tab.texts(css(".charge")) == ["4 messages left"]
  expect tab.texts(css(".window.lit")) == ["Mei", "Pearl"]

  tab.click("Members")
  pick(tab, "Vera")
  tab.click("Add Vera")
  tab.click("Members")
  pick(tab, "Mei")
  tab.click("Remove Mei")
  expect tab.texts(css(".title-bar p")) == ["Pearl and Vera"]
}

test "a side chat that's abandoned half made leaves nothing behind" {
  tab = open_tab("/")
  tab.click("New side chat")
  pick(tab, "Mei")
  pick(tab, "Gus")
  tab.click("Back")
  expect tab.count(css(".chat-row")) == 2 and tab.count(css(".window.lit")) == 0
  tab.click("New side chat")
  expect tab.is_disabled("Start the chat") and tab.texts(css(".charge")) == ["5 messages left"]
}

test "forwarding a private remark to the club shows it word for word, and its author objects" {
  remark = "Congratulations, boss! Mei thought the speaker would go to HER, the old peacock 🦚"
  tab = open_tab("/")
  open_chat(tab, "Lupe")
  tab.click("Forward “{remark}”")
  expect tab.is_disabled("Forward") and tab.texts(css("blockquote p")) == [remark]
  tab.click("Parking Lot Dancers")
  tab.click("Forward")
  expect tab.texts(css(".own cite")) == ["Forwarded · Lupe wrote"]
  expect tab.texts(css(".own blockquote p")) == [remark]
  expect tab.texts(css(".window:has(.gloom)")) == ["Dot", "Lupe", "Inez"]
}

test "the list of chats previews a forward word for word" {
  question = "Just between us, what do you make of her?"
  tab = open_tab("/")
  open_chat(tab, "Lupe")
  tab.click("Forward “{question}”")
  pick(tab, "Omar")
  tab.click("Forward")
  tab.click("Back")
  expect tab.texts(css(".chat-row b")) == ["Omar", "Parking Lot Dancers", "Lupe"]
  expect tab.texts(css(".chat-row small")) == [
    "Forwarded: {question}",
    "Mei: We have opened with Jasmine Flower for eleven years. I assume that isn't changing?",
    question,
  ]
}

test "the evening's recap and its drawing both show what a side chat did" {
  tab = open_tab("/")
  tab.click("New side chat")
  pick(tab, "Edna")
  pick(tab, "Omar")
  tab.click("Start the chat")
  tab.click("Back")
  tab.click("Go down to the lot")

  expect tab.texts(css(".turnout dd")) == ["27", "0", "3"]
  expect tab.texts(css(".recap p")) == [
    "Mei, Grace and Stan stayed home.",
    "Omar and Edna, from “Inner Circle”, are side by side.",
    "Lupe never got an answer from you.",
    "Mei never got an answer from you.",
    "Yusuf quietly settled today's question, and people noticed.",
    "Grace and Stan saw “Inner Circle” light up a friend's phone.",
  ]
  expect tab.texts(css(".window:not(.vacant)")) == ["Mei", "Grace", "Stan"]
  expect tab.texts(css(".dancer"))[..5] == ["You", "Omar", "Edna", "Tito", "Paco"]
  tab.click("Who stands beside whom")
  expect tab.texts(css(".pairs"))[0].starts_with("Omar & Edna, Tito & Paco, ")
}

test "each ending's words match its drawing" {
  (player, headline, leaders) = each(
    (players.Player.careful, "One troupe", "You"),
    (:hasty, "Two rivals", "You Grace"),
    (:kingmaker, "Walter's club", "Walter"),
  )
  tab = resume(turns_of(player, 1))
  expect tab.texts(css("h2")) == [headline] and tab.texts(css(".leader")).join(" ") == leaders
  tab.click("Play again")
  tab.click("Start over")
  expect tab.texts(css(".countdown")) == ["10 nights left"]
}

test "in a silent season, the recap sees Suki coming from night 4, and the ending gives her count" {
  set_time_limit(120s)
  tab = resume([])
  for night, backers in [0, 0, 0, 25, 29] {
    tab.click("Go down to the lot")
    warnings: List<Text> = if backers == 0 {
      []
    } else {
      ["Suki has {backers} backers. It takes 16 on the last night to become the club's leader."]
    }

    expect (night, tab.texts(css(".recap p")).filter(it => it.contains("backers")))
      == (night, warnings)
    tab.click("Go to bed")
  }

  last = resume(turns_of(:silent, 1))
  expect last.texts(css("h2")) == ["Suki's club"]
  expect last.has_text(css(".epilogue"), "looking at Suki, whom 29 neighbors back.")
}

test "a borrowed phone has only what its owner was there for" {
  set_time_limit(120s)
  opening: List<Turn> = [
    :send(:start_chat("Fans", [:hana, :omar])),
    :send(:add(2, :edna)),
    :send(:remove(2, :edna)),
    :send(:say(:group(2), :invitation)),
  ]
  tab = resume(opening + turns_of(:silent, 1))
  pick(tab, "Edna")
  open_chat(tab, "Fans")
  expect tab.texts(css(".bubble p")) == [
    "I've added Edna, who should have been here all along.",
    "Oh! Hello, everyone. What did I miss?",
    "Edna, I'm taking you off this chat.",
  ]

  tab.click(css("[data-who=mei]"))
  titles = tab.texts(css(".chat-row b"))
  expect titles.has("Mrs. Lan's Way 🌸") and not titles.has("Fans")
  tab.click("Back")
  tab.click("Your chats")
  expect not tab.texts(css(".chat-row b")).has("Mrs. Lan's Way 🌸")
}

test "every chat on a phone shows just what its owner received there, word for word" {
  set_time_limit(180s)
  owner = each(Person.you, :neighbor(:dot))
  turns = turns_of(:reckless, 1)
  service = season.replay(1, turns).club.messenger
  received = service.inbox(owner)

  // This season has a long forward on both phones, which would show if one were cut short.
  expect received.any(it => it.copy_of is not none and it.words.text.size > 90)

  tab = resume(turns)
  if owner == :you { tab.click("Your chats") } else { pick(tab, owner.label()) }
  latest_first = Set.of(received.reversed().map(it => it.chat)).keys()
  expect tab.count(css(".chat-row")) == latest_first.size
  for row, chat in latest_first {
    messages = received.filter(it => it.chat == chat)
    expect tab.texts(css(".chat-row small"))[row].ends_with(messages[messages.size - 1].words.text)
    tab.click(css(".chats li:nth-child({row + 1}) .chat-row"))
    check_bubbles(tab, messages.filter(it => it.words.meaning != :notice))
    tab.click("Back")
  }
}

fn check_bubbles(tab: BrowserTab, messages: [Message]) {
  forwards = messages.filter(it => it.copy_of is not none)
  expect tab.texts(css(".bubble p")) == messages.map(it => it.words.text)
  expect tab.texts(css("blockquote p")) == forwards.map(it => it.words.text)
  expect tab.texts(css("cite")) == forwards.map(it => "Forwarded · {it.words.author.label()} wrote")
}

test "a forward in a group names who sent it, apart from who wrote it" {
  var turns: List<Turn> = [:go_dancing, :sleep, :go_dancing, :sleep]
  favor = season.replay(1, turns).club.questions[0]
  turns += [Turn.send(:answer(favor.id, 0)), :go_dancing, :sleep]
  issue = season.replay(1, turns).club.questions[1]
  turns.push(:send(:answer(issue.id, 1)))

  tab = resume(turns)
  open_chat(tab, "Parking Lot Dancers")
  expect tab.texts(css(".bubble:has(blockquote) .sender")).map(it => it.starts_with("Rico"))
    == [true]
  expect tab.texts(css("cite")) == ["Forwarded · You wrote"]
  expect tab.texts(css("blockquote p")) == ["The smooth patch is yours, Rico. I promise."]
}

test "until the season is over, pressing a neighbor shows their profile and not their phone" {
  turns = turns_of(:silent, 1)
  turns_left = each(1, 2)  // That's the last day, and the night before it.
  tab = resume(turns[..turns.size - turns_left])
  tab.click(css("[data-who=mei]"))
  expect tab.texts(css(".title-bar h2")) == ["Mei"] and tab.count(css(".chat-row")) == 0
}

test "on the last day, a profile gives the plan for the last night" {
  turns = turns_of(:hasty, 1)
  tab = resume(turns[..turns.size - 1])
  visit(tab, "Priya")
  expect tab.texts(css(".plan")) == ["Means to stay home tonight, as things stand."]
}

test "the keyboard can find out why someone stayed home" {
  tab = resume([:go_dancing])
  tab.press_in("Neighbors", "enter")
  tab.press_in(role(:button, "Mei"), "enter")
  expect tab.texts(css(".trust b")) == ["34 · Sore"]
}

test "by day, by night and at the end, the keyboard opens whatever a click on the drawing does" {
  set_time_limit(120s)
  turns = turns_of(:silent, 1)
  tab = resume(turns[..each(2, 3, turns.size)])

  // On the second night, one is with the club, one dances apart and one is at home.
  for who in [Neighbor.lou, :mei, :grace] {
    tab.click(css("[data-who={who.name}]"))
    by_mouse = tab.texts(css(".phone"))
    tab.press_in("Back", "enter")
    if tab.is_visible("Neighbors") { tab.press_in("Neighbors", "enter") }
    expect tab.texts(css("button.face")) == Neighbor.all.map(it => Text(it.label))
    tab.press_in(role(:button, who.label), "enter")
    expect tab.texts(css(".phone")) == by_mouse
    tab.press_in("Back", "enter")
  }
}

test "a borrowed phone is handed back when another tab starts a new season" {
  tab = resume(turns_of(:silent, 1))
  pick(tab, "Mei")
  other = open_tab("/")
  other.click("Play again")
  other.click("Start over")
  expect tab.texts(css(".chat-row b")) == ["Parking Lot Dancers", "Lupe"]
}

test "the page and its instructions fit a small phone" {
  tab = open_tab("/")
  tab.resize(360, 700)
  tab.click("How to play")
  tab.click("Got it")
  open_chat(tab, "Parking Lot Dancers")
  expect not tab.overflows_horizontally(css("html"))
  expect not tab.overflows_horizontally(css(".composer"))
}

test "a long name for a chat stays clear of its Members button" {
  name = "TheParkingLotSnackCommittee"
  tab = resume([:send(:start_chat(name, [:dot, :lou]))])
  open_chat(tab, name)
  expect not tab.overflows_horizontally(css(".title-bar hgroup"))
}

test "every screen that shows a chat's name has room for the widest one on a small phone" {
  set_time_limit(120s)
  name = "W".repeat(30)
  tab = resume([:send(:start_chat(name, [:vera, :lou]))])
  tab.resize(360, 700)
  for step in [
    "Chats",
    css(".chat-row b", text: name),
    css(".own .forward"),
    css("[data-who=pearl]"),
    "Message Pearl",
  ] {
    tab.click(step)
    check_fits(tab, name)
  }

  tab.reload()
  tab.click("Go down to the lot")
  check_fits(tab, name)
}

fn check_fits(tab: BrowserTab, text: Str) {
  expect tab.has_text(css(".phone"), text)
  expect not tab.overflows_horizontally(
    css("html, .phone > *, .phone hgroup, .phone button, .gist")
  )
}

test "pressing things at random breaks nothing" {
  set_time_limit(180s)
  resume(turns_of(:reckless, 1)[..21]).run_random_steps(60)
}

test "the messages that you never saw are those on other phones but not on yours" {
  turns = turns_of(:hasty, 2)
  messenger = season.replay(2, turns).club.messenger
  sent = Set.of(Neighbor.all.flat_map(who => messenger.inbox(:neighbor(who)).map(it => it.id)))
  unseen = sent.keys().count(id => messenger.message_for(:you, id) is none)
  expect resume(turns, seed: 2)
    .is_visible("You never saw {unseen} of the season's {sent.size} messages.")
}

test "a profile doesn't name a grievance until you've been told it" {
  tab = resume([:go_dancing, :sleep])
  visit(tab, "Lupe")

  // Mei's speech reached Lupe overnight, and Hana forwarded it to you.
  expect tab.texts(css(".held")) == [
    "Upset about Mei being left on read.",
    "Upset about something that nobody has told you. You could check in.",
  ]
  tab.click("Message Lupe")
  tab.click("Check in")
  tab.click(css(".choice"))
  tab.click("Back")
  expect tab.texts(css(".held"))
    == ["Upset about Mei being left on read.", "Upset about Lupe being left on read."]
}
