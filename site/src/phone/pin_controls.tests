import test_tabs { BrowserTab, css, open_tab, wait }
import ../rules/openings { carmens_greeting, on_day_two, praise, us, with_praise_pinned, with_us }
import ../rules/people { Neighbor }
import ../rules/playing { call, dance, id_of, next_day, say_and_pin, send, sent_by, start_chat }
import ../rules/season { Season }
import ../steps { choose, in_chat, open_chat, pick, press_twice, resume, saved_turns }

with test_tabs

const warning = "This counts as writing here today, so outsiders may notice the chat."

fn strip(tab: BrowserTab) -> List<Text> { tab.texts(css(".pin-strip b, .pin-strip .words")) }

fn play_to_the_end(edit played: Season) {
  while played.day() < 10 { next_day(edit played) }
  dance(edit played)
}

fn is_in_view(tab: BrowserTab, text: Str) -> Bool {
  frame = tab.bounding_box(css(".messages"))
  bubble = tab.bounding_box(css(".bubble", showing: text))
  frame.y <= bubble.y and bubble.y + bubble.height <= frame.y + frame.height
}

test "a pin's strip says when it's a forward, and gives the author and not the sender" {
  set_time_limit(120s)
  var played = with_us()
  (original, author, text) = if each(true, false) {
    id = sent_by(edit played, :say(:direct(:rico), :praise(:rico)))
    (id, "You", "You make this club better, Rico. I mean it.")
  } else {
    question = "Just between us, what do you make of her?"
    (id_of(played, question), "Lupe", question)
  }

  forwarded = sent_by(edit played, :forward(original, :group(us)))
  next_day(edit played)
  send(edit played, :pin(us, forwarded))
  expect strip(in_chat(played)) == ["Forwarded · {author} wrote", text]
}

test "each side chat has a strip for its own pin, and the club's chat has none" {
  var played = with_praise_pinned()
  next_day(edit played)
  them = start_chat(edit played, "Them", [:rico, :mei])
  say_and_pin(edit played, them, :praise(:rico))
  tab = in_chat(played)
  expect strip(tab) == ["You", praise]

  tab.click("Back")
  open_chat(tab, "Them")
  expect strip(tab) == ["You"] + tab.texts(css(".own p"))[1..]
  tab.click("Back")
  open_chat(tab, "Parking Lot Dancers")
  expect strip(tab) == []
}

test "a borrowed phone has the pin, and pressing it brings the message into view" {
  set_time_limit(120s)
  var played = with_praise_pinned()
  next_day(edit played)
  send(edit played, :put_on(us, :hana))
  for _ in 0..2 {
    next_day(edit played)
    call(edit played, us)
  }

  play_to_the_end(edit played)
  tab = resume(played.turns)
  tab.resize(360, 700)
  pick(tab, "Hana")
  open_chat(tab, "Us")
  wait(1s)
  expect strip(tab) == ["You", praise] and not is_in_view(tab, praise)
  tab.click(css(".pin-strip"))
  wait(1s)
  expect is_in_view(tab, praise) and tab.count(css(".pin")) == 0
}

test "a borrowed phone shows no pin that its owner came too late for, or that came after they left" {
  set_time_limit(120s)
  var played = with_praise_pinned()
  next_day(edit played)
  send(edit played, :add(us, :paco))
  send(edit played, :remove(us, :omar))
  send(edit played, :pin(us, id_of(played, carmens_greeting)))
  play_to_the_end(edit played)

  tab = resume(played.turns)
  for (who, shown) in [("hana", carmens_greeting), ("omar", praise), ("paco", "")] {
    tab.click(css("[data-who={who}]"))
    open_chat(tab, "Us")
    expect tab.texts(css(".pin-strip .words")).join("") == shown
  }

  expect tab.is_visible("You pinned a message") and not tab.screen().contains(carmens_greeting)
}

fn draft(tab: BrowserTab) -> List<Text> {
  tab.texts(css(".composer b, .choice span, .choice small"))
}

test "pinning has a draft, flattens the battery, and leaves a line and a strip that last" {
  turns = with_praise_pinned().turns
  tab = resume(turns[..turns.size - 1])
  open_chat(tab, "Us")
  expect strip(tab) == [] and tab.count(css(".pin")) == tab.count(css(".message"))
  tab.click("Pin “{praise}”")
  expect draft(tab) == [
    "Pin this message",
    "“{praise}”",
    "Keeps it at the top of the chat. It will make Rico trust you 2 more each morning.",
  ]
  choose(tab, "“{praise}”")
  expect saved_turns(tab) == turns and tab.texts(css(".charge")) == ["0 messages left"]
  expect strip(tab) == ["You", praise] and tab.count(css(".pin")) == 0
  expect tab.texts(css(".divider")).last() == "You pinned a message"

  for label in ["Go down to the lot", "Go to bed"] { tab.click(label) }
  tab.reload()
  open_chat(tab, "Us")
  expect strip(tab) == ["You", praise]
}

test "a new pin replaces the old one, which offers Pin again" {
  tab = in_chat(on_day_two(with_praise_pinned()))
  expect tab.is_visible("Unpin “{praise}”")
  tab.click("Pin “{carmens_greeting}”")
  expect draft(tab)[2]
    == "Keeps it at the top of the chat, in place of the old pin. The old one will no longer make Rico trust you 2 more each morning. {warning}"
  tab.click(css(".choice"))
  expect strip(tab) == ["Carmen", carmens_greeting]
  expect tab.is_visible("Unpin “{carmens_greeting}”") and tab.is_visible("Pin “{praise}”")
  expect tab.texts(css(".pin")).count(it => it == "Unpin") == 1
}

test "unpinning has a draft, costs a message and takes the strip away" {
  tab = in_chat(on_day_two(with_praise_pinned()))
  tab.click("Unpin “{praise}”")
  expect draft(tab) == [
    "Unpin this message",
    "“{praise}”",
    "Takes it off the top of the chat. It will no longer make Rico trust you 2 more each morning. {warning}",
  ]
  tab.click(css(".choice"))
  expect strip(tab) == [] and tab.texts(css(".charge")) == ["2 messages left"]
  expect tab.texts(css(".divider")).last() == "You unpinned a message"
}

test "a draft to pin or unpin doesn't warn of outsiders once you've written in the chat that day" {
  var played = on_day_two(with_praise_pinned())
  send(edit played, :say(:group(us), :check_in))
  tab = in_chat(played)
  tab.click("Pin “{carmens_greeting}”")
  expect draft(tab)[2]
    == "Keeps it at the top of the chat, in place of the old pin. The old one will no longer make Rico trust you 2 more each morning."
  tab.click("Unpin “{praise}”")
  expect draft(tab)[2]
    == "Takes it off the top of the chat. It will no longer make Rico trust you 2 more each morning."
}

test "only a side chat's messages offer Pin, and a canceled draft costs nothing" {
  played = on_day_two(with_praise_pinned())
  tab = in_chat(played)
  expect tab.is_visible("You pinned a message")
    and tab.count(css(".pin")) == tab.count(css(".bubble"))
  tab.click("Pin “{carmens_greeting}”")
  tab.click("Cancel")
  expect saved_turns(tab) == played.turns and strip(tab) == ["You", praise] and draft(tab) == []
  for name in ["Parking Lot Dancers", "Lupe"] {
    tab.click("Back")
    open_chat(tab, name)
    expect tab.count(css(".forward")) > 0 and tab.count(css(".pin")) == 0
  }
}

test "a pin's draft covers a remark that's half made, and canceling it brings the remark back" {
  tab = in_chat(with_us())
  for label in ["Praise", "Pin “{carmens_greeting}”"] { tab.click(label) }
  expect draft(tab)[0] == "Pin this message"
  tab.click("Cancel")
  expect draft(tab) == ["Say something nice about someone"]
  tab.click("Cancel")
  expect draft(tab) == [] and tab.texts(css(".charge")) == ["2 messages left"]
}

test "pressing a pin's draft twice pins just once" {
  played = on_day_two(with_praise_pinned())
  tab = in_chat(played)
  tab.click("Pin “{carmens_greeting}”")
  press_twice(tab, css(".choice"), by_keyboard: each(false, true))
  expect saved_turns(tab).size == played.turns.size + 1
}

test "a draft to unpin goes away when another tab pins something else" {
  tabs = [in_chat(on_day_two(with_praise_pinned())), open_tab("/")]
  tabs[0].click("Unpin “{praise}”")
  open_chat(tabs[1], "Us")
  for step in ["Pin “{carmens_greeting}”", css(".choice")] { tabs[1].click(step) }
  wait(1s)
  expect strip(tabs[0]) == ["Carmen", carmens_greeting] and draft(tabs[0]) == []
}

// The widest name, the largest cast and the longest message on your phone.
fn most_crowded(name: Str) -> Season {
  var played = Season(1)
  longest =
    played.club.messenger.inbox(:you).max_by(it => it.words.text.size) else panic("no messages")
  expect longest.words.text.size > 90

  cast: List<Neighbor> = [:walter, :carmen, :yusuf, :amara, :grace, :priya, :pearl, :omar]
  chat = start_chat(edit played, name, cast)
  send(edit played, :pin(chat, sent_by(edit played, :forward(longest.id, :group(chat)))))
  send(edit played, :put_on(chat, :carmen))
  played
}

test "a number's strip and a pin's fit a small phone together, and leave room for the messages" {
  set_time_limit(180s)
  name = each("Us", "W".repeat(30))
  var played = if name == "Us" { on_day_two(with_praise_pinned()) } else { most_crowded(name) }
  if name == "Us" { send(edit played, :put_on(us, :hana)) }

  tab = resume(played.turns)
  tab.resize(360, 700)
  for step in [
    css(".chat-row b", text: name),
    css(".pin-strip"),
    css(".pinned .pin"),
    "Back",
    "Go down to the lot",
    "Go to bed",
    css(".chat-row b", text: name),
    css(".pin-strip"),
  ] {
    tab.click(step)
    wait(1s)
    expect not tab.overflows_horizontally(css("html, .phone > *, .phone button, .message"))
    if tab.count(css(".messages")) == 0 { continue }
    (number, pin) = (tab.bounding_box(css(".playbill")), tab.bounding_box(css(".pin-strip")))
    expect number.y + number.height <= pin.y + 0.5 and pin.height < 60.0
    expect tab.bounding_box(css(".messages")).height > 150.0
  }

  expect tab.count(css(".choice")) == 2

  // On a narrower one, the long message is cut off after two lines.
  tab.resize(300, 700)
  expect tab.bounding_box(css(".pin-strip")).height < 60.0
}

// The most crowded chat, where a new pin would start one thing and stop another.
fn with_the_longest_draft(name: Str) -> (Season, Text) {
  var played = most_crowded(name)
  next_day(edit played)
  dig = sent_by(edit played, :say(:group(us), :jab(:walter)))
  say_and_pin(edit played, us, :praise(:carmen))
  next_day(edit played)
  (played, played.club.messenger.message_for(:you, dig)?.words.text else panic("you sent it"))
}

test "on a small phone, the whole of a pin's draft can be read without scrolling" {
  set_time_limit(180s)
  name = each("Us", "W".repeat(30))
  (played, text) = if name == "Us" {
    (on_day_two(with_praise_pinned()), Text(carmens_greeting))
  } else {
    with_the_longest_draft(name)
  }

  tab = in_chat(played, name: name)
  tab.click("Pin “{text}”")
  expect draft(tab)[2].contains("no longer") and draft(tab)[2].ends_with(warning)
  for height in [700, 560] {
    tab.resize(360, height)
    wait(1s)
    (phone, frame) = (tab.bounding_box(css(".phone")), tab.bounding_box(css(".composer")))
    for part in [
      css(".composer header"), css(".choice"), css(".choice span"), css(".choice small"),
    ] {
      box = tab.bounding_box(part)
      expect frame.y <= box.y and box.y + box.height <= frame.y + frame.height
    }

    expect frame.y + frame.height <= phone.y + phone.height
    expect not tab.overflows_horizontally(css("html, .composer, .choice"))
  }
}

test "Forward and Pin stand apart, and each is big enough to press" {
  tab = in_chat(on_day_two(with_praise_pinned()))
  tab.resize(360, 700)
  for (verb, text) in [("Pin", carmens_greeting), ("Unpin", praise)] {
    (above, below) = (tab.bounding_box("Forward “{text}”"), tab.bounding_box("{verb} “{text}”"))
    expect below.y - (above.y + above.height) >= 4.0
    expect [above, below].all(it => it.width >= 24.0 and it.height >= 24.0)
  }
}
