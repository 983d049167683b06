import test_tabs { BrowserTab, css, wait }
import ../rules/pinners {
  carmens_greeting, id_of, praise, say_and_pin, sent_by, with_praise_pinned, with_us,
}
import ../rules/season { Season }
import ../rules/troupers { call, dance, next_day, send, start_chat, us }
import ../steps { open_chat, pick, resume }

with test_tabs

fn in_us(played: Season) -> BrowserTab {
  tab = resume(played.turns)
  open_chat(tab, "Us")
  tab
}

fn strip(tab: BrowserTab) -> List<Text> { tab.texts(css(".pin-strip b, .pin-strip .words")) }

fn play_to_the_end(edit played: Season) {
  while played.day() < 10 { next_day(edit played) }
  dance(edit played)
}

fn is_in_view(tab: BrowserTab, text: Str) -> Bool {
  frame = tab.bounding_box(css(".messages"))
  bubble = tab.bounding_box(css(".bubble", showing: text))
  frame.y <= bubble.y and bubble.y + bubble.height <= frame.y + frame.height
}

test "the strip says when it's a forward, and gives the author and not the sender" {
  var played = with_us()
  (original, author, text) = if each(true, false) {
    id = sent_by(edit played, :say(:direct(:rico), :praise(:rico)))
    (id, "You", "You make this club better, Rico. I mean it.")
  } else {
    question = "Just between us, what do you make of her?"
    (id_of(played, question), "Lupe", question)
  }

  forwarded = sent_by(edit played, :forward(original, :group(us)))
  next_day(edit played)
  send(edit played, :pin(us, forwarded))
  expect strip(in_us(played)) == ["Forwarded · {author} wrote", text]
}

test "each chat has its own strip, and the club's has none" {
  var played = with_praise_pinned()
  next_day(edit played)
  say_and_pin(edit played, :praise(:rico), chat: start_chat(edit played, "Them", [:rico, :mei]))
  tab = in_us(played)
  expect strip(tab) == ["You", praise]

  tab.click("Back")
  open_chat(tab, "Them")
  expect strip(tab) == ["You"] + tab.texts(css(".own p"))[1..]
  tab.click("Back")
  open_chat(tab, "Parking Lot Dancers")
  expect strip(tab) == []
}

test "a borrowed phone has the pin, and pressing it brings the message into view" {
  set_time_limit(120s)
  var played = with_praise_pinned()
  next_day(edit played)
  send(edit played, :put_on(us, :hana))
  for _ in 0..2 {
    next_day(edit played)
    call(edit played)
  }

  play_to_the_end(edit played)
  tab = resume(played.turns)
  tab.resize(360, 700)
  pick(tab, "Hana")
  open_chat(tab, "Us")
  wait(1s)
  expect strip(tab) == ["You", praise] and not is_in_view(tab, praise)
  tab.click(css(".pin-strip"))
  wait(1s)
  expect is_in_view(tab, praise)
}

test "a borrowed phone shows no pin that its owner came too late for, or that came after they left" {
  set_time_limit(120s)
  var played = with_praise_pinned()
  next_day(edit played)
  send(edit played, :add(us, :paco))
  send(edit played, :remove(us, :omar))
  send(edit played, :pin(us, id_of(played, carmens_greeting)))
  play_to_the_end(edit played)

  tab = resume(played.turns)
  for (who, shown) in [("hana", carmens_greeting), ("omar", praise), ("paco", "")] {
    tab.click(css("[data-who={who}]"))
    open_chat(tab, "Us")
    expect tab.texts(css(".pin-strip .words")).join("") == shown
  }

  expect tab.is_visible("You pinned a message") and not tab.screen().contains(carmens_greeting)
}
