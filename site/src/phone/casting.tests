import test_tabs { BrowserTab, css, open_tab, role, wait }
import ../rules/openings { on_day_two, the_four, us, with_number, with_us }
import ../rules/playing { call, dance, next_day, send, start_chat }
import ../rules/season { Season }
import ../steps { choose, in_chat, open_chat, pick, press_twice, resume, saved_turns }

with test_tabs

fn playbill(tab: BrowserTab) -> List<Text> {
  tab.texts(css(".playbill b, .playbill span, .playbill p:last-child"))
}

test "picking a captain puts on a number, which the chat and the profiles then show" {
  tab = in_chat(with_us())
  expect playbill(tab) == []
  tab.click("Put on a number")
  expect tab.texts(css(".face")) == ["Rico", "Carmen", "Hana", "Omar"]
  pick(tab, "Hana")
  expect tab.has_text(
    css(".choice"),
    "Casts Rico, Carmen, Hana and Omar, and coaxes them out tonight.",
  )
  choose(tab, "Let's put on a number! Hana, you're captain. We start tonight.")
  expect saved_turns(tab) == with_number().turns and tab.texts(css(".charge")) == ["1 message left"]
  expect playbill(tab)
    == ["Captain: Hana", "0 of 3 nights counted", "Cast: Rico, Carmen, Hana and Omar"]

  tab.click(css("[data-who=hana]"))
  expect tab.texts(css(".role")) == ["Captain of the cast of “Us”."]
  tab.click(css("[data-who=rico]"))
  expect tab.texts(css(".role")) == ["In the cast of “Us”, under Hana."]
  tab.click(css("[data-who=paco]"))
  expect tab.texts(css(".role")) == []
}

test "only a side chat offers a number" {
  expect not in_chat(with_number(), name: each("Parking Lot Dancers", "Lupe"))
    .is_visible("Put on a number")
}

fn check_refused(tab: BrowserTab, why: Str) {
  before = saved_turns(tab)
  tab.click("Put on a number")
  expect tab.texts(role(:alert)) == [why] and tab.count(css(".face, .choice")) == 0
  tab.click("Cancel")
  expect saved_turns(tab) == before
}

test "a number that's refused for its cast or its size gives the reason, and sends nothing" {
  set_time_limit(120s)
  (guests, why) = each<(List<Neighbor>, Text)>(
    ([:rico, :mei, :dot], "Rico is already in another cast."),
    ([:mei, :dot], "A number takes 3 to 8 neighbors, and this chat has 2."),
    (Neighbor.all[21..], "A number takes 3 to 8 neighbors, and this chat has 9."),
  )
  var played = on_day_two(with_number())
  _ = start_chat(edit played, "Them", guests)
  check_refused(in_chat(played, name: "Them"), why)
}

test "a second number, or a late one, is refused with its reason, and sends nothing" {
  set_time_limit(120s)
  check_refused(
    in_chat(with_number()),
    "This chat has already put on a number, and each chat gets only one.",
  )

  var played = Season(1)
  while played.day() < 8 { next_day(edit played) }
  _ = start_chat(edit played, "Us", the_four)
  check_refused(in_chat(played), "It's too late. A number has to start by day 7.")
}

test "the captain's question has two drafts that say what they'll do, and one drops the number" {
  tab = in_chat(on_day_two(with_number()))
  expect tab.texts(css(".choice small")) == [
    "Coaxes the cast out. The night counts if Hana and 2 others of them dance with the club.",
    "Ends the number for good. Upsets Rico, Carmen, Hana and Omar.",
  ]
  choose(tab, "No. I'm dropping the number.")
  expect playbill(tab)[1].starts_with("Dropped · ") and tab.count(css(".choice")) == 0
  expect tab.texts(css(".bubble p")).last()
    == "I'm not upset about the number in “Us” being dropped. It's fine. It's completely fine."

  tab.click("Apologize")
  expect tab.is_visible("I'm sorry about the number in “Us” being dropped. I handled it badly.")
  tab.click(css("[data-who=hana]"))
  expect tab.texts(css(".role")) == []
}

test "changing a chat's members says what it will do to the number" {
  tab = in_chat(on_day_two(with_number()))
  tab.click("Members")
  for (name, warning) in [
    ("Hana", "This drops the number, and upsets the rest of the cast."),
    ("Paco", "They won't be in the cast."),
    ("Omar", "They leave the cast for good."),
  ] {
    pick(tab, name)
    expect tab.has_text(css(".actions .hint"), warning)
  }

  tab.click("Remove Omar")
  expect playbill(tab)[2] == "Cast: Rico, Carmen and Hana"
  tab.click("Members")
  pick(tab, "Rico")
  expect tab.has_text(css(".actions .hint"), "This drops the number")
}

fn reviews(tab: BrowserTab) -> List<Text> {
  tab.texts(css(".recap p")).filter(it => it.contains("'s number"))
}

test "each night's recap says how the number went, and its chat keeps count" {
  set_time_limit(120s)
  (night, review, count) = each(
    (1, "rehearsed. That's 1 of its 3 nights.", "1 of 3 nights counted"),
    (2, "rehearsed. That's 2 of its 3 nights.", "2 of 3 nights counted"),
    (3, "was shown, by Rico, Carmen, Hana and Omar.", "Shown · 3 of 3 nights counted"),
  )
  var played = with_number()
  while played.day() < night {
    next_day(edit played)
    call(edit played, us)
  }

  tab = resume(played.turns)
  tab.click("Go down to the lot")
  expect reviews(tab) == ["Hana's number from “Us” {review}"]
  tab.click("Go to bed")
  open_chat(tab, "Us")
  expect playbill(tab)[1] == count and tab.count(css(".choice")) == if night < 3 { 2 } else { 0 }
}

test "the recap says why a call didn't count, and nothing of a number that wasn't called" {
  (is_called, is_removed, why) = each(
    (true, false, "It takes its captain, and Rico stayed home."),
    (true, true, "It was dropped before the dance."),
    (false, false, ""),
  )
  var played = on_day_two(with_number(captain: :rico))
  if is_called { call(edit played, us) }
  send(edit played, :say(:direct(:rico), :jab(:rico)))
  send(edit played, if is_removed { :remove(us, :rico) } else { :say(:direct(:rico), :jab(:rico)) })
  dance(edit played)

  review = "Rico's number from “Us” was called, but the night didn't count. {why}"
  expect reviews(resume(played.turns)) == [review].filter(_ => is_called)
}

test "every screen of a number fits a small phone, with the widest name and the largest cast" {
  set_time_limit(180s)
  name = "W".repeat(30)
  var played = Season(1)
  _ = start_chat(edit played, name, [
    :walter, :carmen, :yusuf, :amara, :grace, :priya, :pearl, :omar,
  ])
  tab = in_chat(played, name: name)
  tab.resize(360, 700)
  for step in [
    "Put on a number",
    css(".face", text: "Carmen"),
    css(".choice"),
    "Put on a number",
    css("[data-who=walter]"),
    "Back",
    "Back",
    "Go down to the lot",
    "Go to bed",
    css(".chat-row b", text: name),
  ] {
    tab.click(step)
    wait(1s)
    expect not tab.overflows_horizontally(
      css("html, .phone > *, .phone button, .playbill p, .role, .recap li")
    )
  }

  // The cast, both drafts and every button still leave room to read the captain's question.
  expect tab.count(css(".choice")) == 2 and tab.bounding_box(css(".messages")).height > 150.0
}

test "pressing twice to put on a number, or to call its cast, sends just one message" {
  set_time_limit(120s)
  (is_call, by_keyboard) = (each(false, true), each(false, true))
  turns = if is_call { on_day_two(with_number()).turns } else { with_us().turns }
  tab = resume(turns)
  open_chat(tab, "Us")
  if not is_call {
    tab.click("Put on a number")
    pick(tab, "Hana")
  }

  control = css(".choice", showing: "tonight")
  press_twice(tab, control, by_keyboard: by_keyboard)
  expect saved_turns(tab).size == turns.size + 1
}

test "a captain who's picked in one tab can't be cast once another tab has removed them" {
  tabs = [resume(with_us().turns), open_tab("/")]
  for tab in tabs { open_chat(tab, "Us") }
  tabs[0].click("Put on a number")
  pick(tabs[0], "Hana")
  for step in ["Members", css(".face", text: "Hana"), "Remove Hana"] { tabs[1].click(step) }
  wait(1s)
  expect tabs[0].texts(css(".face")) == ["Rico", "Carmen", "Omar"]
    and tabs[0].count(css(".choice")) == 0
}
