import test_tabs { css, open_tab }
import ../rules/club { main_chat }
import ../rules/players { turns_of }
import ../rules/playing { answer_in, next_morning, send }
import ../rules/season { Season, Turn }
import ../steps { open_chat, pick, resume, visit }

with test_tabs

fn answer_and_let_lead(edit played: Season, who: Neighbor) {
  answer_in(edit played, main_chat, 0)
  send(edit played, :say(:direct(who), :handover(who)))
}

test "Rico accepts the last night's lead, and comes even though Walter takes over" {
  set_time_limit(120s)
  var played = Season(1)
  for _ in 1..=9 {
    answer_and_let_lead(edit played, :walter)
    next_morning(edit played)
  }

  answer_and_let_lead(edit played, :rico)
  tab = resume(played.turns)
  visit(tab, "Rico")
  expect tab.texts(css(".plan")) == ["Means to come tonight, as things stand."]
  for label in ["Back", "Go down to the lot"] { tab.click(label) }
  expect tab.texts(css("h2")) == ["Walter's club"]
  expect tab.has_text(css(".epilogue"), "Walter, whom 24 neighbors back.")
  expect tab.texts(css(".turnout dd")) == ["26", "0", "4"]
  expect tab.texts(css(".window:not(.vacant)")) == ["Carmen", "Lupe", "Inez", "Priya"]
  expect tab.texts(css(".dancer")).has("Rico")
}

test "each ending's words match its drawing" {
  (player, headline, leaders) = each(
    (players.Player.careful, "One troupe", "You"),
    (:hasty, "Two rivals", "You Grace"),
    (:kingmaker, "Walter's club", "Walter"),
  )
  tab = resume(turns_of(player, 1))
  expect tab.texts(css("h2")) == [headline] and tab.texts(css(".leader")).join(" ") == leaders
  tab.click("Play again")
  tab.click("Start over")
  expect tab.texts(css(".countdown")) == ["10 nights left"]
}

test "the messages that you never saw are those on other phones but not on yours" {
  turns = turns_of(:hasty, 2)
  messenger = season.replay(2, turns).club.messenger
  sent = Set.of(Neighbor.all.flat_map(who => messenger.inbox(:neighbor(who)).map(it => it.id)))
  unseen = sent.keys().count(id => messenger.message_for(:you, id) is none)
  expect resume(turns, seed: 2)
    .is_visible("You never saw {unseen} of the season's {sent.size} messages.")
}

test "a borrowed phone has only what its owner was there for" {
  set_time_limit(120s)
  opening: List<Turn> = [
    :send(:start_chat("Fans", [:hana, :omar])),
    :send(:add(2, :edna)),
    :send(:remove(2, :edna)),
    :send(:say(:group(2), :invitation)),
  ]
  tab = resume(opening + turns_of(:silent, 1))
  pick(tab, "Edna")
  open_chat(tab, "Fans")
  expect tab.texts(css(".bubble p")) == [
    "I've added Edna, who should have been here all along.",
    "Oh! Hello, everyone. What did I miss?",
    "Edna, I'm taking you off this chat.",
  ]

  tab.click(css("[data-who=mei]"))
  titles = tab.texts(css(".chat-row b"))
  expect titles.has("Mrs. Lan's Way 🌸") and not titles.has("Fans")
  tab.click("Back")
  tab.click("Your chats")
  expect not tab.texts(css(".chat-row b")).has("Mrs. Lan's Way 🌸")
}

test "until the season is over, pressing a neighbor shows their profile and not their phone" {
  turns = turns_of(:silent, 1)
  turns_left = each(1, 2)  // That's the last day, and the night before it.
  tab = resume(turns[..turns.size - turns_left])
  tab.click(css("[data-who=mei]"))
  expect tab.texts(css(".title-bar h2")) == ["Mei"] and tab.count(css(".chat-row")) == 0
}

test "a borrowed phone is handed back when another tab starts a new season" {
  tab = resume(turns_of(:silent, 1))
  pick(tab, "Mei")
  other = open_tab("/")
  other.click("Play again")
  other.click("Start over")
  expect tab.texts(css(".chat-row b")) == ["Parking Lot Dancers", "Lupe"]
}
