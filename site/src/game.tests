import random
import test_tabs { BrowserTab, becomes_true, css, open_tab, role, wait }
import ./rules/players { turns_of }
import ./steps { choose, open_chat, open_save, pick, resume, save_of, stored_save, visit }

with test_tabs

const rules_notice =
  "The rules have changed since you saved, so this season may not be just as you left it."

// A whole season with every kind of move, as it was saved under an earlier build's rules.
const old_save_of_every_move: Str = embed "old_saves/every_move.json"

// Saves as the page wrote them before they said which rules they were played under.
const old_save_with_no_turns = `{"seed":1,"turns":[],"first_unread":[[0,6]]}`
const old_save_on_day_two = `{"seed":1,"turns":["go_dancing","sleep"],"first_unread":[]}`
const old_save_of_priyas_club: Str = embed "old_saves/chat_of_twenty.json"

fn saved_in(tab: BrowserTab) -> Saved { json.decode<Saved>(stored_save(tab)) }

test "an old save says that the rules have changed, until you play a turn" {
  tab = open_save(old_save_on_day_two)
  expect tab.texts(css(".countdown")) == ["9 nights left"]
  expect tab.texts(css(".phone [role=alert]")) == [rules_notice]

  open_chat(tab, "Walter")
  choose(tab, "Walter, that's wonderful. Thank you.")
  expect tab.count(role(:alert)) == 0
  tab.reload()
  expect tab.count(role(:alert)) == 0 and tab.texts(css(".charge")) == ["4 messages left"]
}

test "a season that Priya won by a big chat is now one troupe, and says that it may have changed" {
  tab = open_save(old_save_of_priyas_club)
  expect tab.texts(css("h2")) == ["One troupe"] and tab.texts(role(:alert)) == [rules_notice]

  tab.click("Your chats")
  open_chat(tab, "Everyone")
  expect saved_in(tab).first_unread.size == 2
  tab.reload()
  expect tab.texts(css("h2")) == ["One troupe"] and tab.texts(role(:alert)) == [rules_notice]

  for label in ["Play again", "Start over"] { tab.click(label) }
  expect tab.texts(css(".countdown")) == ["10 nights left"] and tab.count(role(:alert)) == 0
}

test "an earlier build's save with every kind of move replays to the same season, with the notice" {
  tab = open_save(old_save_of_every_move)
  expect tab.texts(role(:alert)) == [rules_notice] and tab.texts(css("h2")) == ["Suki's club"]
  expect tab.texts(css(".turnout dd")) == ["30", "0", "0"]
  expect tab.is_visible("You never saw 204 of the season's 389 messages.")
}

test "an old save with no turns gets no notice" {
  tab = open_save(old_save_with_no_turns)
  expect tab.count(role(:alert)) == 0 and tab.texts(css(".chat-row .unread")) == ["2"]
}

test "a season that's played under these rules comes back as it was, with no notice" {
  tab = open_save(old_save_with_no_turns)
  visit(tab, "Mei")
  tab.click("Message Mei")
  tab.click("Praise")
  pick(tab, "Mei")
  tab.click(css(".choice"))
  tab.reload()
  visit(tab, "Mei")
  expect tab.texts(css(".trust b")) == ["60 · Content"] and tab.count(role(:alert)) == 0

  // So any edit to the rules, which changes the fingerprint, gives this save the notice.
  expect saved_in(tab).rules == rulebook.fingerprint
}

type Step = reload | read_a_chat | play_a_turn | start_over | update

test "every tab has the notice just while the last turn is from other rules" {
  set_time_limit(180s)

  // An update leaves a save that names other rules or is too old to, and may cut it short.
  (draw, names_rules, cuts) =
    each((0, false, false), (1, true, false), (2, false, true), (3, true, true))
  var luck = random.new(draw)

  // Each kind of step follows an update once, and the rest are drawn.
  steps = Step.all.flat_map(step => [Step.update, step])
    + List.filled_by(8, _ => Step.all[luck.below(Step.all.size)])
  tabs = [open_save(old_save_on_day_two), open_tab("/")]
  var played = 2, is_from_other_rules = true, is_cut_short = false
  for step in steps {
    tab = tabs[luck.below(2)]
    match step {
      :reload => tab.reload()
      :read_a_chat => if played % 2 == 0 {
        open_chat(tab, "Parking Lot Dancers")
        tab.click("Back")
      }
      :play_a_turn => {
        tab.click(if played % 2 == 0 { "Go down to the lot" } else { "Go to bed" })
        (played, is_from_other_rules, is_cut_short) = (played + 1, false, false)
      }
      :start_over => if played > 0 {
        for label in ["New season", "Start over"] { tab.click(label) }
        (played, is_from_other_rules, is_cut_short) = (0, false, false)
      }
      :update => {
        var history = alternating_turns(played)
        if cuts { history.push(:send(:remove(0, :mei))) }
        rules: Text? = if names_rules { "0123456789abcdef" } else { none }
        tab.store(:local, "season", save_of(history, rules: rules))
        (is_from_other_rules, is_cut_short) = (played > 0, cuts)
      }
    }

    wait(1s)
    notices: List<Text> = if is_cut_short {
      ["The game has changed since you saved, so your season picks up from day {1 + played / 2}."]
    } else if is_from_other_rules {
      [rules_notice]
    } else {
      []
    }

    for shown in tabs { expect shown.texts(role(:alert)) == notices }
  }
}

fn alternating_turns(count: Size) -> List<Turn> {
  List.filled_by(count, at => if at % 2 == 0 { Turn.go_dancing } else { :sleep })
}

test "a save that no longer replays says so, and is kept whole until you play on" {
  set_time_limit(120s)
  tab = resume([:go_dancing, :sleep, :go_dancing, :sleep])
  open_chat(tab, "Parking Lot Dancers")
  save = stored_save(tab)
  tab.store(:local, "season", save.replace(`"sleep","go_dancing"`, `"sleep","sleep","go_dancing"`))
  tab.reload()
  open_chat(tab, "Walter")
  tab.reload()
  expect tab.texts(role(:alert))
    == ["The game has changed since you saved, so your season picks up from day 2."]
  expect tab.texts(css(".countdown")) == ["9 nights left"]

  for label in ["Go down to the lot", "Go to bed"] { tab.click(label) }
  tab.reload()
  expect tab.count(role(:alert)) == 0 and tab.texts(css(".countdown")) == ["8 nights left"]

  // That's one message from dusk and three from the morning, which are new to this season.
  expect tab.texts(css(".chat-row .unread"))[0] == "4"
}

test "a save that can't be read says so" {
  tab = open_save(`{"seed": 1, "turns": ["nap"]}`)
  expect tab.texts(role(:alert)) == ["Your saved season couldn't be read, so this is a new one."]
}

test "the season goes on when the browser has no room to save it" {
  tab = open_tab("/")
  tab.set_storage_full(true)
  for label in ["Go down to the lot", "Go to bed"] { tab.click(label) }
  expect tab.texts(css(".countdown")) == ["9 nights left"]
  expect tab.screen().contains("Your changes couldn't be saved on this device.")
}

test "a new season has to be confirmed" {
  tab = resume([:go_dancing, :sleep])
  tab.click("New season")
  tab.click("Cancel")
  expect tab.texts(css(".countdown")) == ["9 nights left"]
  tab.click("New season")
  tab.click("Start over")
  expect tab.texts(css(".countdown")) == ["10 nights left"]
}

test "playing again has to be confirmed, since a finished season still has phones to read" {
  tab = resume(turns_of(:careful, 1))
  tab.click("Play again")
  tab.reload()
  expect tab.texts(css("h2")) == ["One troupe"]
}

test "two tabs share one season, so a question can't be answered in both" {
  (one, other) = (open_tab("/"), open_tab("/"))
  open_chat(one, "Lupe")
  open_chat(other, "Lupe")
  choose(one, "Nice try, Lupe.")
  expect becomes_true(2s, () => other.texts(css(".charge")) == ["4 messages left"])
  expect other.count(css(".choice")) == 0
}

test "a tab that slept through a new season doesn't end that season's first day" {
  tab = resume([:go_dancing, :sleep])
  tab.store(:local, "season", save_of([], seed: 7), is_heard: false)
  tab.click("Go down to the lot")
  expect tab.texts(css(".countdown")) == ["10 nights left"]
}

test "a tab that slept through a new season doesn't mark that season's messages as read" {
  tab = resume([:go_dancing, :sleep])
  tab.store(:local, "season", save_of([], seed: 7), is_heard: false)
  open_chat(tab, "Parking Lot Dancers")
  tab.reload()
  expect tab.texts(css(".chat-row .unread")) == ["4", "2"]
}

test "a turn is played just when the save is at the point where the turn was chosen" {
  set_time_limit(120s)
  days: List<Turn> = [:go_dancing, :sleep, :go_dancing, :sleep]
  (saved_seed, played) = (each(1, 7), each(0, 2, 4))
  tab = resume(days[..2])
  visit(tab, "Lou")
  tab.click("Message Lou")
  tab.click("Check in")
  tab.store(:local, "season", save_of(days[..played], seed: saved_seed), is_heard: false)
  tab.click(css(".choice"))

  left = if (saved_seed, played) == (1, 2) { 4 } else { 5 }
  for _ in 0..2 {
    expect tab.texts(css(".charge")) == ["{left} messages left"]
    expect tab.texts(css(".countdown")) == ["{10 - played / 2} nights left"]
    tab.reload()
  }
}
