import random
import test_tabs { BrowserTab, css, open_tab, role, wait }
import ./steps { choose, open_chat, open_save, pick, save_of, stored_save, visit }

with test_tabs

const rules_notice =
  "The rules have changed since you saved, so this season may not be just as you left it."

// Saves as the page wrote them before they said which rules they were played under.
const old_save_with_no_turns = `{"seed":1,"turns":[],"first_unread":[[0,6]]}`
const old_save_on_day_two = `{"seed":1,"turns":["go_dancing","sleep"],"first_unread":[]}`
const old_save_of_priyas_club: Str = embed "old_saves/chat_of_twenty.json"

fn saved_in(tab: BrowserTab) -> Saved { json.decode<Saved>(stored_save(tab)) }

test "an old save says that the rules have changed, until you play a turn" {
  tab = open_save(old_save_on_day_two)
  expect tab.texts(css(".countdown")) == ["9 nights left"]
  expect tab.texts(css(".phone [role=alert]")) == [rules_notice]

  open_chat(tab, "Walter")
  choose(tab, "Walter, that's wonderful. Thank you.")
  expect tab.count(role(:alert)) == 0
  tab.reload()
  expect tab.count(role(:alert)) == 0 and tab.texts(css(".charge")) == ["4 messages left"]
}

test "a season that Priya won by a big chat is now one troupe, and says that it may have changed" {
  tab = open_save(old_save_of_priyas_club)
  expect tab.texts(css("h2")) == ["One troupe"] and tab.texts(role(:alert)) == [rules_notice]

  tab.click("Your chats")
  open_chat(tab, "Everyone")
  expect saved_in(tab).first_unread.size == 2
  tab.reload()
  expect tab.texts(css("h2")) == ["One troupe"] and tab.texts(role(:alert)) == [rules_notice]

  for label in ["Play again", "Start over"] { tab.click(label) }
  expect tab.texts(css(".countdown")) == ["10 nights left"] and tab.count(role(:alert)) == 0
}

test "an old save with no turns gets no notice" {
  tab = open_save(old_save_with_no_turns)
  expect tab.count(role(:alert)) == 0 and tab.texts(css(".chat-row .unread")) == ["2"]
}

test "a season that's played under these rules comes back as it was, with no notice" {
  tab = open_save(old_save_with_no_turns)
  visit(tab, "Mei")
  tab.click("Message Mei")
  tab.click("Praise")
  pick(tab, "Mei")
  tab.click(css(".choice"))
  tab.reload()
  visit(tab, "Mei")
  expect tab.texts(css(".trust b")) == ["60 · Content"] and tab.count(role(:alert)) == 0

  // So any edit to the rules, which changes the fingerprint, gives this save the notice.
  expect saved_in(tab).rules == rulebook.fingerprint
}

type Step = reload | read_a_chat | play_a_turn | start_over | update

test "every tab has the notice just while the last turn is from other rules" {
  set_time_limit(180s)

  // An update leaves a save that names other rules or is too old to, and may cut it short.
  (draw, names_rules, cuts) =
    each((0, false, false), (1, true, false), (2, false, true), (3, true, true))
  var luck = random.new(draw)

  // Each kind of step follows an update once, and the rest are drawn.
  steps = Step.all.flat_map(step => [Step.update, step])
    + List.filled_by(8, _ => Step.all[luck.below(Step.all.size)])
  tabs = [open_save(old_save_on_day_two), open_tab("/")]
  var played = 2, is_from_other_rules = true, is_cut_short = false
  for step in steps {
    tab = tabs[luck.below(2)]
    match step {
      :reload => tab.reload()
      :read_a_chat => if played % 2 == 0 {
        open_chat(tab, "Parking Lot Dancers")
        tab.click("Back")
      }
      :play_a_turn => {
        tab.click(if played % 2 == 0 { "Go down to the lot" } else { "Go to bed" })
        (played, is_from_other_rules, is_cut_short) = (played + 1, false, false)
      }
      :start_over => if played > 0 {
        for label in ["New season", "Start over"] { tab.click(label) }
        (played, is_from_other_rules, is_cut_short) = (0, false, false)
      }
      :update => {
        var history = alternating_turns(played)
        if cuts { history.push(:send(:remove(0, :mei))) }
        rules: Text? = if names_rules { "0123456789abcdef" } else { none }
        tab.store(:local, "season", save_of(history, rules: rules))
        (is_from_other_rules, is_cut_short) = (played > 0, cuts)
      }
    }

    wait(1s)
    notices: List<Text> = if is_cut_short {
      ["The game has changed since you saved, so your season picks up from day {1 + played / 2}."]
    } else if is_from_other_rules {
      [rules_notice]
    } else {
      []
    }

    for shown in tabs { expect shown.texts(role(:alert)) == notices }
  }
}

fn alternating_turns(count: Size) -> List<Turn> {
  List.filled_by(count, at => if at % 2 == 0 { Turn.go_dancing } else { :sleep })
}
