import test_tabs { css }
import ../rules/club { main_chat }
import ../rules/people { Neighbor }
import ../rules/playing { answer_in, next_morning, send }
import ../rules/season { Season }
import ../steps { resume, visit }

with test_tabs

fn answer_and_let_lead(edit played: Season, who: Neighbor) {
  answer_in(edit played, main_chat, 0)
  send(edit played, :say(:direct(who), :handover(who)))
}

test "Rico accepts the last night's lead, and comes even though Walter takes over" {
  set_time_limit(120s)
  var played = Season(1)
  for _ in 1..=9 {
    answer_and_let_lead(edit played, :walter)
    next_morning(edit played)
  }

  answer_and_let_lead(edit played, :rico)
  tab = resume(played.turns)
  visit(tab, "Rico")
  expect tab.texts(css(".plan")) == ["Means to come tonight, as things stand."]
  for label in ["Back", "Go down to the lot"] { tab.click(label) }
  expect tab.texts(css("h2")) == ["Walter's club"]
  expect tab.has_text(css(".epilogue"), "Walter, whom 24 neighbors back.")
  expect tab.texts(css(".turnout dd")) == ["26", "0", "4"]
  expect tab.texts(css(".window:not(.vacant)")) == ["Carmen", "Lupe", "Inez", "Priya"]
  expect tab.texts(css(".dancer")).has("Rico")
}
