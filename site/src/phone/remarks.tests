import test_tabs { css, open_tab }
import ../rules/season
import ../steps { open_chat, pick, resume, saved_turns, visit, wait_for_replies }

with test_tabs

test "a canceled remark costs nothing, a sent one reads as its draft did, and five flatten the battery" {
  set_time_limit(120s)
  tab = open_tab("/")
  visit(tab, "Lou")
  tab.click("Message Lou")
  tab.click("Gossip")
  pick(tab, "Mei")
  tab.click("Cancel")

  var drafts = List<Text>()
  for _ in 0..5 {
    tab.click("Praise")
    pick(tab, "Lou")
    drafts += tab.texts(css(".choice span"))
    tab.click(css(".choice"))
  }

  wait_for_replies(tab)
  expect tab.texts(css(".own p")) == drafts and drafts.size == 5
  expect tab.is_visible("Your battery is flat. It's time to go down to the lot.")
  expect not tab.is_visible("Praise") and tab.is_visible("Go down to the lot")
}

test "a second offer of the lead doesn't promise to win Grace over" {
  tab = resume([
    :send(:say(:direct(:grace), :handover(:grace))),
    :go_dancing,
    :sleep,
    :send(:say(:direct(:grace), :jab(:grace))),
  ])
  open_chat(tab, "Grace")
  tab.click("Let lead")
  expect not tab.has_text(css(".choice"), "Wins Grace over")
}

test "an offer of the lead says that it wins someone over just when it does" {
  set_time_limit(120s)
  (first_to_lead, is_an_answer) = (each(Neighbor.lou, :walter), each(false, true))
  tab = resume([
    :send(:say(:group(0), :handover(first_to_lead))),
    :go_dancing,
    :sleep,
    :send(:say(:direct(:walter), :jab(:walter))),
  ])
  open_chat(tab, "Walter")
  if not is_an_answer { tab.click("Let lead") }
  offer = css(".choice", showing: "leading tonight")
  is_promised = tab.has_text(offer, "Wins Walter over")
  tab.click(offer)
  expect is_promised
    == season.replay(1, saved_turns(tab)).club.minds.of(:walter).grievances.is_empty()
}
