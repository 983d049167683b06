import test_tabs { css, open_tab }
import ../rules/players { turns_of }
import ../steps { choose, open_chat, resume, visit }

with test_tabs

test "a profile shows a grievance until you apologize for it" {
  set_time_limit(120s)
  tab = open_tab("/")
  open_chat(tab, "Parking Lot Dancers")
  expect tab.is_disabled("Apologize")
  choose(tab, "Jasmine Flower first, same as ever.")
  tab.click(css("[data-who=carmen]"))
  expect tab.texts(css(".trust b")) == ["37 · Sore"]
  expect tab.is_visible("Means to stay home tonight, as things stand.")
  expect tab.texts(css(".grievances li")) == ["Upset about the opening song."]
  expect tab.texts(css(".face")) == ["Bea", "Rico"] and tab.texts(css(".window.lit")) == ["Carmen"]

  tab.click("Message Carmen")
  tab.click("Apologize")
  choose(tab, "I'm sorry about the opening song. I handled it badly.")
  expect tab.is_visible("Thank you for saying so. It's forgotten.")
  tab.click("Back")
  expect tab.is_visible("Means to come tonight, as things stand.")
  expect tab.texts(css(".trust b")) == ["44 · Unsure"]
    and tab.texts(css(".grievances li")) == ["None."]
}

test "a profile doesn't name a grievance until you've been told it" {
  tab = resume([:go_dancing, :sleep])
  visit(tab, "Lupe")

  // Mei's speech reached Lupe overnight, and Hana forwarded it to you.
  expect tab.texts(css(".held")) == [
    "Upset about Mei being left on read.",
    "Upset about something that nobody has told you. You could check in.",
  ]
  tab.click("Message Lupe")
  tab.click("Check in")
  tab.click(css(".choice"))
  tab.click("Back")
  expect tab.texts(css(".held"))
    == ["Upset about Mei being left on read.", "Upset about Lupe being left on read."]
}

test "on the last day, a profile gives the plan for the last night" {
  turns = turns_of(:hasty, 1)
  tab = resume(turns[..turns.size - 1])
  visit(tab, "Priya")
  expect tab.texts(css(".plan")) == ["Means to stay home tonight, as things stand."]
}
