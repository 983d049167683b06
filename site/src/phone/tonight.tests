import test_tabs { css, open_tab }
import ../rules/openings { with_us }
import ../rules/players { turns_of }
import ../rules/season { Turn }
import ../steps { pick, resume }

with test_tabs

test "the evening's recap and its drawing both show what a side chat did" {
  tab = open_tab("/")
  tab.click("New side chat")
  pick(tab, "Edna")
  pick(tab, "Omar")
  tab.click("Start the chat")
  tab.click("Back")
  tab.click("Go down to the lot")

  expect tab.texts(css(".turnout dd")) == ["27", "0", "3"]
  expect tab.texts(css(".recap p")) == [
    "Mei, Grace and Stan stayed home.",
    "Omar and Edna, from “Inner Circle”, are side by side.",
    "Lupe never got an answer from you.",
    "Mei never got an answer from you.",
    "Yusuf quietly settled today's question, and people noticed.",
    "Grace and Stan saw “Inner Circle” light up a friend's phone.",
  ]
  expect tab.texts(css(".window:not(.vacant)")) == ["Mei", "Grace", "Stan"]
  expect tab.texts(css(".dancer"))[..5] == ["You", "Omar", "Edna", "Tito", "Paco"]
  tab.click("Who stands beside whom")
  expect tab.texts(css(".pairs"))[0].starts_with("Omar & Edna, Tito & Paco, ")
}

test "the recap doesn't name someone you've removed among those who spot the chat" {
  tab = resume(with_us().turns + [Turn.send(:remove(2, :carmen)), :go_dancing])
  expect tab.texts(css(".recap p")).last() == "Walter and Grace saw “Us” light up a friend's phone."
}

test "in a silent season, the recap sees Suki coming from night 4, and the ending gives her count" {
  set_time_limit(120s)
  tab = resume([])
  for night, backers in [0, 0, 0, 25, 29] {
    tab.click("Go down to the lot")
    warnings: List<Text> = if backers == 0 {
      []
    } else {
      ["Suki has {backers} backers. It takes 16 on the last night to become the club's leader."]
    }

    expect (night, tab.texts(css(".recap p")).filter(it => it.contains("backers")))
      == (night, warnings)
    tab.click("Go to bed")
  }

  last = resume(turns_of(:silent, 1))
  expect last.texts(css("h2")) == ["Suki's club"]
  expect last.has_text(css(".epilogue"), "looking at Suki, whom 29 neighbors back.")
}
