import test_tabs { BrowserTab, css }
import ../rules/troupers { call, dance, next_day, on_day_two, send, start_chat, us }
import ../steps { resume }

with test_tabs

fn in_sashes(tab: BrowserTab) -> List<Text> { tab.texts(css(".dancer:has(.sash)")).sorted() }

test "the four wear sashes as two pairs on all three nights, and only the show has a spotlight" {
  var played = on_day_two()
  send(edit played, :add(us, :paco))
  for _ in 0..2 {
    call(edit played)
    next_day(edit played)
  }

  dance(edit played)
  tab = resume(played.turns)
  expect in_sashes(tab) == [] and tab.count(css(".spotlight")) == 0
  for night in 1..=3 {
    tab.click(css(".nights button:nth-child({night})"))
    cast = in_sashes(tab)
    expect cast == ["Carmen", "Hana", "Omar", "Rico"]
    pairs = tab.texts(css("[data-troupe='0'] .dancer:not(.leader)"))
      .chunks(2)
      .list()
      .map(it => it.count(name => cast.has(name)))
    expect pairs.filter(count => count > 0) == [2, 2]
    expect tab.count(css(".spotlight")) == if night == 3 { 4 } else { 0 }
  }
}

test "nobody wears a sash on a night that doesn't count" {
  var played = on_day_two(captain: :rico)
  call(edit played)
  for _ in 0..2 { send(edit played, :say(:direct(:rico), :jab(:rico))) }
  dance(edit played)
  expect in_sashes(resume(played.turns)) == []
}

test "each number has a sash of its own, which a leader wears too" {
  var played = on_day_two()
  call(edit played)
  chat = start_chat(edit played, "Them", [:tito, :amara, :edna])
  send(edit played, :put_on(chat, :edna))
  next_day(edit played)
  for called in [us, chat] { call(edit played, chat: called) }
  send(edit played, :say(:group(chat), :handover(:edna)))
  dance(edit played)

  tab = resume(played.turns)
  expect tab.texts(css(".leader:has(.sash)")) == ["Edna"]
  for (color, cast) in [
    ("hsl(50 95% 58%)", "Carmen Hana Omar Rico"),
    ("hsl(190 95% 80%)", "Amara Edna Tito"),
  ] {
    expect tab.texts(css(".dancer:has(.sash[fill='{color}'])")).sorted().join(" ") == cast
  }

  expect tab.count(css(".spotlight")) == 4
}
