import test_tabs { BrowserTab, css }
import ../rules/openings { on_day_two, us, with_number }
import ../rules/people { Neighbor }
import ../rules/playing { call, dance, next_day, send, start_chat }
import ../rules/season { Season }
import ../steps { resume }

with test_tabs

fn in_sashes(tab: BrowserTab) -> List<Text> { tab.texts(css(".dancer:has(.sash)")).sorted() }

test "a cast of four wears sashes as two pairs on all three nights, and only the show has a spotlight" {
  var played = on_day_two(with_number())
  send(edit played, :add(us, :paco))
  for _ in 0..2 {
    call(edit played, us)
    next_day(edit played)
  }

  dance(edit played)
  tab = resume(played.turns)
  expect in_sashes(tab) == [] and tab.count(css(".spotlight")) == 0
  for night in 1..=3 {
    tab.click(css(".nights button:nth-child({night})"))
    cast = in_sashes(tab)
    expect cast == ["Carmen", "Hana", "Omar", "Rico"]
    pairs = tab.texts(css("[data-troupe='0'] .dancer:not(.leader)"))
      .chunks(2)
      .list()
      .map(it => it.count(name => cast.has(name)))
    expect pairs.filter(count => count > 0) == [2, 2]
    expect tab.count(css(".spotlight")) == if night == 3 { 4 } else { 0 }
  }
}

test "nobody wears a sash on a night that doesn't count" {
  var played = on_day_two(with_number(captain: :rico))
  call(edit played, us)
  for _ in 0..2 { send(edit played, :say(:direct(:rico), :jab(:rico))) }
  dance(edit played)
  expect in_sashes(resume(played.turns)) == []
}

test "each number has a sash of its own, which a leader wears too" {
  var played = on_day_two(with_number())
  call(edit played, us)
  chat = start_chat(edit played, "Them", [:tito, :amara, :edna])
  send(edit played, :put_on(chat, :edna))
  next_day(edit played)
  for called in [us, chat] { call(edit played, called) }
  send(edit played, :say(:group(chat), :handover(:edna)))
  dance(edit played)

  tab = resume(played.turns)
  expect tab.texts(css(".leader:has(.sash)")) == ["Edna"]
  for (color, cast) in [
    ("hsl(50 95% 58%)", "Carmen Hana Omar Rico"),
    ("hsl(190 95% 80%)", "Amara Edna Tito"),
  ] {
    expect tab.texts(css(".dancer:has(.sash[fill='{color}'])")).sorted().join(" ") == cast
  }

  expect tab.count(css(".spotlight")) == 4
}

test "a season of as many numbers as there are neighbors for opens, and every night can be drawn" {
  set_time_limit(180s)
  var played = Season(1), started = 0
  while played.phase is not :over(_) {
    free = Neighbor.all.filter(who => played.club.number_of(who) is none)
    if played.phase == :night {
      expect played.play(:sleep)
    } else if played.battery >= 2 and played.day() <= 7 and free.size >= 3 {
      send(edit played, :put_on(start_chat(edit played, "Trio", free[..3]), free[0]))
      started += 1
    } else if played.can_send()
        and played.club.questions.last_where(it => it.meaning == :whether_to_meet) is some(asked) {
      call(edit played, asked.chat)
    } else {
      dance(edit played)
    }
  }

  expect started >= 10
  tab = resume(played.turns)
  for night in played.evenings {
    tab.click(css(".nights button:nth-child({night.day})"))
    cast = night.rehearsals.filter(it => it.counted()).flat_map(it => it.present)
    expect in_sashes(tab) == cast.map(who => Text(who.label)).sorted()
  }
}
