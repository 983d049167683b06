fn upset_neighbors(club: Club) -> List<Neighbor> {
  Neighbor.all.filter(who => not club.minds.of(who).grievances.is_empty())
}

test "silence in the main chat offends the asker's friends, and someone else steps in" {
  var club = Club(1)
  club.ask(main_chat, :mei, "Well?", :issue(1))
  expect notice(edit club, :olek) == [:unanswered(:mei), :stepped_in(:olek)]
  expect upset_neighbors(club) == [:mei, :pearl, :dot, :bao, :hana, :walter, :priya]
  expect club.minds.of(:rico).trust_in(:olek) == 45
  expect notice(edit club, :olek) == []
}

test "silence in a private chat is known only to the one who asked" {
  var club = Club(1)
  club.ask(club.chat_with(:dot), :dot, "Well?", :favor(1))
  expect notice(edit club, :olek) == [:unanswered(:dot)]
  expect upset_neighbors(club) == [:dot]
}

test "a side chat is missed on its third silent day" {
  var club = Club(1)
  chat = club.open_side_chat("Us", [:mei, :pearl])
  expect notice(edit club, :olek) == [:spotted(chat, [:priya, :vera])]
  for day in 2..=5 {
    club.time.day = day
    expect notice(edit club, :olek).has(:gone_quiet(chat)) == (day == 4)
  }
}

test "every side chat makes all its members feel trusted, and somebody feel excluded" (
  first: Neighbor,
  others: Set<Neighbor>,
) {
  guests = Neighbor.all.filter(who => who == first or others.has(who))
  before = Club(1)
  var club = copy before
  _ = club.open_side_chat("Us", guests)
  _ = notice(edit club, :olek)
  expect guests.all(who => club.minds.of(who).trust_in_you > before.minds.of(who).trust_in_you)
  expect upset_neighbors(club).is_empty() == (guests.size == 30)
  expect not upset_neighbors(club).any(who => guests.has(who))
}
