import ./club { main_chat }

test "the most trusting stand in front, each beside their favorite" {
  troupe = form_up(Minds(), :you, [:mei, :walter, :dot, :pearl, :hana])
  expect troupe.neighbors() == [:hana, :walter, :dot, :pearl, :mei]
}

test "two strangers who share a side chat stand together" {
  var club = Club(1)
  _ = club.open_side_chat("Us", [:edna, :rico])
  expect tonight(club).main.neighbors()[..2] == [:edna, :rico]
}

test "a sulker stays home unless invited in person" {
  var club = Club(1)
  club.minds.of(:gus).resent(:ignored(:gus), 25)
  club.say(main_chat, :you, "Come!", :invitation)
  expect tonight(club).at_home() == [:gus]
  club.say(club.chat_with(:gus), :you, "Come!", :invitation)
  expect tonight(club).at_home() == []
}

test "a waverer comes only if a close friend is keen" {
  var club = Club(1)
  club.minds.of(:gus).warm_to_you(-18)
  club.minds.of(:lou).warm_to_you(-20)
  expect wants_to_come(club, :gus)
  club.minds.of(:paco).warm_to_you(-20)
  expect not wants_to_come(club, :gus)
}

test "a breakaway dances apart until its founder is handed the lead" {
  var club = Club(1)
  club.say(main_chat, :you, "Mei is bossy", :jab(:mei))
  plotting.overnight(edit club)
  expect tonight(club).rivals.map(it => (it.leader, it.dancers.size)) == [(:neighbor(:mei), 5)]

  club.say(main_chat, :you, "Mei, you lead", :handover(:mei))
  expect tonight(club).rivals == [] and tonight(club).main.leader == :neighbor(:mei)
  expect tonight(club).main.dancers.last() == :you
}
