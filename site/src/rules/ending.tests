import ./club { main_chat }
import ./plotting

test "it takes sixteen other neighbors to make a new leader" {
  var club = Club(1)
  expect supporters(club.minds, :olek) == [:yusuf, :stan, :vera, :gus, :lou]
  for who in Neighbor.all[..10] { club.minds.of(who).warm_to(:olek, 50) }
  expect finale(club).0 == :one_troupe

  club.minds.of(:suki).warm_to(:olek, 50)
  (ending, lineup) = finale(club)
  expect ending == :new_leader(:olek)
  expect lineup.main.leader == :neighbor(:olek) and lineup.main.dancers.last() == :you
}

test "a breakaway of six becomes a rival, and one of five doesn't last" {
  var club = Club(1)
  club.say(main_chat, :you, "Mei is bossy", :jab(:mei))
  plotting.overnight(edit club)
  expect finale(club).0 == :two_rivals(:mei) and finale(club).1.rivals.size == 1

  club.say(club.chat_with(:dot), :you, "Sorry", :apology(:mocked(:mei)))
  expect finale(club).0 == :one_troupe and finale(club).1.rivals == []
}
