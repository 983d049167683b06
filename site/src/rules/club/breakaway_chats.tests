test "someone who would follow two founders stays with the first" {
  var club = Club(1)
  for who in [Neighbor.mei, :priya] { club.say(main_chat, :you, "Bossy", :jab(who)) }
  expect club.found(:mei, :mocked(:mei), "First") == 1
  expect club.found(:dev, :mocked(:priya), "Second") == 2

  second = club.breakaways[1]
  expect club.neighbors_in(1).has(:priya) and second.keeps(club.minds, :priya)
  expect not club.admit(second, :priya) and not club.neighbors_in(2).has(:priya)
}
