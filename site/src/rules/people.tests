expect Neighbor.all.size == 30

test "each house has one neighbor of each nature" (circle: Circle, nature: Nature) {
  expect Neighbor.all.count(who => who.circle == circle and who.nature == nature) == 1
}

test "close friendship is mutual, with one friend at home and one in another house" {
  for who in Neighbor.all {
    expect who.close_friends().all(friend => friend.close_friends().has(who))
    expect who.close_friends().count(friend => friend.circle == who.circle) == 1
  }
}

expect Neighbor.mei.cares_about(:walter) and Neighbor.mei.cares_about(:priya)
expect not Neighbor.mei.cares_about(:rico)

expect names([]) == "nobody"
expect names([:mei]) == "Mei"
expect names([:mei, :dot, :bao], most: 3) == "Mei, Dot and Bao"
expect names([:mei, :dot, :bao, :gus], most: 3) == "Mei, Dot and 2 others"
