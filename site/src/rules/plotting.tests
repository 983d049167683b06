import ./club { main_chat }

fn after_mocking_mei() -> Club {
  var club = Club(1)
  club.say(main_chat, :you, "Mei is bossy", :jab(:mei))
  overnight(edit club)
  club
}

test "a contented club doesn't plot" {
  var club = Club(1)
  overnight(edit club)
  expect club.messenger.chats.size == 1
}

test "an insulted ringleader gathers her friends, and a loyal one warns you once" {
  var club = after_mocking_mei()
  expect club.neighbors_in(club.breakaways[0].chat) == [:mei, :pearl, :dot, :bao, :walter, :priya]

  overnight(edit club)
  tips = club.messenger.inbox(:you).filter(it => it.copy_of is not none)
  expect tips.map(it => (it.sender, it.words.author)) == [(:neighbor(:hana), :neighbor(:mei))]
}

test "a doubter is won over on one night, and joins on the next" {
  var club = after_mocking_mei()
  chat = club.breakaways[0].chat
  club.minds.of(:vera).warm_to_you(-20)
  club.minds.of(:vera).warm_to(:mei, 10)
  overnight(edit club)
  expect club.minds.of(:vera).holds(:mocked(:mei)) and not club.neighbors_in(chat).has(:vera)
  overnight(edit club)
  expect club.neighbors_in(chat).has(:vera)
}

test "a breakaway loses a member who forgives you, and ends when its founder does" {
  var club = after_mocking_mei()
  chat = club.breakaways[0].chat
  club.say(club.chat_with(:dot), :you, "Sorry", :apology(:mocked(:mei)))
  overnight(edit club)
  expect club.neighbors_in(chat) == [:mei, :pearl, :bao, :walter, :priya]

  club.say(club.chat_with(:mei), :you, "Sorry", :apology(:mocked(:mei)))
  overnight(edit club)
  expect club.neighbors_in(chat) == []
}
