import ./club { main_chat }
import ./meaning { ChatId }

test "a jab that's told to a gossip comes back to you from its target, word for word" (seed: u8) {
  var club = Club(seed)
  club.say(club.chat_with(:kat), :you, "Mei is bossy", :jab(:mei))
  spread(edit club)

  returned = club.messenger.inbox(:you)[1]
  expect (returned.sender, returned.words.author) == (:neighbor(:mei), :you)
  expect returned.words.text == "Mei is bossy"
  expect club.questions.map(it => (it.asker, it.meaning)) == [(:mei, :complaint(:mocked(:mei)))]
}

test "a loyal neighbor keeps a confidence" (seed: u8) {
  var club = Club(seed)
  club.say(club.chat_with(:omar), :you, "Mei is bossy", :jab(:mei))
  for _ in 0..5 { spread(edit club) }
  expect club.messenger.message_count() == 1
}

test "praise behind someone's back travels to them" {
  var club = Club(1)
  club.say(club.chat_with(:dot), :you, "Mei is a marvel", :praise(:mei))
  spread(edit club)
  expect club.minds.of(:mei).trust_in_you == 60 and club.questions.is_empty()
}

test "word of a side chat moves one friend farther in each round" {
  var club = Club(1)
  chat = club.open_side_chat("Us", [:dot, :bao])
  spread(edit club)
  expect club.minds.of(:lupe).holds(:left_out(chat))
    and not club.minds.of(:inez).holds(:left_out(chat))
  spread(edit club)
  expect club.minds.of(:inez).holds(:left_out(chat))
}

test "a private message that you show to a gossip gets back to its author" {
  var club = Club(1)
  club.say(club.chat_with(:mei), :neighbor(:mei), "My hip is bad")
  club.forward(club.chat_with(:kat), :you, 0)
  expect club.minds.of(:mei).grievances == []
  spread(edit club)
  expect club.minds.of(:mei).grievances == [:leaked(:mei)]
}

test "a side chat's message that you show to a gossip gets back to its author" {
  var club = Club(1)
  club.say(club.open_side_chat("Us", [:mei, :omar]), :neighbor(:mei), "My hip is bad")
  club.forward(club.chat_with(:kat), :you, 1)
  spread(edit club)
  expect club.minds.of(:mei).grievances == [:leaked(:mei)]
}

test "an author is hurt once for each message that they find in the hands of an outsider" {
  var club = Club(1)
  with_mei = club.chat_with(:mei)
  hers: List<ChatId> = [
    main_chat,
    with_mei,
    club.open_side_chat("Us", [:mei, :omar]),
    club.open_side_chat("Others", [:mei, :hana]),
  ]

  // Kat passes everything on, and Omar and Hana nothing.
  (with_kat, with_omar) = (club.chat_with(:kat), club.chat_with(:omar))
  from = hers[each(0..4)]
  to = (hers + [with_kat, with_omar])[each(0..6)]
  gets_out = club.neighbors_in(to).any(who => not club.neighbors_in(from).has(who))
  finds_out = to != with_omar

  for _ in 0..2 {
    (secret, trust) = (club.messenger.message_count(), club.minds.of(:mei).trust_in_you)
    club.say(from, :neighbor(:mei), "My hip is bad")
    for _ in 0..2 {
      club.forward(to, :you, secret)
      spread(edit club)
      expect trust - club.minds.of(:mei).trust_in_you == if gets_out and finds_out { 20 } else { 0 }
    }
  }
}
