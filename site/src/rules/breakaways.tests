const song = Grievance.overruled(1)

fn aggrieved(people: [Neighbor]) -> Minds {
  var minds = Minds()
  for who in people { minds.of(who).resent(song, 5) }
  minds
}

test "a breakaway leaves out strangers, loyalists and those with some other grievance" {
  var messenger = Messenger()
  var minds = aggrieved([:mei, :pearl, :dot, :hana, :rico])
  minds.of(:walter).resent(:overruled(2), 30)
  made = found(edit messenger, minds, :mei, song, Neighbor.all, "Us") else panic("none formed")
  expect messenger.chats[made.chat].members == [:neighbor(:mei), :neighbor(:pearl), :neighbor(:dot)]

  minds.of(:rico).warm_to(:mei, 19)
  expect not made.admit(edit messenger, minds, :rico)
  minds.of(:rico).warm_to(:mei, 1)
  expect made.admit(edit messenger, minds, :rico)
}

test "two aren't enough for a breakaway, and nor are three without their founder" {
  var messenger = Messenger()
  expect found(edit messenger, aggrieved([:mei, :pearl]), :mei, song, Neighbor.all, "Us") is none
  expect found(edit messenger, aggrieved([:pearl, :dot, :bao]), :mei, song, Neighbor.all, "Us")
    is none
}

test "someone who's listed twice doesn't count twice toward the quorum" {
  var messenger = Messenger()
  minds = aggrieved([:mei, :pearl])
  expect found(edit messenger, minds, :mei, song, [:mei, :pearl, :pearl], "Us") is none
}
