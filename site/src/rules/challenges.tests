import ./moves { Move }
import ./openings { challenged_by_pearl, us }
import ./playing {
  answer_in, is_challenged_by, last_word, next_morning, private_chat, send, trust_of,
}
import ./season { Season }

test "standing by a side chat answers Pearl's challenge, and stings her" {
  var game = challenged_by_pearl()
  answer_in(edit game, private_chat(game, :pearl), 1)
  expect game.club.minds.of(:pearl).heard.any(it => it.text == "I stand by it.")
  expect last_word(game, :pearl) == "I see."
  expect trust_of(game, [:pearl]) == [36] and not is_challenged_by(game, :pearl)
}

test "adding someone to the chat that they complained about answers their challenge" {
  var season = challenged_by_pearl()
  send(edit season, :add(us, :pearl))
  expect not season.club.questions.any(it => it.asker == :pearl)
}

test "Gus turns down a third apology and keeps his grievance, but his challenge is answered" {
  var game = Season(1)
  sorry = Move.say(:direct(:gus), :apology(:mocked(:gus)))
  for _ in 0..2 {
    send(edit game, :say(:direct(:gus), :jab(:gus)))
    send(edit game, sorry)
  }

  expect trust_of(game, [:gus]) == [7] and game.club.minds.of(:gus).grievances == []
  next_morning(edit game)
  send(edit game, :say(:direct(:kat), :jab(:gus)))
  expect is_challenged_by(game, :gus)

  send(edit game, sorry)
  expect last_word(game, :gus) == "You say sorry a lot. I've stopped counting on it."
  expect game.club.minds.of(:gus).holds(:mocked(:gus)) and not is_challenged_by(game, :gus)
}
