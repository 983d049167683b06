// What people say when a dig from a side chat reaches them, and gives that chat away too.
import ./people { Neighbor }
import ./pinners { sent_by }
import ./season { Season }
import ./troupers { send, start_chat, trust_of, us }

// The last that they wrote to you in private.
fn last_word(game: Season, who: Neighbor) -> Text? {
  chat = try game.club.messenger.find_direct(:you, :neighbor(who))
  game.club.messenger.inbox(:you).last_where(it => it.chat == chat)?.words.text
}

test "Mei challenges you about the dig that Kat forwarded, and Joy about the chat" {
  var game = Season(1)
  expect start_chat(edit game, "Us", [:kat, :omar]) == us
  send(edit game, :say(:group(us), :jab(:mei)))
  expect trust_of(game, [:mei]) == [18]
  expect game.club.minds.of(:mei).grievances == [:left_out(us), :mocked(:mei)]
  expect last_word(game, :mei) == "This was sent to me. Would you care to explain it?"
  expect last_word(game, :joy)
    == "So there's another chat, and I'm not in it. Was it something I did?"

  challenge = game.club.questions.last_where(it => it.asker == :mei) else panic("she didn't ask")
  send(edit game, :answer(challenge.id, 0))
  expect game.club.minds.of(:mei).heard
    .any(it => it.text == "I'm sorry for what I said about you. It was cheap.")
  expect trust_of(game, [:mei]) == [25] and game.club.minds.of(:mei).grievances == [:left_out(us)]
}

test "Gus complains of the dig that you forward to him yourself" {
  var game = Season(1)
  expect start_chat(edit game, "Us", [:hana, :omar]) == us
  send(edit game, :forward(sent_by(edit game, :say(:group(us), :jab(:gus))), :direct(:gus)))
  expect trust_of(game, [:gus]) == [7]
  expect game.club.minds.of(:gus).grievances == [:left_out(us), :mocked(:gus)]
  expect last_word(game, :gus)
    == "I'm not upset about that dig at me. It's fine. It's completely fine."
}
