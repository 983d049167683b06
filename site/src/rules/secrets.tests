// Who can come to resent a side chat as a secret.
import ./club { Club, main_chat }
import ./openings { us, with_us }
import ./playing { dance, send, sent_by, start_chat, trust_of }
import ./season { Season }

test "once she's removed, Carmen doesn't spot the chat, and two who were never in it do" {
  var game = with_us()
  send(edit game, :remove(us, :carmen))
  dance(edit game)
  expect game.evenings[0].slights == [:spotted(us, [:walter, :grace])]
  expect trust_of(game, [:carmen]) == [15] and game.evenings[0].lineup.at_home().has(:carmen)
  expect game.club.minds.of(:carmen).grievances == [:overruled(1), :removed(:carmen)]
}

test "nor does she complain of it when she's forwarded your praise from there" {
  var game = Season(1)
  expect start_chat(edit game, "Us", [:hana, :omar, :carmen]) == us
  send(edit game, :remove(us, :carmen))
  praise = sent_by(edit game, :say(:group(us), :praise(:carmen)))
  expect trust_of(game, [:carmen]) == [33]

  forwarded = sent_by(edit game, :forward(praise, :direct(:carmen)))
  expect trust_of(game, [:carmen]) == [45]
  expect game.club.minds.of(:carmen).grievances == [:removed(:carmen)]
  expect not game.club.messenger.inbox(:you)
    .any(it => it.id > forwarded and it.words.meaning is :complaint(_))
}

test "nor can a founder's speech talk her into it" {
  var club = Club(1)
  chat = club.open_side_chat("Us", [:hana, :omar, :carmen])
  club.remove(chat, :carmen)
  club.say(main_chat, :neighbor(:mei), "A secret chat!", :plot(:left_out(chat)))
  expect club.minds.of(:carmen).grievances == [:removed(:carmen)]
}
