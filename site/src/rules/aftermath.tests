import ./people { Neighbor }
import ./playing {
  answer_in, dance, is_challenged_by, next_morning, private_chat, send, sent_by, start_chat,
  trust_of,
}
import ./season { Season }

test "a broken promise is forwarded to the whole club, and a kept one isn't" {
  choice = each(0, 1)
  var game = season.replay(1, [:go_dancing, :sleep, :go_dancing, :sleep])
  answer_in(edit game, private_chat(game, :rico), 0)
  next_morning(edit game)
  answer_in(edit game, main_chat, choice)

  seen_by_gus = game.club.messenger.inbox(:neighbor(:gus)).map(it => it.words.text)
  expect seen_by_gus.has("The smooth patch is yours, Rico. I promise.") == (choice == 1)
  expect game.club.minds.of(:carmen).holds(:broken_promise(4)) == (choice == 1)
}

test "gossip from your last message waits for dusk, so its challenge isn't counted as ignored" {
  (check_ins, by_day, by_night) = each((4, 48, 22), (3, 26, 10))
  is_battery_flat = check_ins == 4
  var game = Season(1)
  for _ in 0..check_ins { send(edit game, :say(:direct(:lou), :check_in)) }
  send(edit game, :say(:direct(:kat), :jab(:rico)))
  expect trust_of(game, [:rico]) == [by_day] and is_challenged_by(game, :rico) != is_battery_flat

  dance(edit game)
  expect trust_of(game, [:rico]) == [by_night]
  expect game.evenings[0].slights.has(:unanswered(:rico)) != is_battery_flat
  next_morning(edit game)
  expect is_challenged_by(game, :rico) == is_battery_flat
}

test "nothing happens at the moment of a pin or an unpin, even with gossip on its way" {
  var game = Season(1)
  chat = start_chat(edit game, "Us", [:lupe, :lou])
  dig = sent_by(edit game, :say(:group(chat), :jab(:mei)))
  before = copy game.club
  expect before.first_fresh < before.messenger.message_count()

  for move in [Move.pin(chat, dig), :unpin(chat, dig)] { send(edit game, move) }
  expect Neighbor.all.all(who => game.club.minds.of(who) == before.minds.of(who))
  expect game.club.messenger.message_count() == before.messenger.message_count() + 2
  expect game.club.first_fresh == before.first_fresh
}
