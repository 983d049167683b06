// Putting up a pin, and taking it down.
import ./club { main_chat }
import ./moves { Move }
import ./openings { carmens_greeting, praise, us, with_praise_pinned }
import ./people { Neighbor }
import ./playing { dance, id_of, next_day, send, sent_by, start_chat }
import ./season { Season }

fn last_line(game: Season) -> Text? { game.club.messenger.inbox(:you).last()?.words.text }

test "a pin costs a message, leaves a line, and is replaced by the next" {
  var game = with_praise_pinned()
  expect game.battery == 0 and game.club.messenger.pin_in(us) == id_of(game, praise)
  expect last_line(game) == "You pinned a message"

  next_day(edit game)
  greeting = id_of(game, carmens_greeting)
  send(edit game, :pin(us, greeting))
  expect game.club.messenger.pin_in(us) == greeting
  expect not game.allows(:send(:pin(us, greeting))) and game.allows(:send(:unpin(us, greeting)))
  expect game.allows(:send(:pin(us, id_of(game, praise))))
  expect not game.allows(:send(:unpin(us, id_of(game, praise))))
}

test "unpinning costs a message too, and leaves a line and no pin" {
  var game = with_praise_pinned()
  next_day(edit game)
  send(edit game, :unpin(us, id_of(game, praise)))
  expect game.battery == 2 and game.club.messenger.pin_in(us) is none
  expect last_line(game) == "You unpinned a message"
}

test "each counts as writing, so it puts off the night on which the chat has gone quiet" {
  (move, night) = each(("none", 4), ("pin", 5), ("unpin", 5))
  var game = with_praise_pinned()
  next_day(edit game)
  if move == "pin" { send(edit game, :pin(us, id_of(game, carmens_greeting))) }
  if move == "unpin" { send(edit game, :unpin(us, id_of(game, praise))) }
  while game.day() < 7 { next_day(edit game) }
  expect game.evenings.filter(it => it.slights.has(:gone_quiet(us))).map(it => Int(it.day))
    == [night]
}

test "with a flat battery, or at night, nothing can be pinned or unpinned" {
  var game = with_praise_pinned()
  if each(false, true) {
    next_day(edit game)
    dance(edit game)
  }

  expect not game.allows(:send(:pin(us, id_of(game, carmens_greeting))))
  expect not game.allows(:send(:unpin(us, id_of(game, praise))))
}

test "a side chat can pin just its own messages, and no other chat can pin any" {
  var game = with_praise_pinned()
  next_day(edit game)
  them = start_chat(edit game, "Them", [:rico, :mei])
  messenger = game.club.messenger
  for chat in 0..=messenger.chats.size {
    pinnable = List
      .filled_by(messenger.message_count() + 1, id => id)
      .filter(id => game.allows(:send(:pin(chat, id))))
    own = messenger.inbox(:you).filter(it => it.chat == chat and (chat == us or chat == them))
    expect pinnable
      == own
        .filter(it => it.words.text != praise and it.words.text != "You pinned a message")
        .map(it => Int(it.id))
  }
}

test "the line that a pin leaves can't be forwarded" {
  var game = with_praise_pinned()
  next_day(edit game)
  expect game.allows(:send(:forward(id_of(game, praise), :group(main_chat))))
  expect not game.allows(:send(:forward(id_of(game, "You pinned a message"), :group(main_chat))))
}

test "nothing happens at the moment of a pin or an unpin, even with gossip on its way" {
  var game = Season(1)
  chat = start_chat(edit game, "Us", [:lupe, :lou])
  dig = sent_by(edit game, :say(:group(chat), :jab(:mei)))
  before = copy game.club
  expect before.first_fresh < before.messenger.message_count()

  for move in [Move.pin(chat, dig), :unpin(chat, dig)] { send(edit game, move) }
  expect Neighbor.all.all(who => game.club.minds.of(who) == before.minds.of(who))
  expect game.club.messenger.message_count() == before.messenger.message_count() + 2
  expect game.club.first_fresh == before.first_fresh
}
