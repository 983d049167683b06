import ./club { Club, main_chat }
import ./moves { Move }
import ./openings { carmens_greeting, praise, the_four, us, with_praise_pinned, with_us }
import ./playing {
  begin_day, dance, id_of, next_day, say_and_pin, send, sent_by, start_chat, trust_of,
}
import ./season { Season }

fn last_line(game: Season) -> Text? { game.club.messenger.inbox(:you).last()?.words.text }

test "a pin costs a message, leaves a line, and is replaced by the next" {
  var game = with_praise_pinned()
  expect game.battery == 0 and game.club.messenger.pin_in(us) == id_of(game, praise)
  expect last_line(game) == "You pinned a message"

  next_day(edit game)
  greeting = id_of(game, carmens_greeting)
  send(edit game, :pin(us, greeting))
  expect game.club.messenger.pin_in(us) == greeting
  expect not game.allows(:send(:pin(us, greeting))) and game.allows(:send(:unpin(us, greeting)))
  expect game.allows(:send(:pin(us, id_of(game, praise))))
  expect not game.allows(:send(:unpin(us, id_of(game, praise))))
}

test "unpinning costs a message, and leaves a line and no pin" {
  var game = with_praise_pinned()
  next_day(edit game)
  send(edit game, :unpin(us, id_of(game, praise)))
  expect game.battery == 2 and game.club.messenger.pin_in(us) is none
  expect last_line(game) == "You unpinned a message"
}

test "a pin or an unpin counts as writing, and puts off the night on which the chat has gone quiet" {
  (move, night) = each(("none", 4), ("pin", 5), ("unpin", 5))
  var game = with_praise_pinned()
  next_day(edit game)
  if move == "pin" { send(edit game, :pin(us, id_of(game, carmens_greeting))) }
  if move == "unpin" { send(edit game, :unpin(us, id_of(game, praise))) }
  while game.day() < 7 { next_day(edit game) }
  expect game.evenings.filter(it => it.slights.has(:gone_quiet(us))).map(it => Int(it.day))
    == [night]
}

test "with a flat battery, or at night, nothing can be pinned or unpinned" {
  var game = with_praise_pinned()
  if each(false, true) {
    next_day(edit game)
    dance(edit game)
  }

  expect not game.allows(:send(:pin(us, id_of(game, carmens_greeting))))
  expect not game.allows(:send(:unpin(us, id_of(game, praise))))
}

test "a side chat can pin just its own messages, and no other chat can pin any" {
  var game = with_praise_pinned()
  next_day(edit game)
  them = start_chat(edit game, "Them", [:rico, :mei])
  messenger = game.club.messenger
  for chat in 0..=messenger.chats.size {
    pinnable = List
      .filled_by(messenger.message_count() + 1, id => id)
      .filter(id => game.allows(:send(:pin(chat, id))))
    own = messenger.inbox(:you).filter(it => it.chat == chat and (chat == us or chat == them))
    expect pinnable
      == own
        .filter(it => it.words.text != praise and it.words.text != "You pinned a message")
        .map(it => Int(it.id))
  }
}

test "the line that a pin leaves can't be forwarded" {
  var game = with_praise_pinned()
  next_day(edit game)
  expect game.allows(:send(:forward(id_of(game, praise), :group(main_chat))))
  expect not game.allows(:send(:forward(id_of(game, "You pinned a message"), :group(main_chat))))
}

// Plays on to the next day, and returns these neighbors' trust just before its dawn and just after.
fn dawn(edit game: Season, people: [Neighbor]) -> List<(Int, Int)> {
  if game.phase == :daytime { dance(edit game) }
  before = trust_of(game, people)
  expect game.play(:sleep)
  after = trust_of(game, people)
  begin_day(edit game)
  List.filled_by(people.size, i => (before[i], after[i]))
}

// The same, for everyone whom the dawn moves, and by how much.
fn moved_at_dawn(edit game: Season) -> List<(Neighbor, Int)> {
  trust = dawn(edit game, Neighbor.all)
  Neighbor.all.map(who => (who, trust[Int(who)].1 - trust[Int(who)].0)).filter(it => it.1 != 0)
}

test "pinned praise does nothing at once, and then wins Rico's trust each morning" {
  var game = with_us()
  id = sent_by(edit game, :say(:group(us), :praise(:rico)))
  expect id == id_of(game, praise) and trust_of(game, [:rico]) == [60]
  send(edit game, :pin(us, id))
  expect trust_of(game, [:rico]) == [60]
  expect dawn(edit game, [:rico, :carmen]) == [(60, 62), (49, 49)]
  expect dawn(edit game, [:rico, :carmen]) == [(62, 64), (49, 49)]
}

test "pinned praise stops winning trust once it's replaced or unpinned" {
  var game = with_praise_pinned()
  next_day(edit game)
  send(
    edit game,
    each(Move.pin(us, id_of(game, carmens_greeting)), :unpin(us, id_of(game, praise))),
  )
  expect dawn(edit game, [:rico]) == [(62, 62)]
}

test "a pinned dig costs touchy Carmen 2 each morning, and her friend Rico nothing" {
  var game = with_us()
  say_and_pin(edit game, us, :jab(:carmen))
  dance(edit game)
  expect game.evenings[0].lineup.at_home().has(:carmen)
  expect dawn(edit game, [:carmen, :rico]) == [(12, 10), (36, 36)]
  expect dawn(edit game, [:carmen, :rico]) == [(10, 8), (36, 36)]
}

test "a pinned forward of your praise counts as the original does" {
  var game = with_us()
  original = sent_by(edit game, :say(:direct(:rico), :praise(:rico)))
  forwarded = sent_by(edit game, :forward(original, :group(us)))
  next_day(edit game)
  send(edit game, :pin(us, forwarded))
  expect dawn(edit game, [:rico]) == [(60, 62)]
}

test "each chat's pin counts separately" {
  var game = with_praise_pinned()
  next_day(edit game)
  them = start_chat(edit game, "Them", [:rico, :mei])
  say_and_pin(edit game, them, :praise(:rico))
  expect dawn(edit game, [:rico]).map(it => it.1 - it.0) == [4]
}

test "pinned praise and a pinned dig cancel in either order, even for someone who's at 0 or 100" {
  (change, is_praise_first) = (each(-100, 100), each(false, true))
  var club = Club(1)
  for is_praise in [is_praise_first, not is_praise_first] {
    chat = club.open_side_chat("Us", the_four)
    club.say(chat, :you, "Well, Rico.", if is_praise { :praise(:rico) } else { :jab(:rico) })
    club.set_pin(chat, club.messenger.message_count() - 1)
  }

  club.minds.of(:rico).warm_to_you(change)
  take_to_heart(edit club.minds, club.messenger)
  expect club.minds.of(:rico).trust_in_you == max(0, change)
}

test "somebody else's dig moves nobody when it's pinned" {
  var game = Season(1)
  chat = start_chat(edit game, "Us", [:mei, :omar])
  dig = game.club.messenger.inbox(:you)[0]
  expect dig.words.meaning == :jab(:mei) and dig.words.author == :neighbor(:lupe)
  forwarded = sent_by(edit game, :forward(dig.id, :group(chat)))
  send(edit game, :pin(chat, forwarded))
  expect pull(game.club.messenger, forwarded, :mei) == 0
}

test "a pin doesn't move someone who was added too late to see it, until a copy is pinned" {
  var game = with_us()
  say_and_pin(edit game, us, :praise(:paco))
  expect moved_at_dawn(edit game) == []
  original = game.club.messenger.pin_in(us) else panic("nothing is pinned")
  send(edit game, :add(us, :paco))
  expect moved_at_dawn(edit game) == []
  send(edit game, :pin(us, sent_by(edit game, :forward(original, :group(us)))))
  expect dawn(edit game, [:paco]).map(it => it.1 - it.0) == [2]
}

test "a pin doesn't move someone who has been removed, until they're back" {
  var game = with_praise_pinned()
  expect moved_at_dawn(edit game) == [(:rico, 2)]
  send(edit game, :remove(us, :rico))
  expect dawn(edit game, [:rico]).map(it => it.1 - it.0) == [0]
  send(edit game, :add(us, :rico))
  expect dawn(edit game, [:rico]).map(it => it.1 - it.0) == [2]
}

test "pinning an invitation or a call coaxes nobody out, that day or the next" {
  var game = with_us()
  id = sent_by(edit game, each(Move.say(:group(us), :invitation), :put_on(us, :hana)))
  expect the_four.all(who => game.club.minds.of(who).is_invited)
  next_day(edit game)
  send(edit game, :pin(us, id))
  for _ in 0..2 {
    expect not the_four.any(who => game.club.minds.of(who).is_invited)
    next_day(edit game)
  }
}
