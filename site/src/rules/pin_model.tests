// A slow model of pins, which follows whole seasons. It restates README.md's rules for them,
// and has to stay apart from the code that it checks.
import random
import ./meaning { ChatId, MessageId }
import ./messenger { Message }
import ./people { Neighbor, Person }
import ./players { next_turn }
import ./plotting
import ./reactions { sting }
import ./season { Season }

// Returns the kinds of thing that happened, so that the test can't pass by meeting none of them.
fn check_season(seed: Int) -> Set<Text> {
  var game = Season(seed), luck = random.new(seed), seen = Set<Text>()
  var pins = Map<ChatId, Message>(), on_phones = Map<(Person, ChatId), MessageId?>()
  while game.phase is not :over(_) {
    before = copy game
    turn = next_turn(:pinner, game, edit luck)
    expect game.play(turn)
    match turn {
      :send(:pin(chat, id)) => {
        pins[chat] = game.club.messenger.message_for(:you, id) else panic("you never had it")
        expect pins[chat].chat == chat and game.club.messenger.chats[chat].kind == :side
      }
      :send(:unpin(chat, _)) => expect pins.swap_remove(chat) is not none
      :sleep => check_dawn(pins, before, game, edit seen)
      else => {}
    }

    if turn is :send(:pin(_, _) | :unpin(_, _)) {
      expect Neighbor.all.all(who => game.club.minds.of(who) == before.club.minds.of(who))
      expect game.battery == before.battery - 1
    }

    messenger = game.club.messenger
    for id, chat in messenger.chats {
      pinned = pins.get(id)?.id
      expect messenger.pin_in(id) == pinned
      if chat.kind != :side { continue }
      for who in chat.members {
        on_phones[(who, id)] = messenger.message_for(who, pinned else messenger.message_count())?.id
      }
    }

    for (who, chat), shown in on_phones { expect messenger.pin_for(who, chat)?.id == shown }
  }

  seen
}

// Everyone's feelings are what the night left them, and then just what the pins add.
fn check_dawn(pins: Map<ChatId, Message>, night: Season, morning: Season, edit seen: Set<Text>) {
  var club = copy night.club
  plotting.overnight(edit club)
  for who in Neighbor.all {
    var change = 0
    for chat, pin in pins {
      is_praise = pin.words.meaning == :praise(who)
      if not is_praise and pin.words.meaning != :jab(who) { continue }
      if pin.words.author != :you {
        seen.add("not yours")
      } else if not club.neighbors_in(chat).has(who) {
        seen.add("not a member")
      } else if not club.messenger.inbox(:neighbor(who)).has(pin) {
        seen.add("came too late")
      } else {
        if change != 0 { seen.add("two pins") }
        seen.add(
          if pin.copy_of is not none { "copy" } else if is_praise { "praise" } else { "dig" }
        )
        change += if is_praise { 2 } else { -2 }
      }
    }

    (was, now) = (club.minds.of(who), morning.club.minds.of(who))
    trust = (was.trust_in_you + change).clamp(0, 100)
    if morning.day() == 10 and club.number_of(who) is not none {
      // Their number runs out of time at the same dawn.
      expect now.trust_in_you == max(0, trust - sting(who, 8))
    } else {
      expect now.trust_in_you == trust and now.grievances == was.grievances
    }

    expect not now.is_invited
  }
}

test "pins follow the model through twenty seasons, which meet every way for one to be found" {
  set_time_limit(180s)
  seen = Set.of(List.filled_by(20, seed => seed).flat_map(seed => check_season(seed).keys()))
  expect seen.keys().sorted()
    == ["came too late", "copy", "dig", "not a member", "not yours", "praise", "two pins"]
}

test "pins follow the model through a season with any seed" (seed: u16) {
  set_time_limit(120s)
  _ = check_season(seed)
}
