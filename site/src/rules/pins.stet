// How people take a pin to heart.
import ./meaning { ChatId, Meaning, MessageId }
import ./messenger { Messenger }
import ./mind { Minds, changes_only_trust_in_you }
import ./people { Neighbor }

// What your pinned praise adds to someone's trust each morning, and your pinned dig takes away.
pub const daily_pull = 2

// What finding this message pinned does to one neighbor's trust in you. Someone who was added to
// the chat after it was sent can't see it.
pub fn pull(messenger: Messenger, id: MessageId, who: Neighbor) -> Int {
  found = messenger.message_for(:neighbor(who), id) else return 0
  if found.words.author != :you or not messenger.is_member(found.chat, :neighbor(who)) { return 0 }
  match found.words.meaning {
    :praise(praised) if praised == who => daily_pull
    :jab(target) if target == who => -daily_pull
    else => 0
  }
}

// The neighbor is in this chat, and has its pinned message, in which you wrote this.
spec fn finds(messenger: Messenger, chat: ChatId, who: Neighbor, meaning: Meaning) -> Bool {
  messenger.pin_in(chat) is some(id)
    and messenger.chats[chat].members.has(:neighbor(who))
    and messenger.message_for(:neighbor(who), id) is some(it)
    and it.words.author == :you
    and it.words.meaning == meaning
}

// The figures are written out, so that a slip in a constant can't change the promise too.
spec fn promised(messenger: Messenger, chat: ChatId, who: Neighbor) -> Int {
  if finds(messenger, chat, who, :praise(who)) { return 2 }
  if finds(messenger, chat, who, :jab(who)) { -2 } else { 0 }
}

// The pins are added up first, so their order doesn't matter to someone who's at 0 or 100.
pub fn take_to_heart(edit minds: Minds, messenger: Messenger) {
  claim every who: Neighbor {
    change = range_list(0, messenger.chats.size).sum(chat => promised(messenger, chat, who))
    minds.of(who).trust_in_you == max(0, min(100, (old minds).of(who).trust_in_you + change))
  }

  // No pin gives a grievance, coaxes anyone out or comes between two neighbors.
  claim every who: Neighbor {
    changes_only_trust_in_you((old minds).of(who), minds.of(who))
  }

  claim if every chat: ChatId { messenger.pin_in(chat) is none } {
    every who: Neighbor { minds.of(who) == (old minds).of(who) }
  }

  for who in Neighbor.all { minds.of(who).warm_to_you(total_pull(messenger, who)) }
}

fn total_pull(messenger: Messenger, who: Neighbor) -> Int {
  claim result == range_list(0, messenger.chats.size).sum(chat => promised(messenger, chat, who))
  claim if every chat: ChatId { messenger.pin_in(chat) is none } { result == 0 }

  var total = 0
  for chat in 0..messenger.chats.size {
    if messenger.pin_in(chat) is some(id) { total += pull(messenger, id, who) }
  }

  total
}
