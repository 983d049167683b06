// How people take a pin to heart.
import ./meaning { MessageId }
import ./messenger { Messenger }
import ./mind { Minds }
import ./people { Neighbor }

// What your pinned praise adds to someone's trust each morning, and your pinned dig takes away.
pub const daily_pull = 2

// What finding this message pinned does to one neighbor's trust in you. Someone who was added to
// the chat after it was sent can't see it.
pub fn pull(messenger: Messenger, id: MessageId, who: Neighbor) -> Int {
  found = messenger.message_for(:neighbor(who), id) else return 0
  if found.words.author != :you or not messenger.is_member(found.chat, :neighbor(who)) { return 0 }
  match found.words.meaning {
    :praise(praised) if praised == who => daily_pull
    :jab(target) if target == who => -daily_pull
    else => 0
  }
}

// The pins are added up first, so their order doesn't matter to someone who's at 0 or 100.
pub fn take_to_heart(edit minds: Minds, messenger: Messenger) {
  var pinned = List<MessageId>()
  for chat in 0..messenger.chats.size {
    if messenger.pin_in(chat) is some(id) { pinned.push(id) }
  }

  for who in Neighbor.all {
    minds.of(who).warm_to_you(pinned.sum(id => pull(messenger, id, who)))
  }
}
