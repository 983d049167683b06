// The neighbors and their phones. Whatever is sent through here is read at once by those it
// reaches. Each of the club's other jobs has a part in club/.
import random
import ./breakaways { Breakaway }
import ./meaning { ChatId, Day, Grievance, Meaning, MessageId }
import ./messenger {
  Chat, Messenger, Time, changes_only_members_of, is_just_between, keeps_history,
}
import ./mind { Minds, cannot_feel_left_out, keeps_settled, keeps_ties }
import ./people { Neighbor, Person }
import ./reactions { can_sway, intimate_size, sting }
import ./slights
import ./wording

part club/side_chats, club/breakaway_chats, club/numbers

pub const main_chat: ChatId = 0
pub const morning = 8 * 60 + 30

// A message that's waiting for your answer.
pub data Question { id: MessageId, chat: ChatId, asker: Neighbor, meaning: Meaning }

// Other files can read the chats, the breakaways and the numbers, but only this file and its parts
// can change them.
pub type Club {
  pub readonly messenger: Messenger,
  pub readonly breakaways: List<Breakaway> = [],
  pub readonly numbers: List<Number> = [],  // All of the season's, in the order that they began.
  pub minds: Minds,
  pub time: Time,
  pub luck: random.Rng,
  pub questions: List<Question> = [],
  pub first_fresh: MessageId = 0,  // Nobody has had the chance to forward this or a later message.
}
  claim @messenger.chats.get(main_chat)?.kind == :club
  // Each breakaway has a chat of its own, and nobody is in two.
  claim every it in @breakaways {
    it.chat < @messenger.chats.size and @messenger.chats[it.chat].kind == :breakaway
  }
  claim @breakaways.all_distinct(it => it.chat)
  claim every one in @breakaways {
    every other in @breakaways {
      one.chat == other.chat
        or share_nobody(@messenger.chats[one.chat], @messenger.chats[other.chat])
    }
  }
  // Nobody is left behind in a breakaway that has been forgotten.
  claim every id, chat in @messenger.chats {
    chat.kind != :breakaway or chat.members.is_empty() or any it in @breakaways { it.chat == id }
  }
  claim every method { keeps_history(old @messenger, @messenger) }
  // Founding and admitting, which have claims of their own, are the only ways into a breakaway.
  claim every method except [found, admit] {
    adds_to_no_breakaway(old @messenger.chats, @messenger.chats)
  }
  // A chat has one number at most, and nobody is in two casts.
  claim @numbers.all_distinct(it => it.chat)
  claim every one in @numbers {
    every other in @numbers { one.chat == other.chat or share_no_cast(one, other) }
  }
  // A cast is always in its chat, and never grows. So each of them has been there since it began.
  claim every it in @numbers { is_cast_from(it, @messenger.chats) }
  claim every method { adds_to_no_cast(old @numbers, @numbers) }
  claim every method except [put_on] { @numbers.size == old @numbers.size }

pub fn Club.new(seed: Int) -> Club {
  var members: List<Person> = [:you]
  for who in Neighbor.all { members.push(:neighbor(who)) }

  var messenger = Messenger()
  _ = messenger.open(Chat { name: "Parking Lot Dancers", kind: :club, members })
  Club { messenger, minds: Minds(), time: Time { day: 1, minute: morning }, luck: random.new(seed) }
}

pub fn Club.neighbors_in(self, chat: ChatId) -> List<Neighbor> {
  claim every who: Neighbor {
    result.has(who) == @messenger.chats[chat].members.has(:neighbor(who))
  }

  claim result.all_distinct(who => who)
  claim result.size == @messenger.chats[chat].members.count(member => member != :you)

  @messenger.chats[chat].members.filter_map(member => member.as_neighbor())
}

pub fn Club.chat_with(edit self, who: Neighbor) -> ChatId {
  claim is_just_between(@messenger.chats[result], :you, :neighbor(who))

  @messenger.direct_chat(:you, :neighbor(who))
}

pub fn Club.chat_between(edit self, one: Neighbor, other: Neighbor) -> ChatId {
  claim is_just_between(@messenger.chats[result], :neighbor(one), :neighbor(other))

  @messenger.direct_chat(:neighbor(one), :neighbor(other))
}

pub fn Club.say(edit self, chat: ChatId, sender: Person, text: Str, meaning: Meaning = :chatter) {
  claim @messenger.message_for(sender, old @messenger.message_count()) is some(sent)
    and (sent.chat, sent.sender, sent.words.author) == (chat, sender, sender)
    and sent.words.text == text
  claim can_sway(meaning) or keeps_ties(old @minds, @minds)
  claim keeps_settled(old @minds, @minds)

  id = @messenger.message_count()

  // allow(slow-guard): a chat has at most 31 members.
  @messenger.send(chat, sender, @time, text, meaning)
  @let_everyone_read(id)
}

pub fn Club.ask(edit self, chat: ChatId, asker: Neighbor, text: Str, meaning: Meaning) {
  @questions.push(Question { id: @messenger.message_count(), chat, asker, meaning })
  @say(chat, :neighbor(asker), text, meaning)
}

pub fn Club.complain(edit self, chat: ChatId, who: Neighbor, grievance: Grievance) {
  text = wording.complaint(who, grievance, @messenger.chats)
  @say(chat, :neighbor(who), text, :complaint(grievance))
}

pub fn Club.forward(edit self, chat: ChatId, sender: Person, source: MessageId) {
  claim @messenger.message_for(sender, old @messenger.message_count()) is some(sent)
    and (sent.chat, sent.sender) == (chat, sender)
    and sent.copy_of == source

  id = @messenger.message_count()

  // allow(slow-guard): a chat has at most 31 members.
  if not @messenger.forward(chat, sender, @time, source) {
    panic("the sender never had that message")
  }

  @let_everyone_read(id)
}

// Nobody reacts to the line that this leaves.
pub fn Club.set_pin(edit self, chat: ChatId, pinned: MessageId?) {
  claim @messenger.pin_in(chat) == pinned
  claim identical(self, Club { ..old self, messenger: @messenger })

  @messenger.set_pin(chat, @time, pinned)
}

fn Club.let_everyone_read(edit self, id: MessageId) {
  // Nobody reacts to a message that isn't on their own phone.
  claim before reactions.react(_, who, seen, _) {
    any Messenger.message_for(_, asker, _) returned found {
      asker == :neighbor(who) and found == seen
    }
  }

  spec is_neutral = every who: Person {
    if (old @messenger).message_for(who, id) is some(it) { not can_sway(it.words.meaning) }
  }

  claim if is_neutral { keeps_ties(old @minds, @minds) }
  claim keeps_settled(old @minds, @minds)

  for reader in Neighbor.all {
    invariant if is_neutral { keeps_ties(old @minds, @minds) }
    invariant keeps_settled(old @minds, @minds)

    message = @messenger.message_for(:neighbor(reader), id) else continue
    reactions.react(edit @minds.of(reader), reader, message, @messenger.chats)
  }
}
