// The neighbors and their phones. Whatever is sent through here is read at once by those it
// reaches.
import random
import ./breakaways { Breakaway }
import ./meaning { ChatId, Meaning, MessageId }
import ./messenger { Chat, Messenger, Time }
import ./mind { Minds }
import ./people { Neighbor, Person }
import ./reactions

pub const main_chat: ChatId = 0
pub const morning = 8 * 60 + 30

// A message that's waiting for your answer.
pub data Question { id: MessageId, chat: ChatId, asker: Neighbor, meaning: Meaning }

pub data Club {
  messenger: Messenger,
  minds: Minds,
  time: Time,
  luck: random.Rng,
  questions: List<Question> = [],
  breakaways: List<Breakaway> = [],
  first_fresh: MessageId = 0,  // Nobody has yet had the chance to forward this or a later message.
}

pub fn Club.new(seed: Int) -> Club {
  var members: List<Person> = [:you]
  for who in Neighbor.all { members.push(:neighbor(who)) }

  var messenger = Messenger()
  _ = messenger.open(Chat { name: "Parking Lot Dancers", kind: :club, members })
  Club { messenger, minds: Minds(), time: Time { day: 1, minute: morning }, luck: random.new(seed) }
}

pub fn Club.neighbors_in(self, chat: ChatId) -> List<Neighbor> {
  @messenger.chats[chat].members.filter_map(member => member.as_neighbor())
}

pub fn Club.chat_with(edit self, who: Neighbor) -> ChatId {
  @messenger.direct_chat(:you, :neighbor(who))
}

pub fn Club.say(edit self, chat: ChatId, sender: Person, text: Str, meaning: Meaning = :chatter) {
  id = @messenger.message_count()

  // allow(slow-guard): a chat has at most 31 members.
  @messenger.send(chat, sender, @time, text, meaning)
  @let_everyone_read(id)
}

pub fn Club.ask(edit self, chat: ChatId, asker: Neighbor, text: Str, meaning: Meaning) {
  @questions.push(Question { id: @messenger.message_count(), chat, asker, meaning })
  @say(chat, :neighbor(asker), text, meaning)
}

pub fn Club.forward(edit self, chat: ChatId, sender: Person, source: MessageId) {
  id = @messenger.message_count()

  // allow(slow-guard): a chat has at most 31 members.
  if not @messenger.forward(chat, sender, @time, source) {
    panic("the sender never had that message")
  }

  @let_everyone_read(id)
}

fn Club.let_everyone_read(edit self, id: MessageId) {
  for reader in Neighbor.all {
    message = @messenger.message_for(:neighbor(reader), id) else continue
    reactions.react(edit @minds.of(reader), reader, message, @messenger.chats)
  }
}

// Sharing a side chat also brings its members closer to each other.
pub fn Club.open_side_chat(edit self, name: Str, guests: [Neighbor]) -> ChatId {
  chat = @messenger.open(Chat { name, kind: :side, members: [:you] })
  for guest in guests { @bring_in(chat, guest) }
  @say(chat, :you, "Just us in here. You're the ones I can really talk to.", :opened)
  chat
}

pub fn Club.add(edit self, chat: ChatId, guest: Neighbor) {
  @bring_in(chat, guest)
  @say(chat, :you, "I've added {guest.label}, who should have been here all along.", :added(guest))
}

pub fn Club.remove(edit self, chat: ChatId, who: Neighbor) {
  @say(chat, :you, "{who.label}, I'm taking you off this chat.", :removed(who))
  @messenger.leave(chat, :neighbor(who))
}

fn Club.bring_in(edit self, chat: ChatId, guest: Neighbor) {
  for member in @neighbors_in(chat) {
    @minds.of(member).draw_close_to(guest)
    @minds.of(guest).draw_close_to(member)
  }

  @messenger.join(chat, :neighbor(guest))
}
