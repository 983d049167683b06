// The pretend messaging service. Its log is private, so the only way to a message, for the page and
// for the neighbors alike, is to ask what one person can see.
import ./meaning { ChatId, Day, Meaning, MessageId }
import ./people { Person }

pub type Kind = club | direct | side | breakaway
pub data Chat { name: Text, kind: Kind, members: List<Person> }
pub data Time { day: Day, minute: Int }

// What someone wrote, with the message and the chat that it first appeared in.
pub data Words { origin: MessageId, chat: ChatId, author: Person, text: Text, meaning: Meaning }

pub data Message {
  key id: MessageId,
  chat: ChatId,
  sender: Person,
  time: Time,
  words: Words,
  copy_of: MessageId?,  // The message that was forwarded to make this one.
}

// What the sender means by it. A forward's words keep their author's meaning, but passing on a
// check-in asks nothing, and passing on an apology isn't saying sorry.
pub fn Message.senders_meaning(self) -> Meaning {
  if @copy_of is none { @words.meaning } else { :chatter }
}

data Delivery { message: Message, audience: List<Person> }

// What a chat has pinned, from the line that announced it until the chat's next such line.
data Pinning { chat: ChatId, line: MessageId, pinned: MessageId? }

// Someone left a chat, before this message or any later one was sent.
data Departure { chat: ChatId, who: Person, next: MessageId }

pub type Messenger {
  pub readonly chats: List<Chat>,
  log: List<Delivery>,
  pinnings: List<Pinning> = [],
  departures: List<Departure> = [],
}
  // A message goes to exactly those who belong to its chat at that moment. Nothing that happens
  // later, such as joining or leaving, changes a message or who has it.
  claim every method {
    keeps_history(old self, self) and delivers_to_members(old self, self)
  }
  // A forward has the very words of an earlier message, which its sender had received.
  claim every id in 0..@log.size { is_true_copy(@log, id) }
  // However many hands it has passed through, it says what its author wrote in the first place.
  claim every id in 0..@log.size { matches_original(@log, id) }
  claim every id in 0..@log.size { @log[id].message.id == id }
  claim every chat in @chats { has_proper_members(chat) }
  claim every method { keeps_chats(old @chats, @chats) }
  // Every pin that there's ever been is of a message that could be pinned in its chat.
  claim every it in @pinnings {
    if it.pinned is some(id) { is_pinnable_in(it.chat, id, @chats, @log) }
  }
  claim every method except [set_pin] { @pinnings == old @pinnings }
  // Someone has stayed since a message for just as long as they're in its chat without a break.
  claim every id, sent in @log {
    sent.message.chat < @chats.size and every who: Person {
      if @has_stayed_since(who, id) { @chats[sent.message.chat].members.has(who) }
    }
  }
  claim every method { follows_stays(old self, self) }
  claim every it in @departures { it.next <= @log.size }

spec fn follows_stays(was: Messenger, now: Messenger) -> Bool {
  every id, sent in now.log {
    every who in now.chats[sent.message.chat].members {
      now.has_stayed_since(who, id) == (id >= was.log.size or was.has_stayed_since(who, id))
    }
  }
}

// Only a side chat has a pin, which is one of its own messages, and not a line from the app.
spec fn is_pinnable_in(chat: ChatId, id: MessageId, chats: [Chat], log: [Delivery]) -> Bool {
  chat < chats.size
    and chats[chat].kind == :side
    and id < log.size
    and log[id].message.chat == chat
    and log[id].message.words.meaning != :notice
}

// A private chat has just two people. You're in the club's chat and every side chat, and never in a
// breakaway.
spec fn has_proper_members(chat: Chat) -> Bool {
  chat.members.all_distinct(member => member) and match chat.kind {
    :direct => chat.members.size == 2
    :club | :side => chat.members.has(:you)
    :breakaway => not chat.members.has(:you)
  }
}

// No chat disappears or turns into another kind, and a private one stays between the same two.
spec fn keeps_chats(was: [Chat], now: [Chat]) -> Bool {
  was.size <= now.size and every id, chat in was {
    now[id].kind == chat.kind and (chat.kind != :direct or now[id].members == chat.members)
  }
}

pub spec fn changes_only_members_of(chat: ChatId, was: [Chat], now: [Chat]) -> Bool {
  was.size == now.size and every id in 0..was.size {
    now[id].name == was[id].name
      and now[id].kind == was[id].kind
      and (id == chat or now[id].members == was[id].members)
  }
}

pub spec fn is_just_between(chat: Chat, one: Person, other: Person) -> Bool {
  chat.kind == :direct
    and every who: Person { chat.members.has(who) == (who == one or who == other) }
}

pub spec fn keeps_history(was: Messenger, now: Messenger) -> Bool {
  was.log.size <= now.log.size and every id in 0..was.log.size { now.log[id] == was.log[id] }
}

spec fn delivers_to_members(was: Messenger, now: Messenger) -> Bool {
  every id in was.log.size..now.log.size {
    sent = now.log[id]
    sent.message.chat < was.chats.size
      and sent.audience == was.chats[sent.message.chat].members
      and sent.audience.has(sent.message.sender)
  }
}

spec fn is_true_copy(log: [Delivery], id: Int) -> Bool {
  message = log[id].message
  if message.copy_of is some(source) {
    source < id
      and message.words == log[source].message.words
      and log[source].audience.has(message.sender)
  } else {
    message.words.author == message.sender
  }
}

spec fn matches_original(log: [Delivery], id: Int) -> Bool {
  words = log[id].message.words
  words.origin <= id
    and log[words.origin].message.copy_of is none
    and log[words.origin].message.words == words
    and log[words.origin].message.sender == words.author
    and log[words.origin].message.chat == words.chat
}

pub fn Messenger.new() -> Messenger { Messenger { chats: [], log: [] } }

pub fn Messenger.message_count(self) -> Size { @log.size }

pub fn Messenger.is_member(self, chat: ChatId, who: Person) -> Bool {
  @chats[chat].members.has(who)
}

pub fn Messenger.message_for(self, who: Person, id: MessageId) -> Message? {
  claim (result is not none) == (id < @log.size and @log[id].audience.has(who))
  claim if result is some(message) { message == @log[id].message }

  delivery = try @log.get(id)
  if delivery.audience.has(who) { delivery.message } else { none }
}

// Whether they've been in a message's chat ever since it was sent.
pub fn Messenger.has_stayed_since(self, who: Person, id: MessageId) -> Bool {
  message = @message_for(who, id) else return false
  not @departures.any(it => it.chat == message.chat and it.who == who and id < it.next)
}

// Everything on one person's phone, oldest first.
pub fn Messenger.inbox(self, who: Person) -> List<Message> {
  claim every message in result {
    any sent in @log { sent.message == message and sent.audience.has(who) }
  }

  claim every sent in @log {
    if sent.audience.has(who) { result.has(sent.message) }
  }

  // They're in the order that they were sent, so none is there twice.
  claim every later in 0..result.size {
    every earlier in 0..later { result[earlier].id < result[later].id }
  }

  @log.filter(sent => sent.audience.has(who)).map(sent => sent.message)
}

pub fn Messenger.open(edit self, take chat: Chat) -> ChatId {
  proved require has_proper_members(chat)
  claim result == old @chats.size and @chats == old @chats + [chat]
  claim @log == old @log

  @chats.push(chat)
  @chats.size - 1
}

// Finds the chat between two people, and opens it if they've never written to each other.
pub fn Messenger.direct_chat(edit self, one: Person, other: Person) -> ChatId {
  require one != other
  claim result < @chats.size and is_just_between(@chats[result], one, other)
  claim if (old @chats).any(chat => is_just_between(chat, one, other)) {
    @chats == old @chats
  } else {
    @chats == old @chats + [@chats[result]]
  }

  claim @log == old @log

  @find_direct(one, other) else @open(Chat { name: "", kind: :direct, members: [one, other] })
}

pub fn Messenger.find_direct(self, one: Person, other: Person) -> ChatId? {
  // Otherwise this would find any private chat of theirs, whoever it's with.
  require one != other
  claim if result is some(found) {
    found < @chats.size and is_just_between(@chats[found], one, other)
  } else {
    every chat in @chats { not is_just_between(chat, one, other) }
  }

  @chats.find_where(
    chat => chat.kind == :direct and chat.members.has(one) and chat.members.has(other)
  )
}

pub fn Messenger.join(edit self, chat: ChatId, who: Person) {
  require @chats[chat].kind != :direct, who != :you
  claim every other: Person {
    @is_member(chat, other) == (other == who or old @is_member(chat, other))
  }

  claim changes_only_members_of(chat, old @chats, @chats) and @log == old @log

  if not @is_member(chat, who) { @chats[chat].members.push(who) }
}

pub fn Messenger.leave(edit self, chat: ChatId, who: Person) {
  require @chats[chat].kind != :direct, who != :you
  claim every other: Person {
    @is_member(chat, other) == (other != who and old @is_member(chat, other))
  }

  claim changes_only_members_of(chat, old @chats, @chats) and @log == old @log

  @chats[chat].members.retain(member => member != who)
  @departures.push(Departure { chat, who, next: @log.size })
}

spec fn is_addressed(message: Message, chat: ChatId, sender: Person, time: Time) -> Bool {
  message.chat == chat and message.sender == sender and message.time == time
}

pub fn Messenger.send(
  edit self,
  chat: ChatId,
  sender: Person,
  time: Time,
  text: Str,
  meaning: Meaning,
) {
  require @is_member(chat, sender)
  claim @log.size == old @log.size + 1
  claim @log.last() is some(sent)
    and is_addressed(sent.message, chat, sender, time)
    and sent.message.copy_of is none
    and sent.message.words.author == sender
    and sent.message.words.text == text
    and sent.message.words.meaning == meaning
  claim @chats == old @chats

  id = @log.size
  words = Words { origin: id, chat, author: sender, text, meaning }
  message = Message { id, chat, sender, time, words, copy_of: none }
  @log.push(Delivery { message, audience: @chats[chat].members })
}

// Returns false, and sends nothing, if the sender never received the message.
pub fn Messenger.forward(
  edit self,
  chat: ChatId,
  sender: Person,
  time: Time,
  source: MessageId,
) -> Bool {
  require @is_member(chat, sender)
  claim result == (old @message_for(sender, source) is not none)
  claim @log.size == old @log.size + (if result { 1 } else { 0 })
  claim if result {
    @log.last() is some(sent)
      and is_addressed(sent.message, chat, sender, time)
      and sent.message.copy_of == source
  }

  claim @chats == old @chats

  original = @message_for(sender, source) else return false
  message = Message { id: @log.size, chat, sender, time, words: original.words, copy_of: source }
  @log.push(Delivery { message, audience: @chats[chat].members })
  true
}

pub fn Messenger.can_pin(self, chat: ChatId, id: MessageId) -> Bool {
  claim result == is_pinnable_in(chat, id, @chats, @log)

  @chats.get(chat)?.kind == :side
    and @log.get(id)?.message is some(it)
    and it.chat == chat
    and it.words.meaning != :notice
}

pub fn Messenger.pin_in(self, chat: ChatId) -> MessageId? {
  claim if result is some(id) { is_pinnable_in(chat, id, @chats, @log) }

  (try @pinnings.last_where(it => it.chat == chat)).pinned
}

// The pin on one person's phone. It's as it stood at the latest message that they got in the chat,
// so someone who's been removed learns of no later one.
pub fn Messenger.pin_for(self, who: Person, chat: ChatId) -> Message? {
  claim if result is some(it) {
    is_pinnable_in(chat, it.id, @chats, @log)
      and @log[it.id].message == it
      and @log[it.id].audience.has(who)
  }

  latest = try @log.find_last_where(it => it.message.chat == chat and it.audience.has(who))
  pinning = try @pinnings.last_where(it => it.chat == chat and it.line <= latest)
  @message_for(who, try pinning.pinned)
}

// Replaces the chat's pin, or with none takes it down. The line that says so doesn't quote the
// message, since there may be members who were added too late to get it.
pub fn Messenger.set_pin(edit self, chat: ChatId, time: Time, pinned: MessageId?) {
  require @is_member(chat, :you)
  require if pinned is some(id) { @can_pin(chat, id) }
  claim @pin_in(chat) == pinned
  claim every other: ChatId { other == chat or @pin_in(other) == (old self).pin_in(other) }
  claim @log.size == old @log.size + 1
  claim @log.last() is some(sent)
    and is_addressed(sent.message, chat, :you, time)
    and sent.message.words.meaning == :notice
  claim @chats == old @chats

  line = @log.size
  text = if pinned is none { "You unpinned a message" } else { "You pinned a message" }
  @send(chat, :you, time, text, :notice)
  @pinnings.push(Pinning { chat, line, pinned })
}
