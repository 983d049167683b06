// The neighbors and their phones. Whatever is sent through here is read at once by those it
// reaches.
import random
import ./breakaways { Breakaway }
import ./meaning { ChatId, Grievance, Meaning, MessageId }
import ./messenger {
  Chat, Messenger, Time, changes_only_members_of, is_just_between, keeps_history,
}
import ./mind { Minds, is_in_on, keeps_ties }
import ./numbers {
  Number, Refusal, adds_to_no_cast, largest_cast, last_day_to_start, nights_needed, smallest_cast,
}
import ./people { Neighbor, Person }
import ./reactions { can_sway, intimate_size, sting }
import ./wording

pub const main_chat: ChatId = 0
pub const morning = 8 * 60 + 30

// The trust that it costs most people to have their number dropped.
const letdown = 8

// A message that's waiting for your answer.
pub data Question { id: MessageId, chat: ChatId, asker: Neighbor, meaning: Meaning }

// Other files can read the chats, the breakaways and the numbers, but only the methods here can
// change them.
pub type Club {
  pub readonly messenger: Messenger,
  pub readonly breakaways: List<Breakaway> = [],
  pub readonly numbers: List<Number> = [],  // All of the season's, in the order that they began.
  pub minds: Minds,
  pub time: Time,
  pub luck: random.Rng,
  pub questions: List<Question> = [],
  pub first_fresh: MessageId = 0,  // Nobody has had the chance to forward this or a later message.
}
  claim @messenger.chats.get(main_chat)?.kind == :club
  // Each breakaway has a chat of its own, and nobody is in two.
  claim every it in @breakaways {
    it.chat < @messenger.chats.size and @messenger.chats[it.chat].kind == :breakaway
  }
  claim @breakaways.all_distinct(it => it.chat)
  claim every one in @breakaways {
    every other in @breakaways {
      one.chat == other.chat
        or share_nobody(@messenger.chats[one.chat], @messenger.chats[other.chat])
    }
  }
  // Nobody is left behind in a breakaway that has been forgotten.
  claim every id, chat in @messenger.chats {
    chat.kind != :breakaway or chat.members.is_empty() or any it in @breakaways { it.chat == id }
  }
  claim every method { keeps_history(old @messenger, @messenger) }
  // Founding and admitting, which have claims of their own, are the only ways into a breakaway.
  claim every method except [found, admit] {
    adds_to_no_breakaway(old @messenger.chats, @messenger.chats)
  }
  // A chat has one number at most, and nobody is in two casts.
  claim @numbers.all_distinct(it => it.chat)
  claim every one in @numbers {
    every other in @numbers { one.chat == other.chat or share_no_cast(one, other) }
  }
  // A cast is always in its chat, and never grows. So each of them has been there since it began.
  claim every it in @numbers { is_cast_from(it, @messenger.chats) }
  claim every method { adds_to_no_cast(old @numbers, @numbers) }
  claim every method except [put_on] { @numbers.size == old @numbers.size }

spec fn share_no_cast(one: Number, other: Number) -> Bool {
  one.progress != :rehearsing
    or other.progress != :rehearsing
    or every who in one.cast { not other.cast.has(who) }
}

spec fn is_cast_from(number: Number, chats: [Chat]) -> Bool {
  number.chat < chats.size
    and chats[number.chat].kind == :side
    and every who in number.cast { chats[number.chat].members.has(:neighbor(who)) }
}

spec fn share_nobody(one: Chat, other: Chat) -> Bool {
  every member in one.members { not other.members.has(member) }
}

spec fn adds_to_no_breakaway(was: [Chat], now: [Chat]) -> Bool {
  every id, chat in now {
    if chat.kind == :breakaway {
      id < was.size
        and was[id].kind == :breakaway
        and every member in chat.members { was[id].members.has(member) }
    }
  }
}

pub fn Club.new(seed: Int) -> Club {
  var members: List<Person> = [:you]
  for who in Neighbor.all { members.push(:neighbor(who)) }

  var messenger = Messenger()
  _ = messenger.open(Chat { name: "Parking Lot Dancers", kind: :club, members })
  Club { messenger, minds: Minds(), time: Time { day: 1, minute: morning }, luck: random.new(seed) }
}

pub fn Club.neighbors_in(self, chat: ChatId) -> List<Neighbor> {
  claim every who: Neighbor {
    result.has(who) == @messenger.chats[chat].members.has(:neighbor(who))
  }

  claim result.all_distinct(who => who)
  claim result.size == @messenger.chats[chat].members.count(member => member != :you)

  @messenger.chats[chat].members.filter_map(member => member.as_neighbor())
}

pub fn Club.chat_with(edit self, who: Neighbor) -> ChatId {
  claim is_just_between(@messenger.chats[result], :you, :neighbor(who))

  @messenger.direct_chat(:you, :neighbor(who))
}

pub fn Club.chat_between(edit self, one: Neighbor, other: Neighbor) -> ChatId {
  claim is_just_between(@messenger.chats[result], :neighbor(one), :neighbor(other))

  @messenger.direct_chat(:neighbor(one), :neighbor(other))
}

pub fn Club.say(edit self, chat: ChatId, sender: Person, text: Str, meaning: Meaning = :chatter) {
  claim @messenger.message_for(sender, old @messenger.message_count()) is some(sent)
    and (sent.chat, sent.sender, sent.words.author) == (chat, sender, sender)
    and sent.words.text == text
  claim can_sway(meaning) or keeps_ties(old @minds, @minds)

  id = @messenger.message_count()

  // allow(slow-guard): a chat has at most 31 members.
  @messenger.send(chat, sender, @time, text, meaning)
  @let_everyone_read(id)
}

pub fn Club.ask(edit self, chat: ChatId, asker: Neighbor, text: Str, meaning: Meaning) {
  @questions.push(Question { id: @messenger.message_count(), chat, asker, meaning })
  @say(chat, :neighbor(asker), text, meaning)
}

pub fn Club.forward(edit self, chat: ChatId, sender: Person, source: MessageId) {
  claim @messenger.message_for(sender, old @messenger.message_count()) is some(sent)
    and (sent.chat, sent.sender) == (chat, sender)
    and sent.copy_of == source

  id = @messenger.message_count()

  // allow(slow-guard): a chat has at most 31 members.
  if not @messenger.forward(chat, sender, @time, source) {
    panic("the sender never had that message")
  }

  @let_everyone_read(id)
}

// Nobody reacts to the line that this leaves.
pub fn Club.set_pin(edit self, chat: ChatId, pinned: MessageId?) {
  claim @messenger.pin_in(chat) == pinned
  claim identical(self, Club { ..old self, messenger: @messenger })

  @messenger.set_pin(chat, @time, pinned)
}

fn Club.let_everyone_read(edit self, id: MessageId) {
  // Nobody reacts to a message that isn't on their own phone.
  claim before reactions.react(_, who, seen, _) {
    any Messenger.message_for(_, asker, _) returned found {
      asker == :neighbor(who) and found == seen
    }
  }

  spec is_neutral = every who: Person {
    if (old @messenger).message_for(who, id) is some(it) { not can_sway(it.words.meaning) }
  }

  claim if is_neutral { keeps_ties(old @minds, @minds) }

  for reader in Neighbor.all {
    invariant if is_neutral { keeps_ties(old @minds, @minds) }

    message = @messenger.message_for(:neighbor(reader), id) else continue
    reactions.react(edit @minds.of(reader), reader, message, @messenger.chats)
  }
}

// The number is written out, so that a slip in a constant can't change the promise too.
spec fn is_crowd(chat: Chat) -> Bool { chat.members.count(member => member != :you) > 8 }

pub fn Club.open_side_chat(edit self, name: Str, guests: [Neighbor]) -> ChatId {
  claim every who: Neighbor {
    @messenger.chats[result].members.has(:neighbor(who)) == guests.has(who)
  }

  claim every who in guests { is_in_on(@minds.of(who), result) }
  claim if is_crowd(@messenger.chats[result]) { keeps_ties(old @minds, @minds) }

  chat = @messenger.open(Chat { name, kind: :side, members: [:you] })
  @bring_in(chat, guests)
  @say(chat, :you, "Just us in here. You're the ones I can really talk to.", :opened)
  chat
}

pub fn Club.add(edit self, chat: ChatId, guest: Neighbor) {
  claim every who: Person {
    @messenger.is_member(chat, who)
      == (who == :neighbor(guest) or old @messenger.is_member(chat, who))
  }

  claim is_in_on(@minds.of(guest), chat)
  claim if is_crowd(@messenger.chats[chat]) { keeps_ties(old @minds, @minds) }

  @bring_in(chat, [guest])
  @say(chat, :you, "I've added {guest.label}, who should have been here all along.", :added(guest))
}

pub fn Club.remove(edit self, chat: ChatId, who: Neighbor) {
  claim every other: Person {
    @messenger.is_member(chat, other)
      == (other != :neighbor(who) and old @messenger.is_member(chat, other))
  }

  @say(chat, :you, "{who.label}, I'm taking you off this chat.", :removed(who))
  @leave(chat, who)

  // If a question that they leave behind goes unanswered, no speech can make them mind that.
  for question in @questions {
    if question.chat == chat { @minds.of(who).rule_out(:ignored(question.asker)) }
  }
}

pub fn Club.leave(edit self, chat: ChatId, who: Neighbor) {
  claim every other: Person {
    @messenger.is_member(chat, other)
      == (other != :neighbor(who) and old @messenger.is_member(chat, other))
  }

  @messenger.leave(chat, :neighbor(who))
  at = @numbers.find_where(it => it.chat == chat) else return
  is_the_end = @numbers[at].holds(who) and not @numbers[at].can_spare(who)
  @numbers[at].cast.retain(member => member != who)
  if is_the_end { @drop(chat) }
}

// The newcomers and the members grow closer, if the chat is small once they're all in it.
fn Club.bring_in(edit self, chat: ChatId, newcomers: [Neighbor]) {
  require @messenger.chats[chat].kind == :side
  claim every who: Person {
    @messenger.is_member(chat, who)
      == (old @messenger.is_member(chat, who) or (who is :neighbor(it) and newcomers.has(it)))
  }

  claim if is_crowd(@messenger.chats[chat]) { keeps_ties(old @minds, @minds) }

  // This is the only way into a side chat, so nobody who has been in one resents it as a secret.
  claim every who in newcomers { is_in_on(@minds.of(who), chat) }

  for at, guest in newcomers {
    invariant every who in newcomers[..at] { is_in_on(@minds.of(who), chat) }

    @messenger.join(chat, :neighbor(guest))
    @minds.of(guest).settle(:left_out(chat))
    @minds.of(guest).rule_out(:left_out(chat))
  }

  members = @neighbors_in(chat)
  if members.size > intimate_size { return }
  for who in members {
    for other in members {
      if newcomers.has(who) or newcomers.has(other) { @minds.of(who).draw_close_to(other) }
    }
  }
}

// Those who aren't in any breakaway.
pub fn Club.unattached(self) -> List<Neighbor> {
  claim every who in result {
    every it in @breakaways { not @messenger.chats[it.chat].members.has(:neighbor(who)) }
  }

  Neighbor.all.filter(who => @is_unattached(who))
}

fn Club.is_unattached(self, who: Neighbor) -> Bool {
  not @breakaways.any(it => @messenger.is_member(it.chat, :neighbor(who)))
}

// Returns the new chat, if enough people would follow.
pub fn Club.found(edit self, founder: Neighbor, grievance: Grievance, name: Str) -> ChatId? {
  spec was = old self
  claim if result is some(chat) {
    chat == was.messenger.chats.size
      and @messenger.chats == was.messenger.chats + [@messenger.chats[chat]]
      and @breakaways.last() is some(made)
      and @breakaways == was.breakaways + [made]
      and (made.chat, made.founder, made.grievance) == (chat, founder, grievance)
      and @messenger.chats[chat].members.size >= 3
      and @messenger.chats[chat].members.has(:neighbor(founder))
      and every member in @messenger.chats[chat].members {
        member is :neighbor(who) and has_cause(was.minds, who, made)
      }
  } else {
    @messenger.chats == was.messenger.chats and @breakaways == was.breakaways
  }

  claim identical(@minds, was.minds)

  made = try breakaways.found(edit @messenger, @minds, founder, grievance, @unattached(), name)
  @breakaways.push(made)
  made.chat
}

// Returns whether they joined.
pub fn Club.admit(edit self, breakaway: Breakaway, who: Neighbor) -> Bool {
  require @breakaways.has(breakaway)
  spec was = old self
  claim if result {
    has_cause(was.minds, who, breakaway)
      and changes_only_members_of(breakaway.chat, was.messenger.chats, @messenger.chats)
      and every member in @messenger.chats[breakaway.chat].members {
        member == :neighbor(who) or was.messenger.chats[breakaway.chat].members.has(member)
      }
  } else {
    @messenger.chats == was.messenger.chats
  }

  claim identical(@minds, was.minds) and @breakaways == was.breakaways

  @is_unattached(who) and breakaway.admit(edit @messenger, @minds, who)
}

spec fn has_cause(minds: Minds, who: Neighbor, breakaway: Breakaway) -> Bool {
  minds.of(who).grievances.has(breakaway.grievance)
    and minds.of(who).trust_in(breakaway.founder) >= 60
}

// Forgets the breakaways that everyone has left.
pub fn Club.disband_empty(edit self) {
  @breakaways = @breakaways.filter(it => not @messenger.chats[it.chat].members.is_empty())
}

pub fn Club.number_in(self, chat: ChatId) -> Number? { @numbers.first_where(it => it.chat == chat) }

// The number that they're rehearsing.
pub fn Club.number_of(self, who: Neighbor) -> Number? { @numbers.first_where(it => it.holds(who)) }

// The reasons that nothing can mend come first.
pub fn Club.refusal_of_number(self, chat: ChatId) -> Refusal? {
  // The figures are written out, so that a slip in a constant can't change the promise too.
  spec present = @messenger.chats[chat].members
  claim if chat < @messenger.chats.size {
    (result is none)
      == (@time.day <= 7
        and 3 <= present.count(member => member != :you) <= 8
        and every it in @numbers {
          it.chat != chat
            and (it.progress != :rehearsing
              or every who in it.cast { not present.has(:neighbor(who)) })
        })
  }

  if @number_in(chat) is not none { return :has_had_one }
  if @time.day > last_day_to_start { return :too_late }

  members = @neighbors_in(chat)
  if not (smallest_cast <= members.size <= largest_cast) { return :wrong_size(members.size) }
  busy = members.filter(who => @number_of(who) is not none)
  if busy.is_empty() { none } else { :already_cast(busy) }
}

pub fn Club.put_on(edit self, chat: ChatId, captain: Neighbor) {
  require @messenger.chats[chat].kind == :side, @messenger.is_member(chat, :neighbor(captain))
  require @refusal_of_number(chat) is none
  claim @numbers.size == old @numbers.size + 1
  claim @numbers.last() is some(made)
    and (made.chat, made.captain, made.progress) == (chat, captain, :rehearsing)
    and every who: Neighbor {
      made.cast.has(who) == @messenger.is_member(chat, :neighbor(who))
    }

  @numbers.push(Number { chat, captain, cast: @neighbors_in(chat), last_called: @time.day })
  @call(chat)
  @say(chat, :you, wording.casting(captain), :casting(captain))
}

// It's this that coaxes the cast out, and not its message, so a forwarded copy calls nobody.
pub fn Club.call(edit self, chat: ChatId) {
  claim every who: Neighbor {
    @minds.of(who).trust_in_you == (old @minds).of(who).trust_in_you
  }

  at = @rehearsing_in(chat)
  @numbers[at].last_called = @time.day
  for who in @numbers[at].cast { @minds.of(who).is_invited = true }
}

pub fn Club.count_night(edit self, chat: ChatId) {
  at = @rehearsing_in(chat)
  @numbers[at].nights += 1
  if @numbers[at].nights == nights_needed { @numbers[at].progress = :shown }
}

pub fn Club.drop(edit self, chat: ChatId) {
  claim @messenger.chats == old @messenger.chats

  at = @rehearsing_in(chat)
  @numbers[at].progress = :dropped
  @questions.retain(it => it.chat != chat or it.meaning != :whether_to_meet)

  (cast, grievance) = (copy @numbers[at].cast, Grievance.dropped(chat))
  for who in cast { @minds.of(who).resent(grievance, sting(who, letdown)) }
  sorest = cast.min_by(who => @minds.of(who).goodwill()) else panic("a cast leaves one at a time")
  text = wording.complaint(sorest, grievance, @messenger.chats)
  @say(chat, :neighbor(sorest), text, :complaint(grievance))
}

// Where the chat's number is in `numbers`.
fn Club.rehearsing_in(self, chat: ChatId) -> Size {
  @numbers.find_where(it => it.chat == chat and it.progress == :rehearsing)
    else panic("the chat isn't rehearsing a number")
}
