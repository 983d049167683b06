// How one message changes the mind of one neighbor who has received it.
import ./favors { favor_of }
import ./issues { issue_of }
import ./meaning { ChatId, Day, Grievance, Meaning, MessageId }
import ./messenger { Chat, Message, Words }
import ./mind { Mind, has_same_ties, unsettles_nothing }
import ./people { Neighbor }

// In a chat with more neighbors than this, nobody feels spoken to in person, or grows closer.
pub const intimate_size = 8

// One neighbor, reading one message.
data Reading {
  reader: Neighbor,
  is_firsthand: Bool,
  crowd: Int,    // How many neighbors are in the chat.
  repeats: Int,  // How often the reader has had the same thing from you before.
}

// Only these can change what their reader thinks of another neighbor.
pub spec fn can_sway(meaning: Meaning) -> Bool { meaning is :praise(_) | :jab(_) | :plot(_) }

pub fn react(edit mind: Mind, reader: Neighbor, message: Message, chats: [Chat]) {
  claim can_sway(message.words.meaning) or has_same_ties(old mind, mind)
  claim unsettles_nothing(old mind, mind)

  words = message.words
  if leaked_author(message, chats) is some(author) {
    resent_leak(edit mind, reader, author, words.origin)
  }

  // The same words only count once, however many people forward them.
  if mind.has_heard(words) { return }
  reading = Reading {
    reader,
    is_firsthand: message.copy_of is none,
    crowd: chats[message.chat].members.count(member => member != :you),
    repeats: mind.heard.count(heard => heard.author == :you and heard.meaning == words.meaning),
  }

  mind.heard.push(words)

  // A forward gives away the side chat that it came from.
  if not reading.is_firsthand and chats[words.chat].kind == :side {
    feel_left_out(edit mind, reader, words.chat)
  }

  match words.author {
    :you => react_to_you(edit mind, reading, words.meaning)
    :neighbor(author) if author != reader =>
      react_to_neighbor(edit mind, reader, author, words.meaning, chats)
    else => {}
  }
}

// What a slight costs this neighbor, if it would cost most people `usual`.
pub fn sting(who: Neighbor, usual: Int) -> Int {
  match who.nature {
    :touchy => usual * 3 / 2
    :loyal | :easygoing => usual / 2
    else => usual
  }
}

// This does nothing to someone who has been in the chat, since `Mind.come_into` has ruled it out.
pub fn feel_left_out(edit mind: Mind, who: Neighbor, chat: ChatId) {
  mind.resent(:left_out(chat), sting(who, 8))
}

// What a reader speaks up about, when these words have just given them a fresh grievance. A dig
// that upsets them comes before the chat that it gave away, even if it isn't the first such dig.
pub fn sore_point(reader: Neighbor, words: Words, fresh: Grievance) -> Grievance {
  match words.meaning {
    :jab(target) if words.author == :you and reader.cares_about(target) => :mocked(target)
    else => fresh
  }
}

// Whose words this shows in the hands of someone outside the chat of yours that they were said in.
// They can only have got out through you, whoever has forwarded them since.
pub fn leaked_author(message: Message, chats: [Chat]) -> Neighbor? {
  author = message.words.author
  insiders = chats[message.words.chat].members
  if message.chat == message.words.chat or not insiders.has(:you) { return none }
  has_outsider = chats[message.chat].members.any(who => who != author and not insiders.has(who))
  if has_outsider { author.as_neighbor() } else { none }
}

fn resent_leak(edit mind: Mind, reader: Neighbor, author: Neighbor, origin: MessageId) {
  if mind.known_leaks.has(origin) { return }
  mind.known_leaks.push(origin)
  if reader == author or reader.close_friends().has(author) {
    mind.resent_afresh(:leaked(author), sting(reader, if reader == author { 20 } else { 8 }))
  }
}

fn react_to_you(edit mind: Mind, reading: Reading, meaning: Meaning) {
  reader = reading.reader
  match meaning {
    :opened => feel_included(edit mind, reading)
    :added(who) if who == reader => feel_included(edit mind, reading)
    :removed(who) if who == reader => mind.resent_afresh(:removed(who), sting(reader, 20))
    :removed(who) if reader.cares_about(who) => mind.resent(:removed(who), sting(reader, 6))
    :ruling(day, choice) => hear_ruling(edit mind, reader, day, choice)
    :promise(day, _) => {
      mind.warm_to_you(reading.in_person(14))
      check_promise(edit mind, reader, day)
    }
    :kindness => mind.warm_to_you(reading.in_person(12))
    :rebuff => mind.warm_to_you(-sting(reader, reading.in_person(3)))
    :check_in => mind.warm_to_you(reading.in_person(3))
    :invitation if reading.is_intimate() => {
      mind.warm_to_you(reading.worn(3))
      mind.is_invited = true
    }
    :praise(who) => hear_praise(edit mind, reading, who)
    :jab(who) => hear_jab(edit mind, reading, who)
    :handover(who) if who == reader => accept_lead(edit mind, reading)
    :apology(grievance) => hear_apology(edit mind, reading, grievance)
    else => {}
  }
}

// Nice things wear thin. The second is worth half as much, and the third a third.
fn Reading.worn(self, gain: Int) -> Int { gain / (1 + @repeats) }

fn Reading.is_intimate(self) -> Bool { @is_firsthand and @crowd <= intimate_size }

fn Reading.in_person(self, gain: Int) -> Int {
  if @is_intimate() { @worn(gain) } else { 0 }
}

// The smaller the chat, and the fewer they've been asked into before, the more it means.
fn feel_included(edit mind: Mind, reading: Reading) {
  if not reading.is_firsthand { return }
  mind.welcomes += 1
  mind.warm_to_you(max(1, (14 - reading.crowd) / mind.welcomes))
}

fn hear_ruling(edit mind: Mind, reader: Neighbor, day: Day, choice: Size) {
  ruling = issue_of(day).rulings[choice]
  if ruling.pleases.has(reader.circle) { mind.warm_to_you(5) }
  if ruling.upsets == reader.circle and reader.nature != :easygoing {
    mind.resent(:overruled(day), sting(reader, 10))
  }

  check_promise(edit mind, reader, day)
}

// It takes both the promise and the ruling to see that you broke your word, in either order.
fn check_promise(edit mind: Mind, reader: Neighbor, day: Day) {
  promised = promise_heard(mind, day) else return
  if not mind.heard.any(
    heard => heard.meaning is :ruling(ruled, choice) and ruled == day and choice != promised
  ) {
    return
  }

  if reader.cares_about(favor_of(day - 1).asker) {
    mind.resent(:broken_promise(day), sting(reader, 12))
  } else {
    mind.warm_to_you(-3)
  }
}

pub fn promise_heard(mind: Mind, day: Day) -> Size? {
  for heard in mind.heard {
    if heard.meaning is :promise(due, choice) and due == day { return choice }
  }

  none
}

fn hear_praise(edit mind: Mind, reading: Reading, praised: Neighbor) {
  reader = reading.reader
  if reader == praised { return mind.warm_to_you(reading.worn(12)) }
  mind.warm_to(praised, reading.worn(6))
  if reader.cares_about(praised) {
    mind.warm_to_you(reading.worn(2))
  } else if reader.nature == :proud {
    mind.warm_to_you(-2)
  }
}

// In a small chat, a jab is a confidence that draws people to you and turns them against its
// target.
fn hear_jab(edit mind: Mind, reading: Reading, target: Neighbor) {
  reader = reading.reader
  if reader.cares_about(target) {
    mind.resent_afresh(:mocked(target), sting(reader, if reader == target { 22 } else { 10 }))
  } else if reading.is_intimate() {
    mind.warm_to_you(reading.worn(10))
    mind.warm_to(target, -15)
  } else {
    mind.warm_to_you(-4)
  }
}

// Being trusted with the club makes up for everything, the first time.
fn accept_lead(edit mind: Mind, reading: Reading) {
  mind.warm_to_you(reading.worn(16))
  if reading.repeats > 0 { return }
  for grievance in copy mind.grievances { mind.settle(grievance) }
}

// An apology to a crowd still counts, but to the bystanders it looks like dithering.
fn hear_apology(edit mind: Mind, reading: Reading, grievance: Grievance) {
  if mind.holds(grievance) {
    mind.hear_apology(grievance, if reading.is_intimate() { 7 } else { 2 })
  } else if reading.crowd > intimate_size {
    mind.warm_to_you(-2)
  }
}

fn react_to_neighbor(
  edit mind: Mind,
  reader: Neighbor,
  author: Neighbor,
  meaning: Meaning,
  chats: [Chat],
) {
  match meaning {
    :jab(target) => mind.warm_to(author, if reader.cares_about(target) { -25 } else { -8 })
    // A speech against someone's own good fortune passes them by, and being in a chat is one. A
    // former member has lost that, so they listen like anyone else. They can't take on the
    // grievance, but the arms below still change what they think of the founder.
    :plot(:left_out(chat)) if chats[chat].members.has(:neighbor(reader)) => {}
    :plot(:favored(who)) if who == reader => {}
    :plot(:overruled(day)) if got_their_way(mind, reader, day) => {}
    // A plot wins over those who already doubt you, and puts off everyone else.
    :plot(grievance) if mind.holds(grievance) or mind.goodwill() < 45 => {
      mind.resent(grievance, 2)
      mind.warm_to(author, if mind.trust_in(author) < 60 { 20 } else { 2 })
    }
    :plot(_) => mind.warm_to(author, -10)
    else => {}
  }
}

fn got_their_way(mind: Mind, who: Neighbor, day: Day) -> Bool {
  mind.heard.any(
    heard => heard.meaning is :ruling(ruled, choice)
      and ruled == day
      and issue_of(day).rulings[choice].pleases.has(who.circle)
  )
}
