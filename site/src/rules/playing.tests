// The steps that tests take in any season, and what they ask about it.
import ./club { Club, main_chat }
import ./meaning { ChatId, Grievance, Meaning, MessageId }
import ./moves { Move }
import ./people { Neighbor }
import ./season { Season }

pub fn send(edit game: Season, move: Move) { expect game.play(:send(move)) }

// Returns the message that the move sent.
pub fn sent_by(edit game: Season, move: Move) -> MessageId {
  id = game.club.messenger.message_count()
  send(edit game, move)
  id
}

// Answers the earliest question that's waiting in this chat.
pub fn answer_in(edit game: Season, chat: ChatId, choice: Size) {
  question = game.club.questions.first_where(it => it.chat == chat) else panic("nobody asked")
  send(edit game, :answer(question.id, choice))
}

// The usual start to a day, which gives the club's question its first answer, and the private one
// its brush-off.
pub fn begin_day(edit game: Season) {
  for question in game.club.questions.reversed() {
    if question.chat == main_chat { send(edit game, :answer(question.id, 0)) }
    if question.meaning is :favor(_) {
      lines = moves.answers(game.club, question)
      choice = lines.find_where(it => it.meaning == :rebuff) else 0
      send(edit game, :answer(question.id, choice))
    }
  }
}

pub fn start_chat(edit game: Season, name: Str, guests: [Neighbor]) -> ChatId {
  chat = game.club.messenger.chats.size
  send(edit game, :start_chat(name, guests))
  chat
}

pub fn call(edit game: Season, chat: ChatId) { answer_in(edit game, chat, 0) }

pub fn drop(edit game: Season, chat: ChatId) { answer_in(edit game, chat, 1) }

pub fn say_and_pin(edit game: Season, chat: ChatId, meaning: Meaning) {
  id = sent_by(edit game, :say(:group(chat), meaning))
  send(edit game, :pin(chat, id))
}

pub fn dance(edit game: Season) { expect game.play(:go_dancing) }

// Plays on to the next morning, and answers nothing there.
pub fn next_morning(edit game: Season) {
  if game.phase == :daytime { dance(edit game) }
  expect game.play(:sleep)
}

// Plays on to the next morning, and gives it the usual start.
pub fn next_day(edit game: Season) {
  next_morning(edit game)
  begin_day(edit game)
}

// A neighbor's trust in you.
pub fn trust(club: Club, who: Neighbor) -> Int { club.minds.of(who).trust_in_you }

pub fn trust_of(game: Season, people: [Neighbor]) -> List<Int> {
  people.map(who => trust(game.club, who))
}

pub fn holders(game: Season, grievance: Grievance) -> List<Neighbor> {
  Neighbor.all.filter(who => game.club.minds.of(who).holds(grievance))
}

// Who's waiting for an answer in this chat.
pub fn askers(game: Season, chat: ChatId) -> List<Neighbor> {
  game.club.questions.filter(it => it.chat == chat).map(it => it.asker)
}

pub fn is_challenged_by(game: Season, who: Neighbor) -> Bool {
  game.club.questions.any(it => it.asker == who and it.meaning is :complaint(_))
}

// The latest message on your phone with these words.
pub fn id_of(game: Season, text: Str) -> MessageId {
  game.club.messenger.inbox(:you).last_where(it => it.words.text == text)?.id
    else panic("nobody wrote that")
}

pub fn private_chat(game: Season, who: Neighbor) -> ChatId {
  game.club.messenger.find_direct(:you, :neighbor(who)) else panic("you two have never written")
}

// The latest message in your private chat with this neighbor.
pub fn last_word(game: Season, who: Neighbor) -> Text? {
  chat = private_chat(game, who)
  game.club.messenger.inbox(:you).last_where(it => it.chat == chat)?.words.text
}
