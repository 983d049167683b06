// The season that most tests of numbers start from, with seed 1.
import ./club { main_chat }
import ./meaning { ChatId, Grievance }
import ./moves { Move }
import ./people { Neighbor }
import ./season { Season }

pub const the_four: List<Neighbor> = [:rico, :carmen, :hana, :omar]
pub const us: ChatId = 2

pub fn send(edit game: Season, move: Move) { expect game.play(:send(move)) }

// Gives the club's question its first answer, and the private one its brush-off.
pub fn begin_day(edit game: Season) {
  for question in game.club.questions.reversed() {
    if question.chat == main_chat { send(edit game, :answer(question.id, 0)) }
    if question.meaning is :favor(_) {
      lines = moves.answers(game.club, question)
      choice = lines.find_where(it => it.meaning == :rebuff) else 0
      send(edit game, :answer(question.id, choice))
    }
  }
}

pub fn start_chat(edit game: Season, name: Str, guests: [Neighbor]) -> ChatId {
  chat = game.club.messenger.chats.size
  send(edit game, :start_chat(name, guests))
  chat
}

// Day 1, just after "Us" has put on its number.
pub fn opening(captain: Neighbor = :hana) -> Season {
  var game = Season(1)
  begin_day(edit game)
  expect start_chat(edit game, "Us", the_four) == us
  send(edit game, :put_on(us, captain))
  game
}

pub fn call(edit game: Season, chat: ChatId = us) { answer_captain(edit game, chat, 0) }

pub fn drop(edit game: Season, chat: ChatId = us) { answer_captain(edit game, chat, 1) }

fn answer_captain(edit game: Season, chat: ChatId, choice: Size) {
  question = game.club.questions.first_where(it => it.chat == chat) else panic("nobody asked")
  send(edit game, :answer(question.id, choice))
}

pub fn dance(edit game: Season) { expect game.play(:go_dancing) }

pub fn next_day(edit game: Season) {
  if game.phase == :daytime { dance(edit game) }
  expect game.play(:sleep)
  begin_day(edit game)
}

pub fn on_day_two(captain: Neighbor = :hana) -> Season {
  var game = opening(captain: captain)
  next_day(edit game)
  game
}

pub fn trust_of(game: Season, people: [Neighbor]) -> List<Int> {
  people.map(who => Int(game.club.minds.of(who).trust_in_you))
}

pub fn holders(game: Season, grievance: Grievance) -> List<Neighbor> {
  Neighbor.all.filter(who => game.club.minds.of(who).holds(grievance))
}

// Who's waiting for an answer in "Us".
pub fn askers(game: Season) -> List<Neighbor> {
  game.club.questions.filter(it => it.chat == us).map(it => it.asker)
}
