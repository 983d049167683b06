// The seasons that most tests of pins start from, with seed 1.
import ./meaning { ChatId, Meaning, MessageId }
import ./moves { Move }
import ./season { Season }
import ./troupers { begin_day, send, start_chat, the_four, us }

pub const praise = "I don't know what this club would do without Rico."
pub const carmens_greeting = "I got picked?? I never get picked."

// Day 1, just after "Us" has been started.
pub fn with_us() -> Season {
  var game = Season(1)
  begin_day(edit game)
  expect start_chat(edit game, "Us", the_four) == us
  game
}

// Returns the message that the move sent.
pub fn sent_by(edit game: Season, move: Move) -> MessageId {
  id = game.club.messenger.message_count()
  send(edit game, move)
  id
}

pub fn say_and_pin(edit game: Season, meaning: Meaning, chat: ChatId = us) {
  id = sent_by(edit game, :say(:group(chat), meaning))
  send(edit game, :pin(chat, id))
}

// Day 1, just after your praise of Rico has been pinned in "Us".
pub fn with_praise_pinned() -> Season {
  var game = with_us()
  say_and_pin(edit game, :praise(:rico))
  game
}

// The latest message on your phone with these words.
pub fn id_of(game: Season, text: Str) -> MessageId {
  game.club.messenger.inbox(:you).last_where(it => it.words.text == text)?.id
    else panic("nobody wrote that")
}
