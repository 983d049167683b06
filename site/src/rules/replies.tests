import ./club { main_chat }
import ./playing { answer_in, last_word, send, sent_by, trust_of }
import ./season { Season }

// Sends a message of yours, and gives the meanings and the texts of the replies.
fn replies_to(edit club: Club, chat: ChatId, meaning: Meaning) -> List<(Meaning, Text)> {
  before = standings(club.minds)
  club.say(chat, :you, "…", meaning)
  first = club.messenger.message_count()
  sent = club.messenger.message_for(:you, first - 1) else panic("you sent it")
  write_back(edit club, sent, before)
  club.messenger.inbox(:you)
    .filter(it => it.id >= first)
    .map(it => (it.words.meaning, it.words.text))
}

test "a ruling draws one thank-you and one complaint" (seed: u8) {
  var club = Club(seed)
  expect replies_to(edit club, main_chat, :ruling(1, 0)).map(it => it.0)
    == [:chatter, :complaint(:overruled(1))]
}

test "asking in private brings out every grievance, and asking the whole club only one" {
  var club = Club(1)
  club.minds.of(:suki).resent(:ignored(:suki), 0)
  club.minds.of(:suki).resent(:mocked(:dev), 0)
  chat = club.chat_with(:suki)
  expect replies_to(edit club, chat, :check_in).map(it => it.1) == [
    "I felt a bit bad about being left on read. Sorry to bring it up.",
    "I felt a bit bad about that dig at Dev. Sorry to bring it up.",
  ]
  expect replies_to(edit club, main_chat, :check_in).size == 1
}

test "only someone who means to come accepts an invitation" {
  (cost, reply) =
    each((20, "Oh. Yes. I'll be there."), (50, "Not tonight. It's going to take more than that."))
  var club = Club(1)
  club.minds.of(:suki).resent(:ignored(:suki), cost)
  chat = club.chat_with(:suki)
  expect replies_to(edit club, chat, :invitation).map(it => it.1) == [reply]
}

test "a forwarded check-in asks nothing, so Carmen only opens up when she gets one of her own" {
  var game = Season(1)
  answer_in(edit game, main_chat, 0)
  check_in = sent_by(edit game, :say(:direct(:lou), :check_in))
  expect last_word(game, :lou) == "Nothing's wrong here. Nice to be asked, though."

  forwarded = sent_by(edit game, :forward(check_in, :direct(:carmen)))
  expect game.club.messenger.inbox(:you).last()?.id == forwarded
  expect trust_of(game, [:carmen]) == [37]

  send(edit game, :say(:direct(:carmen), :check_in))
  expect trust_of(game, [:carmen]) == [38]
  expect last_word(game, :carmen)
    == "I'm not upset about the opening song. It's fine. It's completely fine."
}
