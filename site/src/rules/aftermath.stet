// All that follows a move of yours, in the order that it happens.
import ./challenges
import ./club { Club, main_chat }
import ./favors { favor_of }
import ./grapevine
import ./meaning { Day }
import ./moves { Move }
import ./replies

// Makes a move that's allowed, and lets the neighbors respond to it.
pub fn play_out(edit club: Club, move: Move, is_battery_flat: Bool) {
  before = replies.standings(club.minds)
  first = club.messenger.message_count()
  moves.make(edit club, move)

  // A pin stirs nothing. Nobody writes back, and any gossip that's on its way waits.
  if move is :pin(_, _) | :unpin(_, _) { return }

  sent = club.messenger.message_for(:you, first) else panic("every move sends a message")
  replies.write_back(edit club, sent, before)
  challenges.close_settled(edit club)
  match sent.senders_meaning() {
    :apology(grievance) => challenges.close_apologized_for(edit club, grievance, sent.chat)
    :ruling(day, choice) => expose_promise(edit club, day, choice)
    else => {}
  }

  // Gossip waits while your phone is flat, so that nobody asks a question you've no way to answer.
  if not is_battery_flat { grapevine.spread(edit club) }
}

// Whoever was promised another ruling forwards that promise to the whole club.
fn expose_promise(edit club: Club, day: Day, choice: Size) {
  for message in club.messenger.inbox(:you) {
    if message.words.meaning is :promise(due, promised) and due == day and promised != choice {
      wronged = favor_of(day - 1).asker
      club.forward(main_chat, :neighbor(wronged), message.id)
      return club.say(
        main_chat,
        :neighbor(wronged),
        "This was yesterday. I'll just leave it here.",
        :complaint(:broken_promise(day)),
      )
    }
  }
}
