// The season that's being played. It's saved as its seed and its turns, which are replayed.
import json { Json }
import storage
import widgets/dialog
import ./rulebook
import ./rules/meaning { ChatId, MessageId }
import ./rules/season { Turn }

data Saved {
  seed: Int,
  turns: List<Turn> = [],
  first_unread: Map<ChatId, MessageId> = Map(),
  rules: Text? = none,  // The fingerprint of those that the last turn was played under.
}

Saved is Json

var first_seed = Random.below(1_000_000)

live store = storage.slot("season", Saved { seed: @first_seed })
pub live seed = @store.value.seed
live turns = @store.value.turns

pub live first_unread = @store.value.first_unread
pub live current = season.replay(@seed, @turns)
pub live turn_count = @current.turns.size

// What the player has to be told, if this may not be the season that they saved.
pub live warning: Text? = if @store.is_unreadable {
  "Your saved season couldn't be read, so this is a new one."
} else if @turn_count < @turns.size {
  "The game has changed since you saved, so your season picks up from day {@current.day()}."
} else if not @turns.is_empty() and @store.value.rules != rulebook.fingerprint {
  "The rules have changed since you saved, so this season may not be just as you left it."
} else {
  none
}

// Returns whether the turn was played. A tab that has missed another's save just catches up.
pub fn play(turn: Turn) -> Bool {
  if not @current.allows(turn) { return false }
  (shown, played, sent) = (@store.value, @turn_count, @current.club.messenger.message_count())
  @store.change(saved => {
    if saved.seed != shown.seed or saved.turns != shown.turns { return false }

    // Playing on gives up any turns that couldn't be replayed, and the messages that they led to.
    saved.turns.truncate(played)
    for _, edit first in saved.first_unread { first = min(first, sent) }
    saved.turns.push(turn)
    saved.rules = rulebook.fingerprint
    true
  })
}

pub fn mark_read(chat: ChatId, through: MessageId) {
  shown = @store.value
  @store.change(saved => if saved.seed == shown.seed { saved.first_unread[chat] = through + 1 })
}

pub action ask_to_start_over() {
  skip if running

  if await dialog.confirm(
    "Start a new season?",
    detail: "This one will be forgotten.",
    accept: "Start over",
    is_destructive: true,
  ) {
    start_over()
  }
}

fn start_over() { @store.set(Saved { seed: Random.below(1_000_000) }) }
