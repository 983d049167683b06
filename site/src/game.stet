// The season that's being played. All that's saved is its seed and its turns, which are replayed.
import json { Json }
import storage
import ./rules/season { Turn }

data Saved { seed: Int, turns: List<Turn> = [] }
Saved is Json

var first_seed = Random.below(1_000_000)

live store = storage.slot("season", Saved { seed: @first_seed })
live seed = @store.value.seed
live turns = @store.value.turns

pub live current = season.replay(@seed, @turns)

// Returns whether the turn was allowed.
pub fn play(turn: Turn) -> Bool {
  if not @current.allows(turn) { return false }
  @store.change(saved => saved.turns.push(turn))
  true
}

pub fn start_over() { @store.set(Saved { seed: Random.below(1_000_000) }) }
