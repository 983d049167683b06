// The seasons that many tests start from. Each has seed 1, and a side chat that's called "Us".
import ./meaning { ChatId }
import ./people { Neighbor }
import ./playing { begin_day, is_challenged_by, next_day, say_and_pin, send, start_chat, trust_of }
import ./season { Season }

pub const us: ChatId = 2
pub const the_four: List<Neighbor> = [:rico, :carmen, :hana, :omar]
pub const carmens_greeting = "I got picked?? I never get picked."
pub const praise = "I don't know what this club would do without Rico."

// Day 1, just after the usual start and then starting "Us".
pub fn with_us(guests: [Neighbor] = the_four) -> Season {
  var game = Season(1)
  begin_day(edit game)
  expect start_chat(edit game, "Us", guests) == us
  game
}

// Day 1, just after "Us" has put on its number.
pub fn with_number(captain: Neighbor = :hana, cast: [Neighbor] = the_four) -> Season {
  var game = with_us(guests: cast)
  send(edit game, :put_on(us, captain))
  game
}

// Day 1, just after your praise of Rico has been pinned in "Us".
pub fn with_praise_pinned() -> Season {
  var game = with_us()
  say_and_pin(edit game, us, :praise(:rico))
  game
}

// Day 1, just after Vera has told Pearl about "Us", and with no other move made.
pub fn challenged_by_pearl() -> Season {
  var game = Season(1)
  expect start_chat(edit game, "Us", [:vera, :hana]) == us
  expect trust_of(game, [:pearl]) == [40] and is_challenged_by(game, :pearl)
  game
}

// One of those on the next day, just after the usual start.
pub fn on_day_two(take game: Season) -> Season {
  next_day(edit game)
  game
}
