// Who minds a question that you leave unanswered in a side chat.
import ./people { Neighbor }
import ./season { Season }
import ./troupers { begin_day, call, dance, next_day, send, start_chat, trust_of, us }

// Day 2, while the captain is waiting to hear whether to meet.
fn asked_by(captain: Neighbor, cast: [Neighbor]) -> Season {
  var game = Season(1)
  begin_day(edit game)
  expect start_chat(edit game, "Us", cast) == us
  send(edit game, :put_on(us, captain))
  next_day(edit game)
  game
}

fn after_removing_walter(is_answered: Bool) -> Season {
  var game = asked_by(:hana, [:rico, :carmen, :hana, :walter])
  send(edit game, :remove(us, :walter))
  if is_answered { call(edit game) }
  dance(edit game)
  game
}

test "once he's removed, Walter feels the same whether or not you answer Hana" {
  (answered, ignored) = (after_removing_walter(true), after_removing_walter(false))
  expect trust_of(ignored, [:walter]) == trust_of(answered, [:walter])
  expect ignored.club.minds.of(:walter).grievances == answered.club.minds.of(:walter).grievances
  expect trust_of(answered, [:hana]) == [82] and trust_of(ignored, [:hana]) == [76]
}

test "nor does he mind the silence if he's added straight back" {
  var game = asked_by(:hana, [:rico, :carmen, :hana, :walter])
  send(edit game, :remove(us, :walter))
  send(edit game, :add(us, :walter))
  expect trust_of(game, [:walter]) == [53]
  dance(edit game)
  expect trust_of(game, [:walter]) == [53]
  expect game.club.minds.of(:walter).grievances == [:removed(:walter)]
}

test "nor can Stan's speech talk Pearl into minding a silence that she was removed from" {
  var game = asked_by(:stan, [:stan, :vera, :gus, :lou, :edna, :olek, :pearl])
  send(edit game, :remove(us, :pearl))
  for _ in 0..2 { next_day(edit game) }
  pearl = game.club.minds.of(:pearl)
  expect pearl.heard.any(it => it.meaning == :plot(:ignored(:stan)))
  expect not pearl.holds(:ignored(:stan))
}
