import ./club { Club, main_chat }
import ./moves
import ./season { Season }
import ./troupers { next_day, on_day_two, opening, send, start_chat, the_four, trust_of, us }

fn invited(club: Club) -> List<Neighbor> {
  Neighbor.all.filter(who => club.minds.of(who).is_invited)
}

fn in_a_cast(club: Club) -> Set<Neighbor> {
  Set.of(Neighbor.all.filter(who => club.number_of(who) is not none))
}

test "a number costs a message, and casts and calls the chat's neighbors, but wins no trust" {
  game = opening()
  before = season.replay(1, game.turns[..3])
  expect game.battery == 1 and game.club.number_in(us)?.captain == :hana
  expect in_a_cast(game.club) == Set.of(the_four) == Set.of(invited(game.club))
  expect trust_of(game, Neighbor.all) == trust_of(before, Neighbor.all)
}

test "a number needs a side chat, and a captain who's in it" {
  game = season.replay(1, opening().turns[..3])
  expect Neighbor.all.filter(who => game.allows(:send(:put_on(us, who)))).size == 4
  for chat in [main_chat, 1, 99] { expect not game.allows(:send(:put_on(chat, :lupe))) }
}

test "a number is refused for someone in a cast, or a chat of two or nine, and costs nothing" {
  (guests, refusal) = each<(List<Neighbor>, Refusal?)>(
    ([:rico, :mei, :dot], :already_cast([:rico])),
    ([:mei, :dot], :wrong_size(2)),
    (Neighbor.all[21..], :wrong_size(9)),
    (Neighbor.all[22..], none),
    (Neighbor.all[27..], none),
  )
  var game = on_day_two()
  chat = start_chat(edit game, "Them", guests)
  expect game.club.refusal_of_number(chat) == refusal
  expect game.play(:send(:put_on(chat, guests[1]))) == (refusal is none)
  expect game.battery == if refusal is none { 1 } else { 2 }
}

test "a number can start on day 7, and not on day 8" {
  day = each(7, 8)
  var game = Season(1)
  while game.day() < day { next_day(edit game) }
  chat = start_chat(edit game, "Us", the_four)
  expect game.play(:send(:put_on(chat, :hana))) == (day == 7)
  expect game.club.refusal_of_number(chat) == if day == 7 { Refusal.has_had_one } else { :too_late }
}

test "whoever is added later isn't in the cast, even if they once were" {
  var game = on_day_two()
  for move in [moves.Move.add(us, :paco), :remove(us, :omar), :add(us, :omar)] {
    send(edit game, move)
  }

  expect in_a_cast(game.club) == Set.of([Neighbor.rico, :carmen, :hana])
}

test "a forwarded copy of the first call casts and calls nobody" {
  var game = on_day_two()
  casting = game.club.messenger.inbox(:you).first_where(it => it.words.meaning == :casting(:hana))
  id = casting?.id else panic("it was sent")
  chat = start_chat(edit game, "Them", [:mei, :dot, :lou])
  for place in [chat, us] { send(edit game, :forward(id, :group(place))) }
  expect in_a_cast(game.club) == Set.of(the_four) and invited(game.club) == []
}
