import ../aftermath
import ../moves
import ../openings { on_day_two, the_four, us, with_number, with_us }
import ../playing { askers, call, dance, drop, holders, next_day, send, start_chat, trust_of }
import ../plotting
import ../season { Season }

fn invited(club: Club) -> List<Neighbor> {
  Neighbor.all.filter(who => club.minds.of(who).is_invited)
}

fn in_a_cast(club: Club) -> Set<Neighbor> {
  Set.of(Neighbor.all.filter(who => club.number_of(who) is not none))
}

test "a number costs a message, and casts and calls the chat's neighbors, but wins no trust" {
  game = with_number()
  before = season.replay(1, game.turns[..3])
  expect game.battery == 1 and game.club.number_in(us)?.captain == :hana
  expect in_a_cast(game.club) == Set.of(the_four) == Set.of(invited(game.club))
  expect trust_of(game, Neighbor.all) == trust_of(before, Neighbor.all)
}

test "a number needs a side chat, and a captain who's in it" {
  game = with_us()
  expect Neighbor.all.filter(who => game.allows(:send(:put_on(us, who)))).size == 4
  for chat in [main_chat, 1, 99] { expect not game.allows(:send(:put_on(chat, :lupe))) }
}

test "a number is refused for someone in a cast, or a chat of two or nine, and costs nothing" {
  (guests, refusal) = each<(List<Neighbor>, Refusal?)>(
    ([:rico, :mei, :dot], :already_cast([:rico])),
    ([:mei, :dot], :wrong_size(2)),
    (Neighbor.all[21..], :wrong_size(9)),
    (Neighbor.all[22..], none),
    (Neighbor.all[27..], none),
  )
  var game = on_day_two(with_number())
  chat = start_chat(edit game, "Them", guests)
  expect game.club.refusal_of_number(chat) == refusal
  expect game.play(:send(:put_on(chat, guests[1]))) == (refusal is none)
  expect game.battery == if refusal is none { 1 } else { 2 }
}

test "a number can start on day 7, and not on day 8" {
  day = each(7, 8)
  var game = Season(1)
  while game.day() < day { next_day(edit game) }
  chat = start_chat(edit game, "Us", the_four)
  expect game.play(:send(:put_on(chat, :hana))) == (day == 7)
  expect game.club.refusal_of_number(chat) == if day == 7 { Refusal.has_had_one } else { :too_late }
}

test "whoever is added after a number starts isn't in its cast, even if they once were" {
  var game = on_day_two(with_number())
  for move in [moves.Move.add(us, :paco), :remove(us, :omar), :add(us, :omar)] {
    send(edit game, move)
  }

  expect in_a_cast(game.club) == Set.of([Neighbor.rico, :carmen, :hana])
}

test "a forwarded copy of the first call casts and calls nobody" {
  var game = on_day_two(with_number())
  casting = game.club.messenger.inbox(:you).first_where(it => it.words.meaning == :casting(:hana))
  id = casting?.id else panic("it was sent")
  chat = start_chat(edit game, "Them", [:mei, :dot, :lou])
  for place in [chat, us] { send(edit game, :forward(id, :group(place))) }
  expect in_a_cast(game.club) == Set.of(the_four) and invited(game.club) == []
}

test "the captain asks each morning, and a call coaxes out just the cast, however big the chat" {
  var game = with_number()
  expect askers(game, us) == []
  next_day(edit game)
  expect askers(game, us) == [:hana] and invited(game.club) == []
  for who in Neighbor.all[25..27] { send(edit game, :add(us, who)) }
  next_day(edit game)
  for who in Neighbor.all[27..] { send(edit game, :add(us, who)) }
  next_day(edit game)

  before = trust_of(game, Neighbor.all)
  call(edit game, us)
  expect Set.of(invited(game.club)) == Set.of(the_four) and game.club.neighbors_in(us).size == 9
  expect trust_of(game, Neighbor.all) == before and askers(game, us) == []
}

test "a forwarded call calls nobody, and leaves the captain's question open" {
  var game = on_day_two(with_number())
  id = game.club.messenger.message_count()
  call(edit game, us)
  next_day(edit game)
  send(edit game, :forward(id, :group(us)))
  expect invited(game.club) == [] and askers(game, us) == [:hana]
  expect not game.allows(
    :send(:say(:group(us), each(meaning.Meaning.call, :drop, :casting(:hana))))
  )
}

fn complaints(game: Season) -> Size {
  game.club.messenger.inbox(:you)
    .count(it => it.chat == us and it.words.meaning == :complaint(:dropped(us)))
}

test "dropping a number gives its cast one grievance, which keeps Rico and Carmen home" {
  var game = on_day_two(with_number())
  expect trust_of(game, the_four) == [48, 47, 85, 85]
  drop(edit game, us)
  expect trust_of(game, the_four) == [40, 35, 81, 81] and complaints(game) == 1
  expect Set.of(holders(game, :dropped(us))) == Set.of(the_four) and in_a_cast(game.club).size == 0

  dance(edit game)
  expect game.evenings[1].lineup.at_home().filter(who => the_four.has(who)) == [:rico, :carmen]
  next_day(edit game)
  expect askers(game, us) == []
}

test "a dropped number can be apologized for" {
  var game = on_day_two(with_number())
  drop(edit game, us)
  send(edit game, :say(:group(us), :apology(:dropped(us))))
  expect holders(game, :dropped(us)) == []
}

test "a dropped number can found a breakaway" {
  var club = Club(1)
  chat = club.open_side_chat("Us", [:rico, :inez, :gus])
  club.put_on(chat, :gus)
  for who in club.neighbors_in(chat) { club.minds.of(who).warm_to_you(-20) }
  club.drop(chat)
  plotting.overnight(edit club)
  expect club.breakaways.map(it => (it.founder, it.grievance)) == [(:rico, :dropped(chat))]
}

test "a chat hears one complaint about its dropped number, even if a speech wins over a newcomer" {
  var club = Club(1)
  chat = club.open_side_chat("Us", [:rico, :inez, :gus])
  club.put_on(chat, :gus)
  club.drop(chat)
  club.add(chat, :joy)
  club.minds.of(:joy).warm_to_you(-40)

  speech = club.messenger.message_count()
  club.say(club.chat_with(:rico), :neighbor(:rico), "Our number!", :plot(:dropped(chat)))
  aftermath.play_out(edit club, :forward(speech, :group(chat)), is_battery_flat: true)
  expect club.minds.of(:joy).holds(:dropped(chat))
  expect club.messenger.inbox(:you).count(it => it.words.meaning == :complaint(:dropped(chat))) == 1
}

test "a chat that dropped its number can't have another, but a new chat of the same four can" {
  var game = on_day_two(with_number())
  drop(edit game, us)
  expect not game.allows(:send(:put_on(us, :hana)))
  send(edit game, :put_on(start_chat(edit game, "Us again", the_four), :hana))
  expect in_a_cast(game.club) == Set.of(the_four)
}

test "a number goes on with three, and is dropped with two" {
  var game = on_day_two(with_number())
  for move in [moves.Move.remove(us, :omar), :add(us, :omar)] { send(edit game, move) }
  expect askers(game, us) == [:hana] and holders(game, :dropped(us)) == []
  send(edit game, :remove(us, :carmen))
  expect holders(game, :dropped(us)) == [:hana, :rico] and complaints(game) == 1
  expect askers(game, us) == [] and in_a_cast(game.club).size == 0
}

test "removing the captain drops the number, once, and withdraws their question" {
  var game = on_day_two(with_number())
  send(edit game, :remove(us, :hana))
  expect holders(game, :dropped(us)) == [:rico, :carmen, :omar] and askers(game, us) == []
  for who in [Neighbor.rico, :omar] { send(edit game, :remove(us, who)) }
  expect complaints(game) == 1
  dance(edit game)
  expect holders(game, :ignored(:hana)) == []
}

test "a number that began on day 7, and wasn't called on day 8, is dropped as day 10 dawns" {
  var game = Season(1)
  while game.day() < 7 { next_day(edit game) }
  chat = start_chat(edit game, "Us", the_four)
  send(edit game, :put_on(chat, :hana))
  for _ in 0..2 { next_day(edit game) }
  call(edit game, chat)
  dance(edit game)
  expect holders(game, :dropped(chat)) == [] and game.play(:sleep)
  expect Set.of(holders(game, :dropped(chat))) == Set.of(the_four)
  expect not game.club.questions.any(it => it.chat == chat)
  expect moves.known_grievances(game.club).has(:dropped(chat))
}
