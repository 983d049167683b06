import ./openings { challenged_by_pearl, on_day_two, us, with_number, with_us }
import ./playing {
  answer_in, begin_day, call, dance, next_day, next_morning, private_chat, send, sent_by,
  start_chat, trust_of,
}
import ./season { Season }

fn upset_neighbors(club: Club) -> List<Neighbor> {
  Neighbor.all.filter(who => not club.minds.of(who).grievances.is_empty())
}

test "silence in the main chat offends the asker's friends, and someone else steps in" {
  var club = Club(1)
  club.ask(main_chat, :mei, "Well?", :issue(1))
  expect count_at_dusk(edit club, :olek) == [:unanswered(:mei), :stepped_in(:olek)]
  expect upset_neighbors(club) == [:mei, :pearl, :dot, :bao, :hana, :walter, :priya]
  expect club.minds.of(:rico).trust_in(:olek) == 45
  expect count_at_dusk(edit club, :olek) == []
}

test "silence in a private chat is known only to the one who asked" {
  var club = Club(1)
  club.ask(club.chat_with(:dot), :dot, "Well?", :favor(1))
  expect count_at_dusk(edit club, :olek) == [:unanswered(:dot)]
  expect upset_neighbors(club) == [:dot]
}

test "once he's removed, Walter feels the same whether or not you answer Hana" {
  is_answered = each(true, false)
  var game = on_day_two(with_number(captain: :hana, cast: [:rico, :carmen, :hana, :walter]))
  send(edit game, :remove(us, :walter))
  if is_answered { call(edit game, us) }
  dance(edit game)
  expect trust_of(game, [:walter, :hana]) == [48, if is_answered { 82 } else { 76 }]
  expect game.club.minds.of(:walter).grievances == [:removed(:walter)]
  expect game.evenings[1].lineup.whereabouts(:walter) == :with_the_club
}

test "Walter doesn't mind a silence if he's removed after the question, and added straight back" {
  var game = on_day_two(with_number(captain: :hana, cast: [:rico, :carmen, :hana, :walter]))
  send(edit game, :remove(us, :walter))
  send(edit game, :add(us, :walter))
  expect trust_of(game, [:walter]) == [53]
  dance(edit game)
  expect trust_of(game, [:walter]) == [53]
  expect game.club.minds.of(:walter).grievances == [:removed(:walter)]
}

test "Stan's speech can't talk Pearl into minding a silence that she was removed from" {
  var game =
    on_day_two(with_number(captain: :stan, cast: [:stan, :vera, :gus, :lou, :edna, :olek, :pearl]))
  send(edit game, :remove(us, :pearl))
  for _ in 0..2 { next_day(edit game) }
  pearl = game.club.minds.of(:pearl)
  expect pearl.heard.any(it => it.meaning == :plot(:ignored(:stan)))
  expect not pearl.holds(:ignored(:stan))
}

test "a removal that drops the number leaves no question behind, and so rules out no speech" {
  var club = on_day_two(with_number()).club
  club.remove(us, :hana)
  club.minds.of(:hana).warm_to_you(-100)
  club.say(main_chat, :neighbor(:mei), "Poor Hana!", :plot(:ignored(:hana)))
  expect club.minds.of(:hana).holds(:ignored(:hana))
}

test "silence on the day that a promise is due breaks it, but only for whoever has heard it" {
  var game = Season(1)
  begin_day(edit game)
  next_day(edit game)
  next_morning(edit game)
  answer_in(edit game, main_chat, 0)
  answer_in(edit game, private_chat(game, :rico), 0)
  next_morning(edit game)
  answer_in(edit game, private_chat(game, :kat), 2)
  before = copy game.club.minds
  expect trust_of(game, [:rico, :carmen]) == [48, 33]

  dance(edit game)
  expect trust_of(game, [:rico, :carmen]) == [24, 24]
  gained = [Neighbor.rico, :carmen].map(
    who => game.club.minds.of(who).grievances.filter(it => not before.of(who).holds(it))
  )
  expect gained == [[:ignored(:rico), :broken_promise(4)], [:ignored(:rico)]]
  expect not game.club.messenger.inbox(:you)
    .any(it => it.chat == main_chat and it.words.meaning is :promise(_, _))
}

// Rico and Carmen are of the captain's house, and Hana and Omar aren't.
const regulars: List<Neighbor> = [:rico, :carmen, :hana, :omar]

type Regular = Size where it < 4
type Comings = List<Regular> where it.size <= 6

fn Club.come_and_go(edit self, chat: ChatId, comings: Comings) {
  for who in comings.map(at => regulars[at]) {
    if @neighbors_in(chat).has(who) { @remove(chat, who) } else { @add(chat, who) }
  }
}

test "a silence costs just those who've been in the chat ever since the question" (
  earlier: Comings,
  later: Comings,
  elsewhere: Comings,
) {
  var club = Club(1)
  (chat, other) =
    (club.open_side_chat("Us", [:tito, :rico, :hana]), club.open_side_chat("Them", regulars))
  club.come_and_go(chat, earlier)
  club.ask(chat, :tito, "Well?", :whether_to_meet)
  stayed = club.neighbors_in(chat).filter(who => not later.any(at => regulars[at] == who))
  club.come_and_go(chat, later)
  club.come_and_go(other, elsewhere)

  // By the next dusk nobody spots either chat, so the silence is all that there is to notice.
  club.time.day = 2
  for who in Neighbor.all { club.minds.of(who).warm_to_you(30) }
  before = copy club.minds
  expect count_at_dusk(edit club, :olek) == [:unanswered(:tito)]
  for who in Neighbor.all {
    (was, now) = (before.of(who), club.minds.of(who))
    expect (who, now.trust_in_you < was.trust_in_you) == (who, stayed.has(who))
    expect now.holds(:ignored(:tito)) == (stayed.has(who) and who.circle == :salseros)
  }

  // A speech wins over any other doubter.
  said = club.minds.of(:tito).heard.filter(it => it.chat == chat).map(it => it.meaning)
  since = said[said.find(:whether_to_meet) else panic("Tito asked")..]
  for who in Neighbor.all { club.minds.of(who).warm_to_you(-100) }
  club.say(main_chat, :neighbor(:mei), "Poor Tito!", :plot(:ignored(:tito)))
  for who in regulars {
    expect (who, club.minds.of(who).holds(:ignored(:tito))) == (who, not since.has(:removed(who)))
  }
}

test "a side chat is missed on its third silent day" {
  var club = Club(1)
  chat = club.open_side_chat("Us", [:mei, :pearl])
  expect count_at_dusk(edit club, :olek) == [:spotted(chat, [:priya, :vera])]
  for day in 2..=5 {
    club.time.day = day
    expect count_at_dusk(edit club, :olek).has(:gone_quiet(chat)) == (day == 4)
  }
}

test "every side chat makes all its members feel trusted, and somebody feel excluded" (
  first: Neighbor,
  others: Set<Neighbor>,
) {
  guests = Neighbor.all.filter(who => who == first or others.has(who))
  before = Club(1)
  var club = copy before
  _ = club.open_side_chat("Us", guests)
  _ = count_at_dusk(edit club, :olek)
  expect guests.all(who => club.minds.of(who).trust_in_you > before.minds.of(who).trust_in_you)
  expect upset_neighbors(club).is_empty() == (guests.size == 30)
  expect not upset_neighbors(club).any(who => guests.has(who))
}

test "once she's removed, Carmen doesn't spot the chat, and two who were never in it do" {
  var game = with_us()
  send(edit game, :remove(us, :carmen))
  dance(edit game)
  expect game.evenings[0].slights == [:spotted(us, [:walter, :grace])]
  expect trust_of(game, [:carmen]) == [15] and game.evenings[0].lineup.at_home().has(:carmen)
  expect game.club.minds.of(:carmen).grievances == [:overruled(1), :removed(:carmen)]
}

test "once she's removed, Carmen doesn't resent the chat when she's forwarded your praise from it" {
  var game = Season(1)
  expect start_chat(edit game, "Us", [:hana, :omar, :carmen]) == us
  send(edit game, :remove(us, :carmen))
  praise = sent_by(edit game, :say(:group(us), :praise(:carmen)))
  expect trust_of(game, [:carmen]) == [33]

  forwarded = sent_by(edit game, :forward(praise, :direct(:carmen)))
  expect trust_of(game, [:carmen]) == [45]
  expect game.club.minds.of(:carmen).grievances == [:removed(:carmen)]
  expect not game.club.messenger.inbox(:you)
    .any(it => it.id > forwarded and it.words.meaning is :complaint(_))
}

test "once she's removed, no speech can talk Carmen into resenting the chat as a secret" {
  var club = Club(1)
  chat = club.open_side_chat("Us", [:hana, :omar, :carmen])
  club.remove(chat, :carmen)
  club.say(main_chat, :neighbor(:mei), "A secret chat!", :plot(:left_out(chat)))
  expect club.minds.of(:carmen).grievances == [:removed(:carmen)]
}

test "a speech can't make a side chat's own member feel left out of it" {
  var club = Club(1)
  chat = club.open_side_chat("Us", [:dot, :lou])
  for who in [Neighbor.dot, :gus] { club.minds.of(who).warm_to_you(-40) }
  club.say(main_chat, :neighbor(:mei), "A secret chat!", :plot(:left_out(chat)))
  expect Neighbor.all.filter(who => club.minds.of(who).holds(:left_out(chat))) == [:gus]
}

test "once she has forgiven a side chat, Pearl neither minds a forward from it nor spots it" {
  var game = challenged_by_pearl()
  send(edit game, :say(:direct(:pearl), :apology(:left_out(us))))
  expect trust_of(game, [:pearl]) == [47] and game.club.minds.of(:pearl).grievances == []

  send(edit game, :forward(sent_by(edit game, :say(:group(us), :check_in)), :direct(:pearl)))
  expect trust_of(game, [:pearl]) == [47]
  dance(edit game)
  expect game.evenings[0].slights.has(:spotted(us, [:walter, :stan]))
}

test "a speech about a secret chat passes its members by, but sways those who were removed" {
  (is_removed, change, trust_in_mei) = each((false, -100, 40), (true, -100, 60), (true, 100, 30))
  var club = Club(1)
  chat = club.open_side_chat("Us", [:hana, :omar, :carmen])
  if is_removed { club.remove(chat, :carmen) }
  club.minds.of(:carmen).warm_to_you(change)
  club.say(main_chat, :neighbor(:mei), "A secret chat!", :plot(:left_out(chat)))
  expect club.minds.of(:carmen).trust_in(:mei) == trust_in_mei
  expect not club.minds.of(:carmen).holds(:left_out(chat))
}
