// Who minds a question that you leave unanswered in a side chat.
import ./club { Club, main_chat }
import ./meaning { ChatId }
import ./openings { on_day_two, us, with_number }
import ./people { Neighbor }
import ./playing { call, dance, next_day, send, trust_of }
import ./season { Season }
import ./slights

test "once he's removed, Walter feels the same whether or not you answer Hana" {
  is_answered = each(true, false)
  var game = on_day_two(with_number(captain: :hana, cast: [:rico, :carmen, :hana, :walter]))
  send(edit game, :remove(us, :walter))
  if is_answered { call(edit game, us) }
  dance(edit game)
  expect trust_of(game, [:walter, :hana]) == [48, if is_answered { 82 } else { 76 }]
  expect game.club.minds.of(:walter).grievances == [:removed(:walter)]
  expect game.evenings[1].lineup.whereabouts(:walter) == :with_the_club
}

test "nor does he mind the silence if he's added straight back" {
  var game = on_day_two(with_number(captain: :hana, cast: [:rico, :carmen, :hana, :walter]))
  send(edit game, :remove(us, :walter))
  send(edit game, :add(us, :walter))
  expect trust_of(game, [:walter]) == [53]
  dance(edit game)
  expect trust_of(game, [:walter]) == [53]
  expect game.club.minds.of(:walter).grievances == [:removed(:walter)]
}

test "nor can Stan's speech talk Pearl into minding a silence that she was removed from" {
  var game =
    on_day_two(with_number(captain: :stan, cast: [:stan, :vera, :gus, :lou, :edna, :olek, :pearl]))
  send(edit game, :remove(us, :pearl))
  for _ in 0..2 { next_day(edit game) }
  pearl = game.club.minds.of(:pearl)
  expect pearl.heard.any(it => it.meaning == :plot(:ignored(:stan)))
  expect not pearl.holds(:ignored(:stan))
}

// Rico and Carmen are of the captain's house, and Hana and Omar aren't.
const regulars: List<Neighbor> = [:rico, :carmen, :hana, :omar]

type Regular = Size where it < 4
type Comings = List<Regular> where it.size <= 6

fn Club.come_and_go(edit self, chat: ChatId, comings: Comings) {
  for who in comings.map(at => regulars[at]) {
    if @neighbors_in(chat).has(who) { @remove(chat, who) } else { @add(chat, who) }
  }
}

test "a silence costs just those who've been in the chat ever since the question" (
  earlier: Comings,
  later: Comings,
  elsewhere: Comings,
) {
  var club = Club(1)
  (chat, other) =
    (club.open_side_chat("Us", [:tito, :rico, :hana]), club.open_side_chat("Them", regulars))
  club.come_and_go(chat, earlier)
  club.ask(chat, :tito, "Well?", :whether_to_meet)
  stayed = club.neighbors_in(chat).filter(who => not later.any(at => regulars[at] == who))
  club.come_and_go(chat, later)
  club.come_and_go(other, elsewhere)

  // By the next dusk nobody spots either chat, so the silence is all that there is to notice.
  club.time.day = 2
  for who in Neighbor.all { club.minds.of(who).warm_to_you(30) }
  before = copy club.minds
  expect slights.notice(edit club, :olek) == [:unanswered(:tito)]
  for who in Neighbor.all {
    (was, now) = (before.of(who), club.minds.of(who))
    expect (who, now.trust_in_you < was.trust_in_you) == (who, stayed.has(who))
    expect now.holds(:ignored(:tito)) == (stayed.has(who) and who.circle == :salseros)
  }

  // A speech wins over any other doubter.
  said = club.minds.of(:tito).heard.filter(it => it.chat == chat).map(it => it.meaning)
  since = said[said.find(:whether_to_meet) else panic("Tito asked")..]
  for who in Neighbor.all { club.minds.of(who).warm_to_you(-100) }
  club.say(main_chat, :neighbor(:mei), "Poor Tito!", :plot(:ignored(:tito)))
  for who in regulars {
    expect (who, club.minds.of(who).holds(:ignored(:tito))) == (who, not since.has(:removed(who)))
  }
}
