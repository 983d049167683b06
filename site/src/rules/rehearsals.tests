import ./openings { on_day_two, the_four, us, with_number }
import ./playing { askers, call, dance, holders, next_day, send, trust_of }
import ./season { Season }

fn outcomes(game: Season) -> List<List<Outcome>> {
  game.evenings.map(night => night.rehearsals.map(it => it.outcome))
}

fn trust_in_hana(game: Season, people: [Neighbor]) -> List<Int> {
  people.map(who => Int(game.club.minds.of(who).trust_in(:hana)))
}

// Calls them today and tomorrow, and stops just before tomorrow's dance.
fn call_twice(edit game: Season) {
  call(edit game, us)
  next_day(edit game)
  call(edit game, us)
}

test "the third night is the show, which wins over the cast and those who see it" {
  var game = on_day_two(with_number())
  call_twice(edit game)
  expect trust_of(game, [:rico, :carmen, :omar]) == [45, 47, 85]
  expect trust_in_hana(game, [:rico, :mei, :stan]) == [72, 62, 40]
  expect [Neighbor.rico, :carmen].all(who => holders(game, :overruled(1)).has(who))

  dance(edit game)
  expect outcomes(game) == [[:counted], [:counted], [:shown]]
  expect trust_of(game, [:rico, :carmen, :omar, :dev]) == [65, 67, 100, 57]
  expect trust_in_hana(game, [:rico, :mei, :stan]) == [77, 67, 40]
  expect not holders(game, :overruled(1)).any(who => the_four.has(who))
  expect game.evenings[2].slights.any(it => it is :spotted(_, outsiders) and outsiders.has(:dev))
  expect game.club.minds.of(:dev).grievances == []
  expect game.evenings[2].lineup.at_home().has(:stan) and holders(game, :left_out(us)).has(:stan)

  next_day(edit game)
  expect askers(game, us) == [] and the_four.all(who => game.club.number_of(who) is none)
}

test "Paco, who was added later, sees the show but isn't in it" {
  var game = on_day_two(with_number())
  send(edit game, :add(us, :paco))
  call_twice(edit game)
  expect (trust_of(game, [:paco]), trust_in_hana(game, [:paco])) == ([65], [72])
  dance(edit game)
  expect (trust_of(game, [:paco]), trust_in_hana(game, [:paco])) == ([65], [77])
  expect game.evenings.all(night => night.rehearsals.map(it => it.present) == [the_four])
  expect not game.club.messenger.inbox(:neighbor(:paco)).any(it => it.words.meaning is :casting(_))
}

test "silence calls nobody and hurts, and the show forgives only the oldest grievance" {
  var game = on_day_two(with_number())
  expect trust_of(game, [:hana, :rico]) == [85, 48]
  dance(edit game)
  expect trust_of(game, [:hana, :rico]) == [79, 46] and holders(game, :ignored(:hana)) == [:hana]

  next_day(edit game)
  call_twice(edit game)
  expect trust_of(game, [:hana]) == [74]
  resented = copy game.club.minds.of(:stan).grievances
  dance(edit game)
  expect outcomes(game) == [[:counted], [], [:counted], [:shown]]
  expect trust_of(game, [:hana]) == [94] and game.club.minds.of(:hana).grievances == [:overruled(4)]
  expect game.evenings[3].lineup.whereabouts(:stan) == :apart
  expect resented.has(:left_out(us)) and game.club.minds.of(:stan).grievances == resented
}

test "a call brings Rico out after one dig, but not after two, and nothing counts without him" {
  (is_called, digs, whereabouts, nights) = each<(Bool, Int, evening.Whereabouts, Int)>(
    (true, 1, :with_the_club, 2),
    (false, 1, :at_home, 1),
    (true, 2, :at_home, 1),
  )
  var game = on_day_two(with_number(captain: :rico))
  if is_called { call(edit game, us) }
  for _ in 0..digs { send(edit game, :say(:direct(:rico), :jab(:rico))) }
  dance(edit game)
  expect game.evenings[1].lineup.whereabouts(:rico) == whereabouts
  expect game.club.number_in(us)?.nights == nights
}

fn lineup_of(leader: Neighbor, dancers: [Neighbor], apart: [Neighbor] = []) -> Lineup {
  Lineup {
    main: evening.form_up(Minds(), :neighbor(leader), dancers),
    rivals: [evening.form_up(Minds(), :neighbor(:stan), apart)],
  }
}

test "a night takes the captain and two others, leading the club or behind it, and not apart" {
  (lineup, outcome) = each(
    (lineup_of(:hana, [:rico, :omar]), Outcome.counted),
    (lineup_of(:rico, [:hana, :omar]), Outcome.counted),
    (lineup_of(:lou, [:hana, :omar], apart: [:rico, :carmen]), Outcome.too_few),
    (lineup_of(:lou, [:rico, :carmen, :omar], apart: [:hana]), Outcome.no_captain),
  )
  var club = with_number().club
  expect hold(edit club, lineup).map(it => it.outcome) == [outcome]
}

// Each of these casts has a night to go, and the first of each is its captain.
fn about_to_show(casts: [List<Neighbor>]) -> Club {
  var club = Club(1)
  for cast in casts {
    chat = club.open_side_chat("Us", cast)
    club.put_on(chat, cast[0])
    for _ in 0..2 { club.count_night(chat) }
  }

  club
}

test "a show uses up no apology, and does nothing for those of the cast who miss it" {
  var club = about_to_show([[:hana, :rico, :omar, :carmen]])
  for day in 1..=3 {
    for who in [Neighbor.rico, :carmen] { club.minds.of(who).resent(:overruled(day), 0) }
  }

  carmen = copy club.minds.of(:carmen)
  _ = hold(edit club, lineup_of(:hana, [:rico, :omar], apart: [:carmen]))
  for day in 2..=3 { club.minds.of(:rico).hear_apology(:overruled(day), 0) }
  expect club.minds.of(:rico).grievances == [] and club.minds.of(:carmen) == carmen
}

test "with two shows in a night, each cast's oldest grievance goes before being left out does" {
  var club = about_to_show([[:mei, :dot, :bao], [:gus, :lou, :edna]])
  for (who, other_chat) in [(Neighbor.dot, 2), (:lou, 1)] {
    club.minds.of(who).resent(:left_out(other_chat), 0)
    club.minds.of(who).resent(:overruled(1), 0)
  }

  _ = hold(edit club, lineup_of(:mei, [:dot, :bao, :gus, :lou, :edna, :kat]))
  expect [Neighbor.dot, :lou].all(who => club.minds.of(who).grievances == [:overruled(1)])
  expect [Neighbor.mei, :gus].all(star => club.minds.of(:kat).trust_in(star) == 45)
}

test "a challenge that the show puts right needs no answer" {
  var club = about_to_show([[:mei, :dot, :bao]])
  for who in [Neighbor.pearl, :gus] {
    club.minds.of(who).resent(:left_out(1), 0)
    club.ask(club.chat_with(who), who, "Why not me?", :complaint(:left_out(1)))
  }

  _ = hold(edit club, lineup_of(:mei, [:dot, :bao, :pearl]))
  expect club.questions.map(it => it.asker) == [:gus]
}
