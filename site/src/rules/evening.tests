import ./club { main_chat }
import ./playing { begin_day, holders, send, trust_of }
import ./season { Season }

test "the most trusting stand in front, each beside their favorite" {
  troupe = form_up(Minds(), :you, [:mei, :walter, :dot, :pearl, :hana])
  expect troupe.neighbors() == [:hana, :walter, :dot, :pearl, :mei]
}

test "two strangers who share a side chat stand together" {
  var club = Club(1)
  _ = club.open_side_chat("Us", [:edna, :rico])
  expect tonight(club).main.neighbors()[..2] == [:edna, :rico]
}

test "a sulker stays home unless invited in person" {
  var club = Club(1)
  club.minds.of(:gus).resent(:ignored(:gus), 25)
  club.say(main_chat, :you, "Come!", :invitation)
  expect tonight(club).at_home() == [:gus]
  club.say(club.chat_with(:gus), :you, "Come!", :invitation)
  expect tonight(club).at_home() == []
}

test "a waverer comes only if a close friend is keen" {
  var club = Club(1)
  club.minds.of(:gus).warm_to_you(-18)
  club.minds.of(:lou).warm_to_you(-20)
  expect wants_to_come(club, :gus)
  club.minds.of(:paco).warm_to_you(-20)
  expect not wants_to_come(club, :gus)
}

test "a breakaway dances apart until its founder is handed the lead" {
  var club = Club(1)
  club.say(main_chat, :you, "Mei is bossy", :jab(:mei))
  plotting.overnight(edit club)
  expect tonight(club).rivals.map(it => (it.leader, it.dancers.size)) == [(:neighbor(:mei), 5)]

  club.say(main_chat, :you, "Mei, you lead", :handover(:mei))
  expect tonight(club).rivals == [] and tonight(club).main.leader == :neighbor(:mei)
  expect tonight(club).main.dancers.last() == :you
}

test "a cast of two pairs keeps its place in the order, and whoever is left over goes to the back" {
  cast: List<Neighbor> = [:mei, :gus, :dot, :lou]
  troupe = form_up(Minds(), :you, [:mei, :gus, :dot, :lou, :hana], casts: [cast])
  expect troupe.neighbors() == [:dot, :mei, :lou, :gus, :hana]
}

type Role = at_home | in_no_cast | first_cast | second_cast | third_cast

test "each cast makes as many pairs as its count allows, whoever else has come" (
  roles: [Role; 30],
) {
  casts = [Role.first_cast, :second_cast, :third_cast].map(
    role => Neighbor.all.filter(who => roles[Int(who)] == role)
  )
  people = Neighbor.all.filter(who => roles[Int(who)] != :at_home)
  dancers = form_up(Minds(), :you, people, casts: casts).neighbors()
  expect dancers.size == people.size and Set.of(dancers) == Set.of(people)
  for cast in casts {
    pairs =
      dancers.chunks(2).list().count(pair => pair.size == 2 and pair.all(who => cast.has(who)))
    expect pairs == cast.size / 2
  }
}

test "a cast pairs up only on a night that counts, and leaves out whoever is leading" {
  var club = Club(1)
  chat = club.open_side_chat("Us", [:edna, :rico, :kat])
  club.minds.of(:edna).warm_to(:omar, 60)
  club.minds.of(:omar).warm_to(:edna, 60)
  club.put_on(chat, :kat)
  club.say(main_chat, :you, "Kat, you lead", :handover(:kat))
  expect are_paired(tonight(club), :edna, :rico)

  club.time.day = 2
  expect not are_paired(tonight(club), :edna, :rico)
}

fn are_paired(lineup: Lineup, one: Neighbor, other: Neighbor) -> Bool {
  lineup.main.dancers.chunks(2).any(pair => pair.has(:neighbor(one)) and pair.has(:neighbor(other)))
}

test "the proud who dance behind Walter resent it, unless they're of his house" {
  var game = Season(1)
  begin_day(edit game)
  send(edit game, :say(:direct(:walter), :handover(:walter)))
  expect trust_of(game, [:grace, :priya, :stan, :mei]) == [48, 48, 48, 53]

  playing.dance(edit game)
  expect trust_of(game, [:grace, :priya, :stan, :mei]) == [44, 44, 44, 53]
  expect holders(game, :favored(:walter)) == [:grace, :priya, :stan]
  expect game.evenings[0].lineup.at_home().has(:rico)
}
