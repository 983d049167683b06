import ./club { main_chat }
import ./people { Person }
import ./plotting

test "it takes sixteen other neighbors to make a new leader" {
  var club = Club(1)
  expect backers_of(club.minds, :olek) == [:yusuf, :stan, :vera, :gus, :lou]
  for who in Neighbor.all[..10] { club.minds.of(who).warm_to(:olek, 50) }
  expect finale(club).0 == :one_troupe

  club.minds.of(:suki).warm_to(:olek, 50)
  (ending, lineup) = finale(club)
  expect ending == :new_leader(:olek)
  expect lineup.main.leader == :neighbor(:olek) and lineup.main.dancers.last() == :you
}

test "a breakaway of six becomes a rival, and one of five doesn't last" {
  var club = Club(1)
  club.say(main_chat, :you, "Mei is bossy", :jab(:mei))
  plotting.overnight(edit club)
  expect finale(club).0 == :two_rivals(:mei) and finale(club).1.rivals.size == 1

  club.say(club.chat_with(:dot), :you, "Sorry", :apology(:mocked(:mei)))
  expect finale(club).0 == :one_troupe and finale(club).1.rivals == []
}

test "a stand-in leads the last night, unless they leave with the rival" {
  (stand_in, leader) = each((Neighbor.lou, Person.neighbor(:lou)), (:dot, :you), (:mei, :you))
  var club = Club(1)
  club.say(club.chat_with(stand_in), :you, "You lead", :handover(stand_in))
  club.say(main_chat, :you, "Mei is bossy", :jab(:mei))
  expect club.found(:mei, :mocked(:mei), "Us") is not none

  (ending, lineup) = finale(club)
  expect ending == :two_rivals(:mei) and lineup.rivals.map(it => it.neighbors().size) == [6]
  expect lineup.main.leader == leader
}

test "a new leader takes the whole club, even if it has a breakaway of six" {
  var club = Club(1)
  club.say(main_chat, :you, "Mei is bossy", :jab(:mei))
  plotting.overnight(edit club)
  for who in Neighbor.all { club.minds.of(who).warm_to(:olek, 50) }
  expect finale(club).0 == :new_leader(:olek) and finale(club).1.rivals == []
}

test "the favorite has the most backers, and a tie goes to the first neighbor" {
  var minds = Minds()
  for who in Neighbor.all {
    for star in [Neighbor.olek, :rico] { minds.of(who).warm_to(star, 60) }
  }

  expect favorite_in(minds) == Favorite { who: :rico, backers: 29 }
  minds.of(:gus).warm_to(:rico, -41)
  expect favorite_in(minds) == Favorite { who: :olek, backers: 29 }
}

test "whoever accepts the last night's lead is in the lot, and nobody else's plans change" (
  stand_in: Neighbor,
  star: Neighbor?,
  sulkers: Set<Neighbor>,
  has_breakaway: Bool,
) {
  var club = Club(1)
  if has_breakaway {
    club.say(main_chat, :you, "Mei is bossy", :jab(:mei))
    plotting.overnight(edit club)
  }

  for who in Neighbor.all {
    if who == stand_in or sulkers.has(who) {
      club.minds.of(who).warm_to_you(-100)
    } else if star is some(it) {
      club.minds.of(who).warm_to(it, 50)
    }
  }

  // The offer changes no feelings here, so that it's the only difference between the two nights.
  (unasked, minds) = (finale(club), copy club.minds)
  club.say(club.chat_with(stand_in), :you, "You lead", :handover(stand_in))
  club.minds = minds
  (ending, lineup) = finale(club)
  expect ending == unasked.0
  for who in Neighbor.all {
    was = unasked.1.whereabouts(who)
    now: evening.Whereabouts = if who == stand_in and was == :at_home {
      :with_the_club
    } else {
      was
    }

    expect (who, lineup.whereabouts(who)) == (who, now)
  }
}
