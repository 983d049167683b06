// How the season closes.
import ./breakaways { trusting }
import ./club { Club }
import ./evening { Lineup, are_drawn_from_breakaways, has_stand_in, is_all_of, is_proper }
import ./meaning { last_day }
import ./mind { Minds }
import ./people { Neighbor }
import ./plotting { strength }

pub const majority = 16

// A breakaway needs this many, with its founder, to outlast the lot.
pub const lasting_size = 6

pub type Ending = one_troupe | two_rivals(rival: Neighbor) | new_leader(Neighbor)

// What the page's instructions promise. The numbers are written out, so that a slip in a constant
// above can't change the promise too.
pub spec fn is_as_promised(ending: Ending, club: Club) -> Bool {
  has_new_leader = any who: Neighbor { backing(club.minds, who) >= 16 }
  match ending {
    :new_leader(leader) => backing(club.minds, leader) >= 16
      and every other: Neighbor { backing(club.minds, other) <= backing(club.minds, leader) }
    :two_rivals(rival) => not has_new_leader and any it in club.breakaways {
      it.founder == rival
        and strength(club, it) >= 6
        and every other in club.breakaways { strength(club, other) <= strength(club, it) }
    }
    :one_troupe => not has_new_leader and every it in club.breakaways { strength(club, it) < 6 }
  }
}

spec fn backing(minds: Minds, candidate: Neighbor) -> Int {
  Neighbor.all.count(who => {
    mind = minds.of(who)
    who != candidate
      and mind.trust_in(candidate) >= 60
      and mind.trust_in(candidate) > mind.trust_in_you
  })
}

pub spec fn is_lineup_for(lineup: Lineup, ending: Ending) -> Bool {
  match ending {
    :one_troupe => lineup.rivals.is_empty()
    :two_rivals(rival) => lineup.rivals.size == 1 and lineup.rivals[0].leader == :neighbor(rival)
    :new_leader(leader) => lineup.rivals.is_empty() and lineup.main.leader == :neighbor(leader)
  }
}

// The others who trust this neighbor, and more than they trust you.
pub fn backers_of(minds: Minds, candidate: Neighbor) -> List<Neighbor> {
  claim result.size == backing(minds, candidate)

  Neighbor.all.filter(who => {
    trust = minds.of(who).trust_in(candidate)
    who != candidate and trust >= trusting and trust > minds.of(who).trust_in_you
  })
}

pub data Favorite { who: Neighbor, backers: Size }

// Whoever has the most backers, or the first of them if there's a tie.
pub fn favorite_in(minds: Minds) -> Favorite {
  claim result.backers == backing(minds, result.who)
  claim every other: Neighbor { backing(minds, other) <= result.backers }
  claim every other: Neighbor {
    Int(other) >= Int(result.who) or backing(minds, other) < result.backers
  }

  favorite = Neighbor.all.max_by(who => backers_of(minds, who).size) else panic("no neighbors")
  prove every who: Neighbor { backing(minds, who) <= backing(minds, favorite) } by {
    prove Neighbor.all[Int(who)] == who
  }

  Favorite { who: favorite, backers: backers_of(minds, favorite).size }
}

// Returns the lineup to draw, and the ending if it's the last night, whose dance counts toward it.
pub fn play_night(edit club: Club) -> (Ending?, Lineup) {
  claim is_proper(result.1)
  claim has_stand_in(result.1, old club)
  claim (result.0 is not none) == (club.time.day == 10)
  claim if result.0 is some(ending) {
    is_as_promised(ending, club) and is_lineup_for(result.1, ending)
  } else {
    are_drawn_from_breakaways(result.1.rivals, old club)
  }

  lineup = evening.tonight(club)
  evening.dance(edit club.minds, lineup)
  if club.time.day < last_day { return (none, lineup) }
  finale(club)
}

// The lineup that would be drawn, if everyone went down right now.
pub fn forecast(take club: Club) -> Lineup { play_night(edit club).1 }

// The ending, and the last night's lineup to match.
pub fn finale(club: Club) -> (Ending, Lineup) {
  claim is_as_promised(result.0, club)
  claim if result.0 is :new_leader(leader) { leader == favorite_in(club.minds).who }
  claim is_lineup_for(result.1, result.0)
  claim has_stand_in(result.1, club)
  claim is_proper(result.1) and are_drawn_from_breakaways(result.1.rivals, club)
  claim every troupe in result.1.rivals {
    any it in club.breakaways { is_all_of(troupe, club, it) }
  }

  favorite = favorite_in(club.minds)
  if favorite.backers >= majority {
    return (:new_leader(favorite.who), behind(club, favorite.who))
  }

  // One night's lead doesn't keep someone whose heart is still in a breakaway.
  if evening.rival_troupes(club, leader: none).first() is some(largest)
      and largest.dancers.size + 1 >= lasting_size
      and largest.leader is :neighbor(rival) {
    return (:two_rivals(rival), evening.line_up(club, [largest]))
  }

  (:one_troupe, evening.line_up(club, []))
}

// Everyone falls in behind the new leader, with you at the back. Whoever accepted tonight's lead
// has promised to come, and does.
fn behind(club: Club, leader: Neighbor) -> Lineup {
  claim is_proper(result) and is_lineup_for(result, :new_leader(leader))
  claim has_stand_in(result, club)

  (backers, stand_in) = (backers_of(club.minds, leader), evening.stand_in(club))
  dancers = Neighbor.all.filter(
    who => who != leader
      and (backers.has(who) or who == stand_in or evening.wants_to_come(club, who))
  )
  prove dancers.all_distinct(who => who)
  var main = evening.form_up(club.minds, :neighbor(leader), dancers)
  main.dancers.push(:you)
  Lineup { main, rivals: [] }
}
