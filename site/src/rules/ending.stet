// How the season closes.
import ./breakaways { trusting }
import ./club { Club }
import ./evening { Lineup }
import ./mind { Minds }
import ./people { Neighbor }

pub const majority = 16

// A breakaway needs this many, with its founder, to outlast the lot.
pub const lasting_size = 6

pub type Ending = one_troupe | two_rivals(rival: Neighbor) | new_leader(Neighbor)

// The others who trust this neighbor, and more than they trust you.
pub fn supporters(minds: Minds, candidate: Neighbor) -> List<Neighbor> {
  Neighbor.all.filter(who => {
    trust = minds.of(who).trust_in(candidate)
    who != candidate and trust >= trusting and trust > minds.of(who).trust_in_you
  })
}

// The ending, and the last night's lineup, which shows it.
pub fn finale(club: Club) -> (Ending, Lineup) {
  favorite = Neighbor.all.max_by(who => supporters(club.minds, who).size) else panic("no neighbors")
  if supporters(club.minds, favorite).size >= majority {
    return (:new_leader(favorite), behind(club, favorite))
  }

  // One night's lead doesn't keep someone whose heart is still in a breakaway.
  if evening.rival_troupes(club, leader: none).first() is some(largest)
      and largest.neighbors().size >= lasting_size
      and largest.leader is :neighbor(rival) {
    return (:two_rivals(rival), evening.line_up(club, [largest]))
  }

  (:one_troupe, evening.line_up(club, []))
}

// Everyone falls in behind the new leader, with you at the back.
fn behind(club: Club, leader: Neighbor) -> Lineup {
  backers = supporters(club.minds, leader)
  dancers = Neighbor.all.filter(
    who => who != leader and (backers.has(who) or evening.wants_to_come(club, who))
  )
  var main = evening.form_up(club.minds, :neighbor(leader), dancers)
  main.dancers.push(:you)
  Lineup { main, rivals: [] }
}
