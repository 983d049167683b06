// Who comes down to the lot, whom they follow, and whom they stand beside.
import ./club { Club }
import ./mind { Minds }
import ./people { Neighbor, Person }
import ./plotting

// The goodwill that it takes to come down, and how much less will do with a reason to.
const willing = 42
const invitation_pull = 25
const friend_pull = 8

// The dancers are in pairs, from the front to the back: the first stands beside the second, and so
// on.
pub data Troupe { leader: Person, dancers: List<Person> }

pub fn Troupe.neighbors(self) -> List<Neighbor> {
  ([@leader] + @dancers).filter_map(person => person.as_neighbor())
}

// The club itself, and then any that have broken away from it.
pub data Lineup { main: Troupe, rivals: List<Troupe> }

pub fn Lineup.at_home(self) -> List<Neighbor> {
  present = @main.neighbors() + @rivals.flat_map(troupe => troupe.neighbors())
  Neighbor.all.filter(who => not present.has(who))
}

pub type Whereabouts = with_the_club | apart | at_home

pub fn Lineup.whereabouts(self, who: Neighbor) -> Whereabouts {
  if @main.neighbors().has(who) { return :with_the_club }
  if @at_home().has(who) { :at_home } else { :apart }
}

// The neighbor whom you've asked to lead tonight.
pub fn stand_in(club: Club) -> Neighbor? {
  for message in club.messenger.inbox(:you) {
    is_todays = message.time.day == club.time.day and message.copy_of is none
    if is_todays and message.words.meaning is :handover(who) { return who }
  }

  none
}

fn keenness(club: Club, who: Neighbor) -> Int {
  mind = club.minds.of(who)
  mind.goodwill() + (if mind.is_invited { invitation_pull } else { 0 })
}

pub fn wants_to_come(club: Club, who: Neighbor) -> Bool {
  has_company = who.close_friends().any(friend => keenness(club, friend) >= willing)
  keenness(club, who) + (if has_company { friend_pull } else { 0 }) >= willing
}

// The breakaways that dance apart, the largest first. They do without whoever leads the club.
pub fn rival_troupes(club: Club, leader: Neighbor?) -> List<Troupe> {
  var troupes = List<Troupe>()
  for breakaway in club.breakaways {
    founder = breakaway.founder
    followers = plotting.faithful(club, breakaway).filter(who => who != founder and who != leader)
    if founder != leader and not followers.is_empty() {
      troupes.push(form_up(club.minds, :neighbor(founder), followers))
    }
  }

  troupes.sorted_by(troupe => -troupe.dancers.size)
}

pub fn line_up(club: Club, take rivals: List<Troupe>) -> Lineup {
  apart = rivals.flat_map(troupe => troupe.neighbors())
  leader = if stand_in(club) is some(who) and not apart.has(who) {
    Person.neighbor(who)
  } else {
    :you
  }

  dancers = Neighbor.all.filter(
    who => leader != :neighbor(who) and not apart.has(who) and wants_to_come(club, who)
  )
  var main = form_up(club.minds, leader, dancers)
  if leader != :you { main.dancers.push(:you) }
  Lineup { main, rivals }
}

// The lineup, if everyone went down right now.
pub fn tonight(club: Club) -> Lineup { line_up(club, rival_troupes(club, stand_in(club))) }

// Whoever trusts the leader most steps up first, and brings the person they trust most.
pub fn form_up(minds: Minds, leader: Person, people: [Neighbor]) -> Troupe {
  var waiting = people.sorted_by(who => -trust_in(minds, who, leader))
  var dancers = List<Person>()
  while not waiting.is_empty() {
    first = waiting.remove(0)
    dancers.push(:neighbor(first))
    partner = waiting.min_by(other => -minds.of(first).trust_in(other)) else break
    dancers.push(:neighbor(partner))
    waiting.retain(other => other != partner)
  }

  Troupe { leader, dancers }
}

fn trust_in(minds: Minds, who: Neighbor, person: Person) -> Int {
  match person {
    :you => minds.of(who).trust_in_you
    :neighbor(other) => minds.of(who).trust_in(other)
  }
}

// Dancing behind a neighbor builds trust in them, and staying home wears away trust in you.
pub fn dance(edit minds: Minds, lineup: Lineup) {
  for who in lineup.at_home() { minds.of(who).warm_to_you(-2) }
  for troupe in lineup.rivals {
    founder = troupe.leader.as_neighbor() else continue
    for who in troupe.neighbors() { minds.of(who).warm_to(founder, 2) }
  }

  leader = lineup.main.leader.as_neighbor() else return
  for who in lineup.main.neighbors() {
    edit mind = minds.of(who)
    mind.warm_to(leader, if leader.nature == :shy { 12 } else { 8 })
    if who.nature == :proud and not who.cares_about(leader) { mind.resent(:favored(leader), 4) }
  }
}
