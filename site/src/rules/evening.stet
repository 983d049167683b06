// Who comes down to the lot, whom they follow, and whom they stand beside.
import ./breakaways { Breakaway }
import ./club { Club }
import ./mind { Minds }
import ./people { Neighbor, Person }
import ./plotting { still_follows, strength }

part proofs/evening

// The goodwill that it takes to come down, and how much less will do with a reason to.
const willing = 42
const invitation_pull = 25
const friend_pull = 8

// The dancers are in pairs, from the front to the back: the first stands beside the second, and so
// on.
pub data Troupe { leader: Person, dancers: List<Person> }

pub spec fn is_in(troupe: Troupe, person: Person) -> Bool {
  troupe.leader == person or troupe.dancers.has(person)
}

spec fn has_nobody_twice(troupe: Troupe) -> Bool {
  troupe.dancers.all_distinct(dancer => dancer) and not troupe.dancers.has(troupe.leader)
}

spec fn are_apart(one: Troupe, other: Troupe) -> Bool {
  every person: Person { not (is_in(one, person) and is_in(other, person)) }
}

spec fn are_proper_rivals(rivals: [Troupe]) -> Bool {
  every i, troupe in rivals {
    has_nobody_twice(troupe)
      and not is_in(troupe, :you)
      and every j, other in rivals { i == j or are_apart(troupe, other) }
  }
}

pub fn Troupe.neighbors(self) -> List<Neighbor> {
  ([@leader] + @dancers).filter_map(person => person.as_neighbor())
}

fn Troupe.has(self, who: Neighbor) -> Bool {
  @leader == :neighbor(who) or @dancers.has(:neighbor(who))
}

fn dances_in(troupes: [Troupe], who: Neighbor) -> Bool {
  claim result == any troupe in troupes { is_in(troupe, :neighbor(who)) }

  troupes.any(troupe => troupe.has(who))
}

// The club itself, and then any that have broken away from it.
pub data Lineup { main: Troupe, rivals: List<Troupe> }

// You dance with the club, and nobody has two places in the lot, whether in one troupe or in two.
pub spec fn is_proper(lineup: Lineup) -> Bool {
  has_nobody_twice(lineup.main)
    and is_in(lineup.main, :you)
    and are_proper_rivals(lineup.rivals)
    and every troupe in lineup.rivals { are_apart(lineup.main, troupe) }
}

// Whoever has no place in the lot is at home, so each of the thirty is in exactly one place.
pub fn Lineup.at_home(self) -> List<Neighbor> {
  claim result.all_distinct(who => who)
  claim every who: Neighbor {
    result.has(who)
      == not (is_in(@main, :neighbor(who))
        or any troupe in @rivals { is_in(troupe, :neighbor(who)) })
  }

  Neighbor.all.filter(who => @whereabouts(who) == :at_home)
}

pub type Whereabouts = with_the_club | apart | at_home

pub fn Lineup.whereabouts(self, who: Neighbor) -> Whereabouts {
  if @main.has(who) { return :with_the_club }
  if dances_in(@rivals, who) { :apart } else { :at_home }
}

// The neighbor whom you've asked to lead tonight.
pub fn stand_in(club: Club) -> Neighbor? {
  for message in club.messenger.inbox(:you) {
    is_todays = message.time.day == club.time.day and message.copy_of is none
    if is_todays and message.words.meaning is :handover(who) { return who }
  }

  none
}

// Whoever has accepted tonight's lead is in the lot. They're with the club, unless with a rival.
pub spec fn has_stand_in(lineup: Lineup, club: Club) -> Bool {
  who = stand_in(club) else return true
  is_in(lineup.main, :neighbor(who))
    or any troupe in lineup.rivals { is_in(troupe, :neighbor(who)) }
}

fn keenness(club: Club, who: Neighbor) -> Int {
  mind = club.minds.of(who)
  mind.goodwill() + (if mind.is_invited { invitation_pull } else { 0 })
}

pub fn wants_to_come(club: Club, who: Neighbor) -> Bool {
  has_company = who.close_friends().any(friend => keenness(club, friend) >= willing)
  keenness(club, who) + (if has_company { friend_pull } else { 0 }) >= willing
}

pub spec fn is_drawn_from(troupe: Troupe, club: Club, breakaway: Breakaway) -> Bool {
  troupe.leader == :neighbor(breakaway.founder) and every person: Person {
    if is_in(troupe, person) {
      person is :neighbor(who) and still_follows(club, breakaway, who)
    }
  }
}

pub spec fn is_all_of(troupe: Troupe, club: Club, breakaway: Breakaway) -> Bool {
  is_drawn_from(troupe, club, breakaway) and troupe.dancers.size + 1 == strength(club, breakaway)
}

pub spec fn are_drawn_from_breakaways(rivals: [Troupe], club: Club) -> Bool {
  every troupe in rivals {
    any breakaway in club.breakaways { is_drawn_from(troupe, club, breakaway) }
  }
}

// The breakaways that dance apart, the largest first. They do without whoever leads the club.
pub fn rival_troupes(club: Club, leader: Neighbor?) -> List<Troupe> {
  claim are_proper_rivals(result)
  claim are_drawn_from_breakaways(result, club)

  // If nobody is borrowed to lead the club, the first is the whole of the strongest breakaway.
  claim if leader is none and result.first() is some(largest) {
    any breakaway in club.breakaways { is_all_of(largest, club, breakaway) }
  }

  claim every breakaway in club.breakaways {
    if leader is none and strength(club, breakaway) > 1 {
      result.first() is some(largest) and largest.dancers.size + 1 >= strength(club, breakaway)
    }
  }

  var troupes = List<Troupe>()
  for at, breakaway in club.breakaways {
    invariant every troupe in troupes {
      any done in 0..at { is_drawn_from(troupe, club, club.breakaways[done]) }
    }

    invariant are_proper_rivals(troupes)
    invariant if leader is none {
      every troupe in troupes {
        any it in club.breakaways { is_all_of(troupe, club, it) }
      }
    }

    invariant every done in 0..at {
      if leader is none and strength(club, club.breakaways[done]) > 1 {
        any troupe in troupes {
          troupe.dancers.size + 1 == strength(club, club.breakaways[done])
        }
      }
    }

    if troupe_of(club, breakaway, leader) is some(troupe) { troupes.push(troupe) }
  }

  troupes.sorted_by(troupe => -troupe.dancers.size)
}

fn troupe_of(club: Club, breakaway: Breakaway, leader: Neighbor?) -> Troupe? {
  claim if result is some(troupe) {
    has_nobody_twice(troupe) and is_drawn_from(troupe, club, breakaway)
  }

  claim if leader is none {
    if result is some(troupe) {
      is_all_of(troupe, club, breakaway)
    } else {
      strength(club, breakaway) <= 1
    }
  }

  founder = breakaway.founder
  followers = plotting.faithful(club, breakaway).filter(who => who != founder and who != leader)
  prove if leader is none and still_follows(club, breakaway, founder) {
    strength(club, breakaway) == followers.size + 1
  } by {
    headcount(followers + [founder], who => still_follows(club, breakaway, who))
  }

  if founder == leader or followers.is_empty() { return none }
  form_up(club.minds, :neighbor(founder), followers)
}

pub fn line_up(club: Club, take rivals: List<Troupe>) -> Lineup {
  claim result.rivals == rivals
  claim has_stand_in(result, club)
  claim if are_proper_rivals(rivals) { is_proper(result) }

  leader = if stand_in(club) is some(who) and not dances_in(rivals, who) {
    Person.neighbor(who)
  } else {
    :you
  }

  dancers = Neighbor.all.filter(
    who => leader != :neighbor(who) and not dances_in(rivals, who) and wants_to_come(club, who)
  )
  prove dancers.all_distinct(who => who) by {
    prove Neighbor.all.all_distinct(who => who)
    filter_adds_no_repeats(
      Neighbor.all,
      who => leader != :neighbor(who) and not dances_in(rivals, who) and wants_to_come(club, who),
    )
  }

  prove every who in dancers { leader != :neighbor(who) and not dances_in(rivals, who) }
  var main = form_up(club.minds, leader, dancers, casts: casts_tonight(club, leader, dancers))
  if leader != :you { main.dancers.push(:you) }
  Lineup { main, rivals }
}

// The casts whose night counts, if these are the ones who dance with the club.
fn casts_tonight(club: Club, leader: Person, dancers: [Neighbor]) -> List<List<Neighbor>> {
  with_the_club = Neighbor.all.filter(who => leader == :neighbor(who) or dancers.has(who))
  club.numbers.filter(it => it.counts(club.time.day, with_the_club)).map(it => it.cast)
}

// How the lot lines up on an ordinary night.
pub fn tonight(club: Club) -> Lineup {
  claim is_proper(result) and are_drawn_from_breakaways(result.rivals, club)

  line_up(club, rival_troupes(club, stand_in(club)))
}

// Whoever trusts the leader most steps up first, and brings the person they trust most. But a
// cast pair with each other, as far as their count allows.
pub fn form_up(
  minds: Minds,
  leader: Person,
  people: [Neighbor],
  casts: [List<Neighbor>] = [],
) -> Troupe {
  claim result.leader == leader and not result.dancers.has(:you)
  claim every who: Neighbor { result.dancers.has(:neighbor(who)) == people.has(who) }
  claim if people.all_distinct(who => who) {
    result.dancers.all_distinct(dancer => dancer) and result.dancers.size == people.size
  }

  var waiting = people.sorted_by(who => -trust_in(minds, who, leader))
  var dancers = List<Person>()
  while not waiting.is_empty() {
    invariant are_split(people, waiting, dancers)
    invariant if people.all_distinct(who => who) {
      waiting.all_distinct(who => who)
        and waiting.size + dancers.size == people.size
        and dancers.all_distinct(dancer => dancer)
        and every who in waiting { not dancers.has(:neighbor(who)) }
    }

    even_casts = casts.filter(cast => waiting.count(who => cast.has(who)) % 2 == 0)
    first = waiting.remove(next_up(waiting, even_casts))
    dancers.push(:neighbor(first))

    // Saying this between the two moves saves the prover a long search.
    prove are_split(people, waiting, dancers)
    partner = waiting.min_by(
      other => (not can_pair(first, other, even_casts), -minds.of(first).trust_in(other))
    ) else break
    dancers.push(:neighbor(partner))
    waiting.remove(waiting.find(partner) else panic("the partner was waiting"))
  }

  Troupe { leader, dancers }
}

// Whoever has nobody to pair with is passed over, and so ends up at the back.
fn next_up(waiting: [Neighbor], even_casts: [List<Neighbor>]) -> Size {
  claim waiting.is_empty() or result < waiting.size

  waiting.find_where(who => waiting.any(other => other != who and can_pair(who, other, even_casts)))
    else 0
}

// A cast with an even number still waiting has nobody to spare.
fn can_pair(one: Neighbor, other: Neighbor, even_casts: [List<Neighbor>]) -> Bool {
  even_casts.all(cast => cast.has(one) == cast.has(other))
}

fn trust_in(minds: Minds, who: Neighbor, person: Person) -> Int {
  match person {
    :you => minds.of(who).trust_in_you
    :neighbor(other) => minds.of(who).trust_in(other)
  }
}

// Dancing behind a neighbor builds trust in them, and staying home wears away trust in you.
pub fn dance(edit minds: Minds, lineup: Lineup) {
  for who in lineup.at_home() { minds.of(who).warm_to_you(-2) }
  for troupe in lineup.rivals {
    founder = troupe.leader.as_neighbor() else continue
    for who in troupe.neighbors() { minds.of(who).warm_to(founder, 2) }
  }

  leader = lineup.main.leader.as_neighbor() else return
  for who in lineup.main.neighbors() {
    edit mind = minds.of(who)
    mind.warm_to(leader, if leader.nature == :shy { 12 } else { 8 })
    if who.nature == :proud and not who.cares_about(leader) { mind.resent(:favored(leader), 4) }
  }
}
