// How the numbers get on, from one day to the next.
import ./challenges
import ./club { Club, Number, Progress }
import ./evening { Lineup, is_in }
import ./meaning { last_day }
import ./mind { Mind, Minds }
import ./people { Neighbor }
import ./wording

// What a show adds to the cast's trust in you, and to everyone's trust in its captain.
pub const triumph = 20
pub const stardom = 5

pub type Outcome = counted | shown | no_captain | too_few | dropped

// A night on which a number was called.
pub data Rehearsal {
  ordinal: Size,            // How many of the season's numbers began before this one.
  number: Number,           // As it stood after that night.
  present: List<Neighbor>,  // Those of the cast who were with the club.
  outcome: Outcome,
}

pub fn Rehearsal.counted(self) -> Bool { @outcome is :counted | :shown }

pub fn Rehearsal.absent(self) -> List<Neighbor> {
  @number.cast.filter(who => not @present.has(who))
}

// What comes of today's calls, once the club has danced.
pub fn hold(edit club: Club, lineup: Lineup) -> List<Rehearsal> {
  // Only a show changes any feelings, and only of those who danced with the club or led it.
  claim every who: Neighbor {
    (is_in(lineup.main, :neighbor(who)) and result.any(it => it.outcome == :shown))
      or club.minds.of(who) == (old club.minds).of(who)
  }

  with_the_club = lineup.main.neighbors()
  var held = List<Rehearsal>()
  for ordinal, called in copy club.numbers {
    if called.last_called != club.time.day { continue }
    counts = called.counts(club.time.day, with_the_club)
    if counts { club.count_night(called.chat) }

    number = copy club.numbers[ordinal]
    present = number.cast.filter(who => with_the_club.has(who))
    outcome = outcome_of(number.progress, counts, present.has(number.captain))
    held.push(Rehearsal { ordinal, number, present, outcome })
  }

  shows = held.filter(it => it.outcome == :shown).map(it => it.number)
  if not shows.is_empty() {
    applaud(edit club.minds, shows, with_the_club)

    // A challenge that came at dusk may be about something that the show has put right.
    challenges.close_settled(edit club)
  }

  held
}

table outcome_of(progress: Progress, counts: Bool, has_captain: Bool) -> Outcome {
  :dropped | _    | _     => :dropped
  :shown   | _    | _     => :shown
  _        | true | _     => :counted
  _        | _    | false => :no_captain
  _        | _    | _     => :too_few
}

fn applaud(edit minds: Minds, shows: [Number], with_the_club: [Neighbor]) {
  claim every who: Neighbor {
    with_the_club.has(who) or minds.of(who) == (old minds).of(who)
  }

  for who in Neighbor.all {
    if with_the_club.has(who) { enjoy(edit minds.of(who), who, shows) }
  }
}

// A dancer's own show comes first, so it doesn't matter which of two numbers began earlier.
fn enjoy(edit mind: Mind, who: Neighbor, shows: [Number]) {
  if shows.any(show => show.cast.has(who)) {
    mind.warm_to_you(triumph)
    if mind.grievances.first() is some(oldest) { mind.settle(copy oldest) }
  }

  for show in shows {
    mind.settle(:left_out(show.chat))
    mind.warm_to(show.captain, stardom)
  }
}

// Each captain asks whether to meet, until time runs out.
pub fn open_morning(edit club: Club) {
  for number in copy club.numbers {
    if number.progress != :rehearsing { continue }
    if club.time.day == last_day {
      club.drop(number.chat)
    } else {
      text = wording.whether_to_meet(number.captain.nature)
      club.ask(number.chat, number.captain, text, :whether_to_meet)
    }
  }
}
