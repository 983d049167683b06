// A season of ten days, and the moves that play it. The same seed and moves give the same season.
import json { Json }
import ./aftermath
import ./club { Club, adds_to_no_cast, main_chat, morning }
import ./ending { Ending, Favorite, is_as_promised, is_lineup_for }
import ./evening { Lineup, is_proper }
import ./favors { favor_of }
import ./grapevine
import ./issues { issue_of }
import ./meaning { Day, last_day }
import ./messenger { keeps_history }
import ./mind { Mood }
import ./moves { Move }
import ./people { Neighbor }
import ./pins
import ./plotting
import ./rehearsals { Rehearsal }
import ./shop_talk
import ./slights { Slight }
import ./small_talk

// Your old phone has enough battery for this many messages a day.
pub const full_battery = 5

const minutes_a_move = 115
const dusk = 19 * 60

pub type Battery = Int where 0 <= it <= full_battery
pub type Phase = daytime | night | over(Ending)
pub type Turn = send(Move) | go_dancing | sleep
pub Turn is Json

pub data Evening {
  day: Day,
  lineup: Lineup,
  slights: List<Slight>,
  moods: List<Mood>,
  rehearsals: List<Rehearsal>,
  favorite: Favorite,
}

pub type Season {
  pub readonly club: Club,
  pub readonly phase: Phase = :daytime,
  pub readonly battery: Battery = full_battery,
  pub readonly evenings: List<Evening> = [],
  pub readonly turns: List<Turn> = [],  // Those that have been played.
  understudy: Neighbor,
}
  claim every night in @evenings { is_proper(night.lineup) }
  // No turn takes back a message, or changes who has it.
  claim every method { keeps_history(old @club.messenger, @club.messenger) }
  claim every method { adds_to_no_cast(old @club.numbers, @club.numbers) }
  claim if @phase is :over(outcome) {
    is_as_promised(outcome, @club)
      and @evenings.last() is some(night)
      and is_lineup_for(night.lineup, outcome)
  }

pub fn Season.new(seed: Int) -> Season {
  var club = Club(seed)
  understudy =
    club.luck.choice(Neighbor.all.filter(who => who.nature == :shy)) else panic("nobody is shy")
  var season = Season { club, understudy }
  season.open_morning()
  season
}

// Stops at a turn that isn't allowed, since the later ones were chosen in the light of it.
pub fn replay(seed: Int, turns: [Turn]) -> Season {
  // No turn is skipped, and the season goes as far as the rules allow.
  spec played = result.turns.size
  claim played <= turns.size and result.turns == turns[..played]
  claim played == turns.size or not result.allows(turns[played])

  var season = Season(seed)
  for at, turn in turns {
    invariant season.turns == turns[..at]

    if not season.play(turn) { break }
  }

  season
}

pub fn Season.day(self) -> Day { @club.time.day }

pub fn Season.can_send(self) -> Bool { @phase == :daytime and @battery > 0 }

pub fn Season.allows(self, turn: Turn) -> Bool {
  match turn {
    :send(move) => @can_send() and moves.is_allowed(@club, move)
    :go_dancing => @phase == :daytime
    :sleep => @phase == :night
  }
}

// Returns false, and changes nothing, if the turn isn't allowed.
pub fn Season.play(edit self, turn: Turn) -> Bool {
  claim result == old @allows(turn)
  claim if result and turn is :send(move) { moves.is_allowed(old @club, move) }
  claim if result { @turns == old @turns + [turn] } else { identical(self, old self) }

  // A pin or an unpin costs one message, and changes nothing in anyone's mind as it's made.
  claim if result and turn is :send(:pin(_, _) | :unpin(_, _)) {
    @battery == old @battery - 1 and identical(@club.minds, old @club.minds)
  }

  // So no move can make use of what you read on a borrowed phone.
  claim if old @phase is :over(_) { not result }

  if not @allows(turn) { return false }
  match turn {
    :send(move) => @send(move)
    :go_dancing => @go_dancing()
    :sleep => @sleep()
  }

  @turns.push(turn)
  true
}

fn Season.send(edit self, move: Move) {
  proved require @phase == :daytime

  @battery -= 1
  @club.time.minute += minutes_a_move
  aftermath.play_out(edit @club, move, is_battery_flat: @battery == 0)
}

fn Season.go_dancing(edit self) {
  proved require @phase == :daytime

  @club.time.minute = dusk
  counted = slights.count_at_dusk(edit @club, @understudy)
  grapevine.spread(edit @club)
  small_talk.compare_notes(edit @club)

  (outcome, lineup) = ending.play_night(edit @club)

  // Nothing is left to rehearse on the last night.
  held: List<Rehearsal> = if outcome is none { rehearsals.hold(edit @club, lineup) } else { [] }
  phase: Phase = if outcome is some(it) { :over(it) } else { :night }
  @evenings.push(Evening {
    day: @day(),
    lineup,
    slights: counted,
    moods: @faces_in(lineup, phase),
    rehearsals: held,
    favorite: ending.favorite_in(@club.minds),
  })

  @phase = phase
}

// A face shows what someone thinks of you, until they have a leader whom they chose themselves.
fn Season.faces_in(self, lineup: Lineup, phase: Phase) -> List<Mood> {
  var moods = @club.minds.moods()
  if phase is :over(:new_leader(_)) {
    for who in lineup.main.neighbors() { moods[Int(who)] = :devoted }
  }

  moods
}

fn Season.sleep(edit self) {
  @club.time.minute = 23 * 60
  plotting.overnight(edit @club)
  for who in Neighbor.all { @club.minds.of(who).is_invited = false }

  @club.time.day += 1
  @club.time.minute = morning
  (@phase, @battery) = (:daytime, full_battery)
  pins.take_to_heart(edit @club.minds, @club.messenger)
  @open_morning()
}

fn Season.open_morning(edit self) {
  proved require @phase == :daytime

  day = @day()
  favor = favor_of(day)
  chat = @club.chat_with(favor.asker)
  @club.say(chat, :neighbor(favor.asker), favor.opening.text, favor.opening.meaning)
  @club.ask(chat, favor.asker, favor.question, :favor(day))

  issue = issue_of(day)
  for (speaker, text) in issue.remarks { @club.say(main_chat, :neighbor(speaker), text) }
  @club.ask(main_chat, issue.asker, issue.question, :issue(day))

  for rehearsal in @evenings.last()?.rehearsals else [] {
    shop_talk.look_back(edit @club, rehearsal)
  }

  rehearsals.open_morning(edit @club)
}
