// A slow model of numbers, which follows whole seasons. It restates README.md's rules for them,
// and has to stay apart from the code that it checks.
import random
import ./ending
import ./grapevine
import ./meaning { ChatId, Grievance }
import ./mind { Minds }
import ./people { Neighbor }
import ./players { next_turn }
import ./season { Evening, Season, Turn }
import ./slights
import ./small_talk

data Act {
  chat: ChatId,
  captain: Neighbor,
  cast: List<Neighbor>,
  nights: Int = 0,
  is_called: Bool = true,
  is_dropped: Bool = false,
}

fn Act.is_on(self) -> Bool { @nights < 3 and not @is_dropped }

fn may_start(acts: [Act], game: Season, chat: ChatId) -> Bool {
  members = game.club.neighbors_in(chat)
  game.club.messenger.chats[chat].kind == :side
    and 3 <= members.size <= 8
    and game.day() <= 7
    and acts.all(
      act => act.chat != chat and not (act.is_on() and act.cast.any(it => members.has(it)))
    )
}

fn follow(edit act: Act, turn: Turn, before: Season, after: Season) {
  match turn {
    :send(:remove(chat, who)) if chat == act.chat => {
      act.cast.retain(it => it != who)
      if act.is_on() and (who == act.captain or act.cast.size < 3) { act.is_dropped = true }
    }
    :send(:answer(id, choice))
      if before.club.questions.any(it => it.id == id and it.chat == act.chat) => if choice == 0 {
        act.is_called = true
      } else {
        act.is_dropped = true
      }
    :go_dancing => {
      there = act.cast.filter(who => is_with_the_club(after, who))
      if act.is_on() and act.is_called and there.has(act.captain) and there.size >= 3 {
        act.nights += 1
      }
    }
    :sleep => {
      act.is_called = false
      if act.is_on() and after.day() == 10 { act.is_dropped = true }
    }
    else => {}
  }
}

fn tonight(game: Season) -> Evening { game.evenings[game.evenings.size - 1] }

fn is_with_the_club(game: Season, who: Neighbor) -> Bool {
  main = tonight(game).lineup.main
  main.leader == :neighbor(who) or main.dancers.has(:neighbor(who))
}

// Returns the kinds of thing that happened, so that the test can't pass by meeting none of them.
fn check_season(seed: Int) -> Set<Text> {
  var game = Season(seed), luck = random.new(seed), acts = List<Act>(), seen = Set<Text>()
  while game.phase is not :over(_) {
    (before, earlier) = (copy game, copy acts)
    check_refusals(acts, game)
    turn = next_turn(:showman, game, edit luck)
    expect game.play(turn)
    for edit act in acts { follow(edit act, turn, before, game) }
    if turn is :send(:put_on(chat, captain)) {
      acts.push(Act { chat, captain, cast: before.club.neighbors_in(chat) })
    }

    check_state(acts, game)
    for at, was in earlier {
      if acts[at].is_dropped and not was.is_dropped {
        expect acts[at].cast.all(who => game.club.minds.of(who).holds(:dropped(was.chat)))
        seen.add(if turn == :sleep { "out of time" } else { "called off" })
      }
    }

    if turn == :sleep { check_talk(earlier, before, game) }
    if turn != :go_dancing { continue }
    counted =
      acts.filter(act => earlier.any(was => was.chat == act.chat and was.nights < act.nights))
    expect tonight(game).rehearsals.map(it => (it.number.chat, it.counted()))
      == acts.filter(act => act.is_called).map(act => (act.chat, counted.has(act)))
    expect tonight(game).favorite == ending.favorite_in(game.club.minds)
    check_pairs(counted, tonight(game))
    check_shows(counted.filter(act => act.nights == 3), before, game)
    for it in tonight(game).rehearsals { seen.add(it.outcome.name) }
  }

  seen
}

fn check_refusals(acts: [Act], game: Season) {
  if not game.can_send() { return }
  for chat in 0..game.club.messenger.chats.size {
    captain = game.club.neighbors_in(chat).first() else continue
    expect game.allows(:send(:put_on(chat, captain))) == may_start(acts, game, chat)
  }
}

fn check_state(acts: [Act], game: Season) {
  expect game.club.numbers.map(
    it => (it.chat, it.captain, it.cast, Int(it.nights), it.progress == :dropped)
  ) == acts.map(act => (act.chat, act.captain, act.cast, act.nights, act.is_dropped))
  for who in Neighbor.all {
    casts = acts.filter(act => act.is_on() and act.cast.has(who)).map(act => act.chat)
    expect casts.size <= 1 and casts.first() == game.club.number_of(who)?.chat
  }

  if game.phase != :daytime { return }
  expect game.club.questions
      .filter(it => it.meaning == :whether_to_meet)
      .map(it => (it.chat, it.asker))
    == acts.filter(act => act.is_on() and not act.is_called).map(act => (act.chat, act.captain))
  for act in acts.filter(it => it.is_called) {
    expect act.cast.all(who => game.club.minds.of(who).is_invited)
  }
}

fn check_talk(acts: [Act], night: Season, morning: Season) {
  fresh =
    morning.club.messenger.inbox(:you).filter(it => it.id >= night.club.messenger.message_count())
  for act in acts {
    talk = fresh.filter(it => it.chat == act.chat and it.words.meaning == :chatter)
    expect talk.size == if act.is_called and act.cast.size >= 2 { 2 } else { 0 }
    if talk.is_empty() { continue }
    expect act.cast.count(who => talk.any(it => it.sender == :neighbor(who))) == 2
    for who in act.cast.filter(it => not is_with_the_club(night, it)) {
      expect talk.any(it => it.words.text.contains(who.label))
    }
  }
}

fn check_pairs(counted: [Act], night: Evening) {
  for act in counted {
    in_each_pair = night.lineup.main.dancers.chunks(2)
      .list()
      .map(pair => act.cast.count(who => pair.has(:neighbor(who))))
    expect in_each_pair.count(it => it == 1) <= 1
  }
}

// Everyone's feelings are what the dusk and the dance left them, and then just what the shows add.
fn check_shows(shows: [Act], before: Season, after: Season) {
  danced = after_the_dance(before, tonight(after))
  for who in Neighbor.all {
    (was, now) = (danced.of(who), after.club.minds.of(who))
    watched = shows.filter(_ => is_with_the_club(after, who))
    if watched.is_empty() { expect now == was }

    took_part = watched.any(act => act.cast.has(who))
    expect now.trust_in_you == min(100, was.trust_in_you + (if took_part { 20 } else { 0 }))
    kept = was.grievances[min(was.grievances.size, if took_part { 1 } else { 0 })..]
    expect now.grievances
      == kept.filter(it => not watched.any(act => it == Grievance.left_out(act.chat)))
    for other in Neighbor.all {
      expect now.trust_in(other)
        == min(100, was.trust_in(other) + 5 * watched.count(act => act.captain == other))
    }
  }
}

fn after_the_dance(before: Season, night: Evening) -> Minds {
  var club = copy before.club, understudy = Neighbor.olek
  for slight in night.slights {
    if slight is :stepped_in(who) { understudy = who }
  }

  _ = slights.count_at_dusk(edit club, understudy)
  grapevine.spread(edit club)
  small_talk.compare_notes(edit club)
  _ = ending.play_night(edit club)
  club.minds
}

test "numbers follow the model through twenty seasons, which meet every way for one to go" {
  set_time_limit(180s)
  seen = Set.of(List.filled_by(20, seed => seed).flat_map(seed => check_season(seed).keys()))
  expect seen.keys().sorted()
    == ["called off", "counted", "dropped", "no_captain", "out of time", "shown", "too_few"]
}

test "numbers follow the model through a season with any seed" (seed: u16) {
  set_time_limit(120s)
  _ = check_season(seed)
}
