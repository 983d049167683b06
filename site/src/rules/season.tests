import random
import ./meaning { ChatId, Grievance, Meaning }
import ./people { Person }
import ./players { Player, ending_for, next_turn, turns_of }
import ./playing { begin_day, dance, last_word, send, trust_of }
import ./wording

test "the battery lasts five messages, and is full again in the morning" {
  var season = Season(1)
  hello = Turn.send(:say(:direct(:lou), :check_in))
  for _ in 0..5 { expect season.play(hello) }
  expect not season.play(hello) and not season.play(:sleep)
  expect season.play(:go_dancing) and not season.play(:go_dancing)
  expect season.play(:sleep) and season.day() == 2 and season.battery == 5
}

test "luck plays no part in the README's first day" (seed: u32) {
  var season = Season(seed)
  begin_day(edit season)
  for meaning in [Meaning.check_in, :apology(:overruled(1))] {
    send(edit season, :say(:direct(:carmen), meaning))
  }

  expect trust_of(season, [:carmen]) == [47] and last_word(season, :lupe) == "I see."
  expect last_word(season, :carmen) == "Thank you for saying so. It's forgotten."
  dance(edit season)
  expect season.evenings[0].lineup.at_home() == [:rico] and season.evenings[0].slights == []
}

test "only one neighbor can be asked to lead each night" {
  var season = Season(1)
  expect not season.play(:send(:say(:direct(:lou), :handover(:gus))))
  expect season.play(:send(:say(:direct(:lou), :handover(:lou))))
  expect not season.play(:send(:say(:direct(:gus), :handover(:gus))))
}

test "a side chat needs a name and two different guests, and the main chat keeps everyone" {
  move = each(
    Move.start_chat(" ", [:mei, :dot]),
    :start_chat("Us", [:mei]),
    :start_chat("Us", [:mei, :mei]),
    :remove(main_chat, :mei),
    :say(:group(99), :invitation),
    :say(:direct(:mei), :apology(:overruled(1))),
  )
  expect not Season(1).allows(:send(move))
}

test "each ending can be reached" {
  expect ending_for(:careful, 1) == :one_troupe
  expect ending_for(:hasty, 1) is some(:two_rivals(_))
  expect ending_for(:kingmaker, 1) == :new_leader(:walter)
  expect ending_for(:silent, 1) is some(:new_leader(who)) and who.nature == :shy
}

test "one big side chat on the last day doesn't give a careful player's club away" {
  (guests, dancing) = each((20, 29), (30, 30))
  var season = Season(1), luck = random.new(1)
  while season.day() < 10 { expect season.play(next_turn(:careful, season, edit luck)) }
  expect season.play(:send(:start_chat("Everyone", Neighbor.all[..guests])))
  while season.phase == :daytime { expect season.play(next_turn(:careful, season, edit luck)) }
  expect season.phase == :over(:one_troupe)
  expect season.evenings[9].lineup.main.neighbors().size == dancing
}

test "a breakaway of ten splits the club, even if its founder was asked to lead the last night" {
  let_grace_lead = Turn.send(:say(:direct(:grace), :handover(:grace)))
  var season = Season(1), luck = random.new(1)

  // Only the first offer of the lead settles her grievances, so this uses that up.
  expect season.play(let_grace_lead)
  while season.day() < 8 { expect season.play(next_turn(:careful, season, edit luck)) }
  expect season.play(:send(:say(:group(main_chat), :jab(:grace))))
  for _ in 0..2 { expect season.play(:go_dancing) and season.play(:sleep) }
  expect season.play(let_grace_lead) and season.play(:go_dancing)

  expect season.club.breakaways.map(it => plotting.faithful(season.club, it).size) == [10]
  expect season.phase == :over(:two_rivals(:grace))
}

test "Priya doesn't say that she'll be there on the last night, and then stay home" {
  turns = turns_of(:hasty, 1)
  var season = replay(1, turns[..turns.size - 1])
  expect season.invite(:priya) == "Not tonight. It's going to take more than that."
  expect season.play(:go_dancing) and season.evenings[9].lineup.at_home().has(:priya)
}

test "on every day of a season, whoever you invite last does what they told you" {
  set_time_limit(120s)
  seed = each(0..4)
  var season = Season(seed), luck = random.new(seed)
  for day in 1..=last_day {
    // Silence and gossip would change minds at dusk, after the reply.
    for question in copy season.club.questions {
      lines = moves.answers(season.club, question)
      dull = lines.filter(it => it.meaning is not (:jab(_) | :praise(_)))
      choice = lines.find(dull[luck.below(dull.size)]) else panic("it came from there")
      expect season.play(:send(:answer(question.id, choice)))
    }

    for who in Neighbor.all {
      var trial = copy season
      reply = trial.invite(who)
      expect trial.play(:go_dancing)
      expect reply == wording.rsvp(trial.evenings[day - 1].lineup.whereabouts(who), who.nature)
    }

    expect season.play(:go_dancing) and season.play(:sleep) == (day < last_day)
  }
}

// Returns their reply.
fn Season.invite(edit self, who: Neighbor) -> Text? {
  reply = @club.messenger.message_count() + 1
  expect @play(:send(:say(:direct(who), :invitation)))
  @club.messenger.message_for(:you, reply)?.words.text
}

test "the rules hold after every turn of a whole season" {
  set_time_limit(120s)
  player = each(Player.hasty, :reckless, :showman, :pinner)
  seed = each(0..20)
  var season = Season(seed), luck = random.new(seed)
  while season.phase is not :over(_) {
    before = copy season
    expect season.play(next_turn(player, before, edit luck))
    check_turn(before, season)
  }

  check_phones(season.club)
  expect season.evenings.map(night => Int(night.day)) == [1, 2, 3, 4, 5, 6, 7, 8, 9, 10]
  for night in season.evenings { check_lineup(night.lineup) }
}

// These turns as they'd have been saved by a version that sent one more message after `kept` of
// them.
fn renumbered(turns: [Turn], kept: Size) -> List<Turn> {
  turns[..kept] + turns[kept..].map(turn => match turn {
    :send(:answer(id, choice)) => Turn.send(:answer(id + 1, choice))
    else => turn
  })
}

test "a player who answered everyone isn't accused of silence by a later version" {
  season = replay(1, renumbered(turns_of(:careful, 1), 10))
  expect not season.evenings.any(night => night.slights.any(it => it is :unanswered(_)))
}

// A save that was edited, or made by an older version, can hold any turn at all.
test "the rules hold whatever turns a save asks for" (turns: List<Turn>) {
  set_time_limit(120s)
  var season = with_a_breakaway()
  for turn in turns {
    before = copy season
    if season.play(turn) { check_turn(before, season) }
  }

  check_phones(season.club)
}

test "a move that's aimed at any chat of a real season keeps the rules" {
  before = with_a_breakaway()
  for chat in 0..=before.club.messenger.chats.size {
    for move in [
      Move.add(chat, :lou),
      :remove(chat, :mei),
      :say(:group(chat), :check_in),
      :forward(0, :group(chat)),
    ] {
      var season = copy before
      if not season.play(:send(move)) { continue }
      expect belongs(before.club, chat, :you)
      check_turn(before, season)
    }
  }
}

fn with_a_breakaway() -> Season {
  season = replay(1, [:send(:start_chat("Us", [:edna, :omar])), :go_dancing, :sleep])
  expect not season.club.breakaways.is_empty()
  season
}

fn check_turn(before: Season, after: Season) {
  expect after.club.messenger.message_count() >= before.club.messenger.message_count()
  check_deliveries(before.club, after.club)
  check_breakaways(before.club, after.club)
  check_grievances(after.club)
  check_crowds(before, after)
  if after.evenings.get(before.evenings.size) is some(night) {
    check_rivals(after.club, night.lineup)
    check_lead(before.club, night)
  }
}

fn check_lead(club: Club, night: Evening) {
  for message in club.messenger.inbox(:you) {
    :handover(who) = message.words.meaning else continue
    if message.time.day == night.day and message.copy_of is none {
      expect not night.lineup.at_home().has(who)
    }
  }
}

// A crowd changes no trust between neighbors, even by the replies and gossip of the same turn.
fn check_crowds(before: Season, after: Season) {
  crowd = match after.turns.last() {
    some(:send(:start_chat(_, guests))) => guests.size
    some(:send(:add(chat, _))) => after.club.neighbors_in(chat).size
    else => return
  }

  if crowd <= 8 { return }
  for who in Neighbor.all {
    (was, now) = (before.club.minds.of(who), after.club.minds.of(who))
    expect Neighbor.all.filter(other => was.trust_in(other) != now.trust_in(other)) == []
  }
}

fn check_rivals(club: Club, lineup: Lineup) {
  for troupe in lineup.rivals {
    expect club.breakaways.any(
      it => troupe.leader == :neighbor(it.founder)
        and troupe.dancers.all(dancer => belongs(club, it.chat, dancer))
    )
  }
}

fn belongs(club: Club, chat: ChatId, who: Person) -> Bool {
  club.messenger.chats.get(chat) is some(found) and found.members.has(who)
}

fn check_deliveries(before: Club, after: Club) {
  for who in after.messenger.chats[main_chat].members {
    for id in before.messenger.message_count()..after.messenger.message_count() {
      message = after.messenger.message_for(who, id) else continue
      expect belongs(before, message.chat, who) or belongs(after, message.chat, who)
    }
  }
}

// Whoever is new to a breakaway chat had its grievance, and trusted its founder, before this turn.
fn check_breakaways(before: Club, after: Club) {
  for id, chat in after.messenger.chats {
    if chat.kind != :breakaway {
      expect chat.members.has(:you) or chat.members.size == 2
      continue
    }

    for member in chat.members.filter(it => not belongs(before, id, it)) {
      breakaway = after.breakaways.first_where(it => it.chat == id) else panic("no founder")
      mind = before.minds.of(member.as_neighbor() else panic("you're in a breakaway"))
      expect mind.grievances.has(breakaway.grievance) and mind.trust_in(breakaway.founder) >= 60
    }
  }
}

// Each grievance is about something that you really did, and that didn't go its holder's way.
fn check_grievances(club: Club) {
  yours = club.messenger.inbox(:you).map(it => it.words).filter(it => it.author == :you)
  deeds = yours.map(it => it.meaning)
  for who in Neighbor.all {
    mind = club.minds.of(who)
    expect mind.grievances.filter(it => not has_grounds(club, deeds, who, it)) == []
    has_left = yours.filter(it => it.meaning == :removed(who)).map(it => it.chat)
    expect (who, has_left.filter(chat => mind.holds(:left_out(chat)))) == (who, [])
  }
}

fn has_grounds(club: Club, deeds: [Meaning], who: Neighbor, grievance: Grievance) -> Bool {
  match grievance {
    :overruled(day) => deeds.any(
      it => it is :ruling(ruled, choice)
        and ruled == day
        and not issue_of(day).rulings[choice].pleases.has(who.circle)
    )
    :broken_promise(day) => deeds.any(
      it => it is :promise(due, choice) and due == day and not deeds.has(:ruling(day, choice))
    )
    :ignored(asker) => club.minds.of(asker).heard.any(
      it => it.author == :neighbor(asker)
        and it.meaning is :issue(_) | :favor(_) | :complaint(_) | :whether_to_meet
    )
    :mocked(target) => deeds.has(:jab(target))
    :leaked(author) => club.messenger.inbox(:you)
      .any(it => it.sender == :you and it.words.author == :neighbor(author))
    :removed(member) => deeds.has(:removed(member))
    :favored(leader) => deeds.has(:handover(leader)) and leader != who
    :left_out(chat) => moves.is_side_chat(club, chat) and not belongs(club, chat, :neighbor(who))
    :dropped(chat) => club.number_in(chat)?.progress == :dropped
  }
}

// Nobody has reacted to words that aren't on their phone, and every copy matches what its author
// sent.
fn check_phones(club: Club) {
  for who in Neighbor.all {
    inbox = club.messenger.inbox(:neighbor(who))
    expect club.minds.of(who).heard.all(words => inbox.any(it => it.words == words))
    for message in inbox {
      original = club.messenger.message_for(message.words.author, message.words.origin)
      expect original?.words.text == message.words.text
    }
  }
}

fn check_lineup(lineup: Lineup) {
  placed = lineup.main.neighbors() + lineup.rivals.flat_map(it => it.neighbors()) + lineup.at_home()
  expect placed.size == 30 and Set.of(placed).size == 30
}
