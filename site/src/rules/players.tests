// Scripted players, who play whole seasons for the tests.
import random
import ./club { main_chat }
import ./ending { Ending }
import ./issues { issue_of }
import ./meaning { ChatId, Meaning }
import ./moves { Move, Place }
import ./people { Neighbor }
import ./season { Season, Turn, replay }

pub type Player = silent | hasty | careful | kingmaker | reckless | showman | pinner

pub fn turns_of(player: Player, seed: Int) -> List<Turn> {
  var season = Season(seed), luck = random.new(seed), turns = List<Turn>()
  while season.phase is not :over(_) {
    turn = next_turn(player, season, edit luck)
    expect season.play(turn)
    turns.push(turn)
  }

  turns
}

pub fn ending_for(player: Player, seed: Int) -> Ending? {
  if replay(seed, turns_of(player, seed)).phase is :over(ending) { ending } else { none }
}

pub fn next_turn(player: Player, season: Season, edit luck: random.Rng) -> Turn {
  if season.phase == :night { return :sleep }
  ideas: List<Move> = match player {
    :silent => []
    :hasty => any_answers(season, edit luck)
    :careful => careful_ideas(season)
    :kingmaker => [Move.say(:group(main_chat), :handover(:walter))] + careful_ideas(season)
    :reckless => reckless_ideas(season, edit luck)
    :showman => showman_ideas(season, edit luck)
    :pinner => pinner_ideas(season, edit luck)
  }

  if ideas.first_where(move => season.allows(:send(move))) is some(move) {
    :send(move)
  } else {
    :go_dancing
  }
}

fn any_answers(season: Season, edit luck: random.Rng) -> List<Move> {
  season.club.questions.map(
    it => Move.answer(it.id, luck.below(moves.answers(season.club, it).size))
  )
}

// Disappoints the happiest house, avoids jabs and promises, and then tends to the sorest neighbor.
fn careful_ideas(season: Season) -> List<Move> {
  club = season.club
  var ideas = List<Move>()
  for question in club.questions {
    lines = moves.answers(club, question)
    best = lines.max_by(line => prudence(season, line.meaning)) else continue
    ideas.push(:answer(question.id, lines.find(best) else 0))
  }

  for who in Neighbor.all.sorted_by(who => (who.nature != :proud, club.minds.of(who).goodwill())) {
    mind = club.minds.of(who)
    if mind.goodwill() >= 45 { continue }
    for grievance in mind.grievances {
      if not mind.heard.any(it => it.meaning == :apology(grievance)) {
        ideas.push(:say(:direct(who), :apology(grievance)))
      }
    }

    ideas.push(:say(:direct(who), :praise(who)))
  }

  ideas
}

fn prudence(season: Season, meaning: Meaning) -> Int {
  match meaning {
    :ruling(day, choice) => Neighbor.all
      .filter(who => who.circle == issue_of(day).rulings[choice].upsets)
      .sum(who => season.club.minds.of(who).goodwill())
    :kindness | :praise(_) | :apology(_) => 2
    :rebuff => 1
    else => 0
  }
}

fn reckless_ideas(season: Season, edit luck: random.Rng) -> List<Move> {
  club = season.club
  people = luck.sample(Neighbor.all, 2 + luck.below(9))
  chat: Size = club.messenger.chats.find_last_where(it => it.kind == :side) else main_chat
  place = luck.choice([Place.group(main_chat), :group(chat), :direct(people[1])]) else return []
  var ideas: List<Move> = any_answers(season, edit luck) + [
    Move.start_chat("Chat {luck.below(100)}", people),
    :add(chat, people[0]),
    :remove(chat, people[0]),
    :forward(luck.choice(club.messenger.inbox(:you))?.id else 0, place),
  ]
  for meaning in [
    Meaning.invitation,
    :check_in,
    :praise(people[0]),
    :jab(people[0]),
    :handover(people[0]),
  ] {
    ideas.push(:say(place, meaning))
  }

  if luck.choice(moves.known_grievances(club)) is some(it) { ideas.push(:say(place, :apology(it))) }
  luck.shuffle(edit ideas)
  ideas
}

// Puts on numbers and mostly calls them, but also meddles with their chats and offends their casts.
fn showman_ideas(season: Season, edit luck: random.Rng) -> List<Move> {
  club = season.club
  var ideas = List<Move>()
  for question in club.questions {
    if question.meaning == :whether_to_meet and luck.below(3) > 0 {
      ideas.push(:answer(question.id, if luck.below(12) == 0 { 1 } else { 0 }))
    }
  }

  for chat in 0..club.messenger.chats.size {
    if not moves.is_side_chat(club, chat) { continue }
    who = luck.choice(club.neighbors_in(chat)) else continue
    ideas.push(:put_on(chat, who))
    mischief = [
      Move.remove(chat, who),
      :add(chat, Neighbor.all[luck.below(30)]),
      :say(:direct(who), :jab(who)),
      :say(:direct(who), :handover(who)),
    ]
    if mischief.get(luck.below(24)) is some(move) { ideas.push(move) }
  }

  free = Neighbor.all.filter(who => club.number_of(who) is none or luck.below(10) == 0)
  if luck.below(4) == 0 {
    ideas.push(:start_chat("Troupe", luck.sample(free, min(free.size, 2 + luck.below(8)))))
  }

  ideas
    + any_answers(season, edit luck).filter(_ => luck.below(2) == 0)
    + reckless_ideas(season, edit luck)
}

// Pins and unpins, mostly what's said about somebody, and moves those people in and out of the
// chat.
fn pinner_ideas(season: Season, edit luck: random.Rng) -> List<Move> {
  club = season.club
  regulars = Neighbor.all[..6]
  side_chats = List
    .filled_by(club.messenger.chats.size, id => ChatId(id))
    .filter(id => moves.is_side_chat(club, id))
  chat = luck.choice(side_chats[..min(side_chats.size, 3)])
    else return [:start_chat("Us", regulars[..4])]
  who = regulars[luck.below(regulars.size)]
  inbox = club.messenger.inbox(:you)
  remarks = inbox.filter(it => it.words.meaning is :praise(_) | :jab(_))
  var ideas: List<Move> = [
    :start_chat("Them", luck.sample(regulars, 4)),
    :say(:group(chat), :praise(who)),
    :say(:group(chat), :jab(who)),
    :forward(luck.choice(remarks)?.id else 0, :group(chat)),
    :add(chat, who),
    :remove(chat, who),
    :pin(chat, luck.choice(inbox)?.id else 0),
    :unpin(chat, club.messenger.pin_in(chat) else 0),
  ]
  for it in remarks.filter(it => it.chat == chat) { ideas.push(:pin(chat, it.id)) }
  luck.shuffle(edit ideas)
  if luck.below(5) == 0 { showman_ideas(season, edit luck) } else { ideas }
}
