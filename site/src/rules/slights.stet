// What the neighbors find out at dusk without being told: silences, and chats that they aren't in.
import ./club { Club, Question, main_chat }
import ./meaning { ChatId, Day }
import ./messenger { Messenger }
import ./mind { Mind }
import ./people { Neighbor }
import ./reactions { feel_left_out, promise_heard, sting }

// A side chat feels abandoned after this many days without a word from you.
pub const patience_days = 3

// How many outsiders catch on to a side chat on each day that you use it.
const spotters_a_day = 2

pub type Slight =
  | unanswered(asker: Neighbor)
  | stepped_in(understudy: Neighbor)
  | gone_quiet(ChatId)
  | spotted(ChatId, outsiders: List<Neighbor>)

// Lets the day's slights sink in, and returns them for the recap.
// The understudy is the neighbor who settles the club's questions when you don't.
pub fn count_at_dusk(edit club: Club, understudy: Neighbor) -> List<Slight> {
  var slights = List<Slight>()
  for question in replace(edit club.questions, []) {
    resent_silence(edit club, question)
    if not slights.has(:unanswered(question.asker)) { slights.push(:unanswered(question.asker)) }
    if question.meaning is :issue(_) {
      step_in(edit club, understudy)
      slights.push(:stepped_in(understudy))
    }
  }

  for chat in 0..club.messenger.chats.size {
    if club.messenger.chats[chat].kind == :side
        and count_side_chat(edit club, chat) is some(slight) {
      slights.push(slight)
    }
  }

  slights
}

// Only those who've been in the chat ever since a question can know that it went unanswered.
fn resent_silence(edit club: Club, question: Question) {
  claim every who: Neighbor {
    club.messenger.has_stayed_since(:neighbor(who), question.id)
      or club.minds.of(who) == (old club.minds).of(who)
  }

  for who in Neighbor.all {
    if not club.messenger.has_stayed_since(:neighbor(who), question.id) { continue }
    edit mind = club.minds.of(who)
    if who.cares_about(question.asker) {
      mind.resent_afresh(
        :ignored(question.asker),
        sting(who, if who == question.asker { 12 } else { 6 }),
      )
    } else {
      mind.warm_to_you(-2)
    }

    if question.meaning is :issue(day) and promise_heard(mind, day) is not none {
      mind.resent(:broken_promise(day), sting(who, 12))
    }
  }
}

// No speech can make someone who's removed mind a silence over a question that they leave behind.
// A speech names only the asker, so this rules out one about any silence over their questions.
pub fn rule_out_silences(edit mind: Mind, chat: ChatId, waiting: [Question]) {
  for question in waiting {
    if question.chat == chat { mind.rule_out(:ignored(question.asker)) }
  }
}

fn step_in(edit club: Club, understudy: Neighbor) {
  club.say(
    main_chat,
    :neighbor(understudy),
    "Nobody answered, so I knocked on a few doors and sorted it out. I hope that's all right.",
  )
  for who in Neighbor.all { club.minds.of(who).warm_to(understudy, 5) }
}

// The last day on which you wrote in a chat. Pinning and unpinning count.
pub fn last_written(messenger: Messenger, chat: ChatId) -> Day? {
  messenger.inbox(:you).last_where(it => it.chat == chat and it.sender == :you)?.time.day
}

fn count_side_chat(edit club: Club, chat: ChatId) -> Slight? {
  last_spoke = try last_written(club.messenger, chat)
  quiet_days = club.time.day - last_spoke
  if quiet_days == 0 { return spot(edit club, chat) }
  if quiet_days != patience_days { return none }

  members = club.neighbors_in(chat)
  speaker = try club.luck.choice(members)
  club.say(chat, :neighbor(speaker), "Hello? Is this chat still a thing, or have we been replaced?")
  for member in members { club.minds.of(member).warm_to_you(-sting(member, 6)) }
  :gone_quiet(chat)
}

// An outsider sees a friend's phone light up with the chat's name. They learn nothing that was
// said. Someone who has been in it isn't open to that grievance, so isn't one of them.
fn spot(edit club: Club, chat: ChatId) -> Slight? {
  var outsiders = friends_left_out(club.neighbors_in(chat))
  outsiders.retain(who => club.minds.of(who).is_open_to(:left_out(chat)))
  outsiders.truncate(spotters_a_day)
  for who in outsiders { feel_left_out(edit club.minds.of(who), who, chat) }
  if outsiders.is_empty() { none } else { :spotted(chat, outsiders) }
}

// Those who aren't among the members but have a close friend who is, the most sensitive first.
pub fn friends_left_out(members: [Neighbor]) -> List<Neighbor> {
  Neighbor.all
    .filter(who => not members.has(who) and who.close_friends().any(friend => members.has(friend)))
    .sorted_by(who => -sting(who, 10))
}
