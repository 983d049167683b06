// How remarks travel. In each round, the neighbors may forward what has reached them since the last
// one, so a juicy remark moves one friend farther each time.
import ./club { Club }
import ./meaning { Grievance, MessageId }
import ./messenger { Message }
import ./people { Nature, Neighbor }
import ./reactions { leaked_author, sore_point }
import ./wording

pub fn spread(edit club: Club) {
  (first, end) = (club.first_fresh, club.messenger.message_count())
  club.first_fresh = end
  for id in first..end {
    for teller in Neighbor.all {
      message = club.messenger.message_for(:neighbor(teller), id) else continue
      listener = listener_for(club, teller, message) else continue
      if club.luck.below(100) < eagerness(
        teller.nature,
        concerns(club, message) == listener and teller.cares_about(listener),
      ) {
        pass_on(edit club, teller, listener, message)
      }
    }
  }
}

// The chance in a hundred that someone forwards a message.
table eagerness(nature: Nature, is_about_a_friend: Bool) -> Int {
  :gossip | _    => 100
  :loyal  | _    => 0
  _       | true => 60
  :shy    | _    => 3
  _       | _    => 12
}

// The neighbor who would most want to know about a message.
fn concerns(club: Club, message: Message) -> Neighbor? {
  if leaked_author(message, club.messenger.chats) is some(author) { return author }
  if message.words.author != :you { return none }
  match message.words.meaning {
    :jab(who) | :praise(who) => who
    else => none
  }
}

// Whom the teller would forward this to, if it's worth forwarding at all.
fn listener_for(club: Club, teller: Neighbor, message: Message) -> Neighbor? {
  words = message.words
  if message.sender == :neighbor(teller) { return none }
  if concerns(club, message) is some(who) and who != teller {
    mind = club.minds.of(who)
    knows = if words.author == :you {
      mind.has_heard(words)
    } else {
      mind.known_leaks.has(words.origin)
    }

    if not knows { return who }
  }

  if words.author != :you or words.meaning is not (:jab(_) | :opened) { return none }
  teller.close_friends().first_where(friend => not club.minds.of(friend).has_heard(words))
}

fn pass_on(edit club: Club, teller: Neighbor, listener: Neighbor, message: Message) {
  held = club.minds.of(listener).grievances.size
  evidence = club.messenger.message_count()
  chat = club.chat_between(teller, listener)
  club.forward(chat, :neighbor(teller), message.id)
  club.say(
    chat,
    :neighbor(teller),
    if teller.nature == :gossip {
      "You didn't get this from me 👀"
    } else {
      "I thought you'd want to see this."
    },
  )
  if club.minds.of(listener).grievances.get(held) is some(fresh)
      and listener.nature is :proud | :touchy {
    confront(edit club, listener, sore_point(listener, message.words, fresh), evidence)
  }
}

// The proud and the touchy come straight to you with the evidence. The others just stew.
fn confront(edit club: Club, who: Neighbor, grievance: Grievance, evidence: MessageId) {
  chat = club.chat_with(who)
  club.forward(chat, :neighbor(who), evidence)
  club.ask(chat, who, wording.challenge(grievance), :complaint(grievance))
}
