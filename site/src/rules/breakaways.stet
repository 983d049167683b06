// Chats that neighbors start without you. `found` and `admit` are the only ways into one, which is
// proved in club.stet and club/breakaway_chats.stet.
import ./meaning { ChatId, Grievance }
import ./messenger { Chat, Messenger }
import ./mind { Minds }
import ./people { Neighbor, Person }

// To trust someone is to have at least this much trust in them, out of 100.
pub const trusting = 60

// It takes this many, with the founder, to start a breakaway.
pub const quorum = 3

pub type Breakaway {
  pub readonly chat: ChatId,
  pub readonly founder: Neighbor,
  pub readonly grievance: Grievance,
}

// Nobody goes behind your back for a founder whom they trust less than they trust you.
fn would_follow(minds: Minds, who: Neighbor, founder: Neighbor, grievance: Grievance) -> Bool {
  mind = minds.of(who)
  mind.holds(grievance) and mind.trust_in(founder) >= max(trusting, mind.trust_in_you)
}

// Opens the chat, if enough people would follow. It can't change anyone's mind, so the grievance
// and the trust that the claims speak of were there already.
pub fn found(
  edit messenger: Messenger,
  minds: Minds,
  founder: Neighbor,
  grievance: Grievance,
  free: [Neighbor],
  name: Str,
) -> Breakaway? {
  claim if result is some(made) {
    made.founder == founder
      and made.grievance == grievance
      and made.chat == old messenger.chats.size
      and messenger.chats.size == made.chat + 1
      and messenger.chats == old messenger.chats + [messenger.chats[made.chat]]
      and messenger.chats[made.chat].kind == :breakaway
  } else {
    messenger.chats == old messenger.chats
  }

  claim if result is some(made) {
    every member in messenger.chats[made.chat].members {
      member is :neighbor(who)
        and free.has(who)
        and minds.of(who).grievances.has(grievance)
        and minds.of(who).trust_in(founder) >= 60
    }
  }

  // The founder is never talking to an empty room, and you are never in it.
  claim if result is some(made) {
    members = messenger.chats[made.chat].members
    members.has(:neighbor(founder)) and members.size >= 3 and not members.has(:you)
  }

  members = Neighbor.all
    .filter(who => free.has(who) and would_follow(minds, who, founder, grievance))
    .map(who => Person.neighbor(who))
  if members.size < quorum or not members.has(:neighbor(founder)) { return none }
  Breakaway { chat: messenger.open(Chat { name, kind: :breakaway, members }), founder, grievance }
}

// A latecomer has to pass the same test. Returns whether they joined.
pub fn Breakaway.admit(self, edit messenger: Messenger, minds: Minds, who: Neighbor) -> Bool {
  require @chat < messenger.chats.size
  claim if result {
    minds.of(who).grievances.has(@grievance) and minds.of(who).trust_in(@founder) >= 60
  }

  claim every person: Person {
    messenger.is_member(@chat, person)
      == (old messenger.is_member(@chat, person) or (result and person == :neighbor(who)))
  }

  if not would_follow(minds, who, @founder, @grievance) { return false }
  messenger.join(@chat, :neighbor(who))
  true
}

pub fn Breakaway.keeps(self, minds: Minds, who: Neighbor) -> Bool {
  would_follow(minds, who, @founder, @grievance)
}
