// What one neighbor thinks: whom they trust, and what they hold against you.
import ./meaning { ChatId, Grievance, MessageId }
import ./messenger { Words }
import ./people { Neighbor }

pub type Trust = Int where 0 <= it <= 100

// After this many, a neighbor stops believing your apologies.
pub const apologies_accepted = 2

pub type Mind {
  pub readonly trust_in_you: Trust,
  trust_in_others: [Trust; 30],
  pub readonly grievances: List<Grievance> = [],
  settled: List<Grievance> = [],  // Forgiven, or ruled out before they could arise.
  apologies: Int = 0,
  pub is_invited: Bool = false,  // You've asked them, in person, to come tonight.
  pub welcomes: Int = 0,         // How often you've asked them into a side chat.
  pub heard: List<Words> = [],
  pub known_leaks: List<MessageId> = [],  // Private messages that they know you passed on.
}
  // Once being left out of a chat is settled, they never resent it, whatever they see or hear.
  claim every it in @grievances { it is not :left_out(_) or not @settled.has(it) }
  claim every method {
    every it in old @settled { @settled.has(it) }
  }

// They've been in the chat, or else have forgiven you for it.
pub spec fn cannot_feel_left_out(mind: Mind, chat: ChatId) -> Bool {
  mind.settled.has(:left_out(chat))
}

pub fn Mind.new(who: Neighbor) -> Mind {
  var trust_in_others: [Trust; 30] = [0; 30]
  for other in Neighbor.all { trust_in_others[Int(other)] = first_trust(who, other) }

  trust_in_you: Trust = match who.nature {
    :loyal => 70
    :proud => 48
    :touchy => 52
    else => 56
  }

  Mind { trust_in_you, trust_in_others }
}

fn first_trust(who: Neighbor, other: Neighbor) -> Trust {
  if who == other { return 100 }
  if who.close_friends().has(other) { return 70 }
  if who.circle == other.circle { 62 } else { 40 }
}

pub fn Mind.trust_in(self, other: Neighbor) -> Trust { @trust_in_others[Int(other)] }

pub fn Mind.warm_to_you(edit self, change: Int) {
  @trust_in_you = (@trust_in_you + change).clamp(0, 100)
}

pub fn Mind.warm_to(edit self, other: Neighbor, change: Int) {
  @trust_in_others[Int(other)] = (@trust_in(other) + change).clamp(0, 100)
}

// Strangers end up a little closer than old friends start out, and friends gain much less.
pub fn Mind.draw_close_to(edit self, other: Neighbor) {
  @warm_to(other, max(0, 80 - @trust_in(other)) * 4 / 5)
}

pub fn Mind.holds(self, grievance: Grievance) -> Bool { @grievances.has(grievance) }

// Whether they could still be brought to resent it.
pub fn Mind.is_open_to(self, grievance: Grievance) -> Bool {
  not @holds(grievance) and not @settled.has(grievance)
}

pub fn Mind.has_heard(self, words: Words) -> Bool {
  @heard.any(heard => heard.origin == words.origin)
}

// A grievance that has been settled stays settled, however often it's brought up.
pub fn Mind.resent(edit self, grievance: Grievance, cost: Int) {
  if not @is_open_to(grievance) { return }
  @grievances.push(grievance)
  @warm_to_you(-cost)
}

// Doing the same thing again hurts again, even if it was forgiven the last time.
pub fn Mind.resent_afresh(edit self, grievance: Grievance, cost: Int) {
  proved require grievance is not :left_out(_)

  if not @holds(grievance) { @grievances.push(grievance) }
  @warm_to_you(-cost)
}

// Forgives a grievance, if they hold it. One that they don't hold can still arise.
pub fn Mind.settle(edit self, grievance: Grievance) {
  if not @holds(grievance) { return }
  @grievances.retain(held => held != grievance)
  @settled.push(grievance)
}

// Keeps `resent` from ever giving them a grievance. One that they already hold stays.
pub fn Mind.rule_out(edit self, grievance: Grievance) {
  if @is_open_to(grievance) { @settled.push(grievance) }
}

// A newcomer to a side chat may or may not resent it already, so this covers both.
pub fn Mind.come_into(edit self, chat: ChatId) {
  claim cannot_feel_left_out(self, chat)

  @settle(:left_out(chat))
  @rule_out(:left_out(chat))
}

pub fn Mind.hear_apology(edit self, grievance: Grievance, gain: Int) {
  if not @holds(grievance) or @apologies >= apologies_accepted { return }
  @apologies += 1
  @settle(grievance)
  @warm_to_you(gain)
}

// Trust in you, less the weight of what they hold against you.
pub fn Mind.goodwill(self) -> Int { @trust_in_you - 6 * @grievances.size }

pub table Mood | label: Str {
  devoted      | "Devoted"
  content      | "Content"
  unsure       | "Unsure"
  sore         | "Sore"
  fed_up       | "Fed up"
}

// A grievance always shows on someone's face, however much they trust you.
pub fn Mind.mood(self) -> Mood {
  if @goodwill() < 15 { return :fed_up }
  if @goodwill() < 35 { return :sore }
  if @goodwill() < 45 or not @grievances.is_empty() { return :unsure }
  if @goodwill() < 70 { :content } else { :devoted }
}

pub type Minds { each: List<Mind> }
  claim @each.size == 30

pub fn Minds.new() -> Minds { Minds { each: Neighbor.all.map(who => Mind(who)) } }

pub fn Minds.of(self, who: Neighbor) -> edit Mind { @each[Int(who)] }

// Whatever anyone had forgiven or ruled out still is.
pub spec fn keeps_settled(was: Minds, now: Minds) -> Bool {
  every who: Neighbor { unsettles_nothing(was.of(who), now.of(who)) }
}

pub spec fn unsettles_nothing(was: Mind, now: Mind) -> Bool {
  every it in was.settled { now.settled.has(it) }
}

// No neighbor's trust in another has changed.
pub spec fn keeps_ties(was: Minds, now: Minds) -> Bool {
  every who: Neighbor { has_same_ties(was.of(who), now.of(who)) }
}

pub spec fn has_same_ties(was: Mind, now: Mind) -> Bool {
  was.trust_in_others == now.trust_in_others
}

pub spec fn changes_only_trust_in_you(was: Mind, now: Mind) -> Bool {
  now == Mind { ..was, trust_in_you: now.trust_in_you }
}

// Everyone's mood, in the order of Neighbor.all.
pub fn Minds.moods(self) -> List<Mood> { @each.map(mind => mind.mood()) }
