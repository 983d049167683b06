// What happens overnight: breakaways lose members, gain them, get founded and campaign.
import ./breakaways { Breakaway }
import ./club { Club }
import ./meaning { MessageId }
import ./people { Circle, Neighbor }
import ./wording

// The lot has two spare corners.
const most_breakaways = 2

// A proud neighbor whose goodwill is below this starts looking for allies.
const breaking_point = 30

table chat_name(circle: Circle) -> Str {
  :front_row   => "Mrs. Lan's Way 🌸"
  :salseros    => "Los Rebeldes 🔥"
  :night_shift => "After Hours 🌙"
  :strollers   => "Dance Club 2.0 📈"
  :back_bench  => "The Strike Committee ✊"
}

pub fn overnight(edit club: Club) {
  // Nobody joins on the strength of a speech that was made the same night.
  claim before Club.admit(_, _, _) { campaign never called }
  claim before Club.found(_, _, _, _) { campaign never called }

  for breakaway in copy club.breakaways { thin_out(edit club, breakaway) }
  club.disband_empty()

  for breakaway in copy club.breakaways { recruit(edit club, breakaway) }
  for who in Neighbor.all.sorted_by(who => club.minds.of(who).goodwill()) {
    try_founding(edit club, who)
  }

  // This comes last, so that whoever it wins over has a day in which you can win them back.
  for breakaway in copy club.breakaways { campaign(edit club, breakaway) }
}

// They're in its chat, still have its grievance, and trust its founder at least as much as you.
pub spec fn still_follows(club: Club, breakaway: Breakaway, who: Neighbor) -> Bool {
  mind = club.minds.of(who)
  breakaway.chat < club.messenger.chats.size
    and club.messenger.chats[breakaway.chat].members.has(:neighbor(who))
    and mind.grievances.has(breakaway.grievance)
    and mind.trust_in(breakaway.founder) >= 60
    and mind.trust_in(breakaway.founder) >= mind.trust_in_you
}

// How many still follow the founder, who is one of them. It's nobody if the founder has given up.
pub spec fn strength(club: Club, breakaway: Breakaway) -> Int {
  if not still_follows(club, breakaway, breakaway.founder) { return 0 }
  Neighbor.all.count(who => still_follows(club, breakaway, who))
}

// Those who still have their hearts in it. That's nobody if the founder hasn't, or is left alone.
pub fn faithful(club: Club, breakaway: Breakaway) -> List<Neighbor> {
  claim result.all_distinct(who => who)
  claim every who in result { still_follows(club, breakaway, who) }
  claim result.is_empty() or result.has(breakaway.founder)
  claim every who: Neighbor {
    if who != breakaway.founder
        and still_follows(club, breakaway, who)
        and still_follows(club, breakaway, breakaway.founder) {
      result.has(who)
    }
  }

  kept = club.neighbors_in(breakaway.chat).filter(who => breakaway.keeps(club.minds, who))
  if kept.has(breakaway.founder) and kept.size > 1 { kept } else { [] }
}

fn thin_out(edit club: Club, breakaway: Breakaway) {
  staying = faithful(club, breakaway)
  for who in club.neighbors_in(breakaway.chat) {
    if staying.has(who) { continue }
    club.say(breakaway.chat, :neighbor(who), "{who.label} left", :notice)
    club.leave_breakaway(breakaway.chat, who)
  }
}

fn recruit(edit club: Club, breakaway: Breakaway) {
  for who in club.unattached() {
    if club.admit(breakaway, who) {
      club.say(breakaway.chat, :neighbor(who), "{who.label} joined", :notice)
    }
  }
}

fn try_founding(edit club: Club, founder: Neighbor) {
  if club.breakaways.size >= most_breakaways { return }
  if founder.nature != :proud or club.minds.of(founder).goodwill() >= breaking_point { return }
  for grievance in copy club.minds.of(founder).grievances {
    chat = club.found(founder, grievance, chat_name(founder.circle)) else continue
    return club.say(chat, :neighbor(founder), "{founder.label} started this chat", :notice)
  }
}

// The founder makes a speech, and the members forward it to their friends.
fn campaign(edit club: Club, breakaway: Breakaway) {
  founder = breakaway.founder
  speech = club.messenger.message_count()
  text = wording.speech(founder, breakaway.grievance, club.time.day, club.messenger.chats)
  club.say(breakaway.chat, :neighbor(founder), text, :plot(breakaway.grievance))

  members = club.neighbors_in(breakaway.chat)
  second_the_speech(edit club, breakaway)
  for outsider in club.unattached() {
    if founder.cares_about(outsider) {
      canvass(edit club, founder, outsider, speech)
    } else if outsider.close_friends().first_where(friend => members.has(friend)) is some(friend) {
      canvass(edit club, friend, outsider, speech)
    }
  }
}

// A follower chimes in, if there's one who wouldn't just be repeating an earlier line.
fn second_the_speech(edit club: Club, breakaway: Breakaway) {
  said = club.messenger.inbox(:neighbor(breakaway.founder)).map(it => it.words.text)
  followers = club.neighbors_in(breakaway.chat).filter(who => who != breakaway.founder)
  follower = followers.first_where(who => not said.has(wording.assent(who.nature))) else return
  club.say(breakaway.chat, :neighbor(follower), wording.assent(follower.nature))
}

fn canvass(edit club: Club, member: Neighbor, outsider: Neighbor, speech: MessageId) {
  copied = club.messenger.message_count()
  chat = club.chat_between(member, outsider)
  club.forward(chat, :neighbor(member), speech)
  if outsider.nature == :loyal and club.minds.of(outsider).trust_in_you >= 50 {
    tip_off(edit club, outsider, copied)
  }
}

// One warning about each breakaway is enough.
fn tip_off(edit club: Club, friend: Neighbor, evidence: MessageId) {
  source = club.messenger.message_for(:neighbor(friend), evidence)?.words.chat
  chat = club.chat_with(friend)
  if club.messenger.inbox(:neighbor(friend))
      .any(it => it.chat == chat and it.words.chat == source) {
    return
  }

  club.forward(chat, :neighbor(friend), evidence)
  club.say(
    chat,
    :neighbor(friend),
    "There's a chat going on without you. I thought you should know.",
  )
}
