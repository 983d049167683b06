// What the neighbors write back, which is how you learn what a message of yours has done.
import ./club { Club, can_bring_up }
import ./ending
import ./evening { Whereabouts }
import ./meaning { ChatId, Grievance, Meaning }
import ./messenger { Message }
import ./mind { Minds }
import ./people { Neighbor }
import ./reactions { intimate_size, sore_point }
import ./wording

pub type Standing { trust: Int, grievances: List<Grievance> }

// How you stand with each neighbor, in the order of Neighbor.all.
pub fn standings(minds: Minds) -> List<Standing> {
  Neighbor.all.map(who => Standing {
    trust: minds.of(who).trust_in_you,
    grievances: minds.of(who).grievances,
  })
}

// `before` is how you stood just before they read the message.
pub fn write_back(edit club: Club, sent: Message, before: [Standing]) {
  (chat, meaning) = (sent.chat, sent.senders_meaning())
  var readers = club.neighbors_in(chat)
  club.luck.shuffle(edit readers)
  match meaning {
    :check_in => if not open_up(edit club, chat, readers) { reassure(edit club, chat, readers) }
    :invitation if readers.size <= intimate_size => rsvp(edit club, chat, readers)
    :casting(_) | :call if club.number_in(chat) is some(number) =>
      rsvp(edit club, chat, readers.filter(who => number.cast.has(who)))
    :rebuff if readers.first() is some(reader) => club.say(chat, :neighbor(reader), "I see.")
    :apology(grievance) => {
      thank(edit club, chat, readers, meaning, before)
      turn_down_apology(edit club, chat, readers, grievance)
    }
    else => {
      thank(edit club, chat, readers, meaning, before)
      object(edit club, sent, readers, before)
    }
  }
}

// One reader speaks for each answer that there is.
fn rsvp(edit club: Club, chat: ChatId, readers: [Neighbor]) {
  lineup = ending.forecast(club)
  for plan in Whereabouts.all {
    reader = readers.first_where(it => lineup.whereabouts(it) == plan) else continue
    club.say(chat, :neighbor(reader), wording.rsvp(plan, reader.nature))
  }
}

fn reassure(edit club: Club, chat: ChatId, readers: [Neighbor]) {
  reader = readers.min_by(it => club.minds.of(it).goodwill()) else return
  is_happy = club.minds.of(reader).mood() is :devoted | :content
  text = if is_happy {
    "Nothing's wrong here. Nice to be asked, though."
  } else {
    "It's nothing in particular. A kind word now and then would help."
  }

  club.say(chat, :neighbor(reader), text)
}

fn thank(edit club: Club, chat: ChatId, readers: [Neighbor], meaning: Meaning, before: [Standing]) {
  pleased = readers.max_by(reader => gain(reader, before, club.minds)) else return
  if gain(pleased, before, club.minds) > 0 {
    club.say(chat, :neighbor(pleased), wording.thanks(pleased, meaning))
  }
}

// Whoever still holds a grievance after your apology for it has accepted as many as they will.
fn turn_down_apology(edit club: Club, chat: ChatId, readers: [Neighbor], grievance: Grievance) {
  reader = readers.first_where(it => club.minds.of(it).holds(grievance)) else return
  club.say(chat, :neighbor(reader), "You say sorry a lot. I've stopped counting on it.")
}

// The first reader with a fresh grievance complains. It's the words that upset them, so a forward
// draws a complaint as the original would.
fn object(edit club: Club, sent: Message, readers: [Neighbor], before: [Standing]) {
  for reader in readers {
    (known, held) = (before[Int(reader)].grievances, club.minds.of(reader).grievances)
    fresh = held.first_where(it => not known.has(it) and can_bring_up(it, sent.chat)) else continue
    return club.complain(sent.chat, reader, sore_point(reader, sent.words, fresh))
  }
}

fn gain(who: Neighbor, before: [Standing], after: Minds) -> Int {
  after.of(who).trust_in_you - before[Int(who)].trust
}

// In a small chat every grievance comes out, once. In a crowd only one does.
// Returns whether anyone had something to say.
fn open_up(edit club: Club, chat: ChatId, readers: [Neighbor]) -> Bool {
  var aired = List<Grievance>()
  for reader in readers {
    for grievance in copy club.minds.of(reader).grievances {
      if aired.has(grievance) { continue }
      club.complain(chat, reader, grievance)
      aired.push(grievance)
      if readers.size > intimate_size { return true }
    }
  }

  not aired.is_empty()
}
