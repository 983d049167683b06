// What the neighbors write back, which is how you learn what a message of yours has done.
import ./club { Club }
import ./meaning { ChatId, Grievance, Meaning }
import ./mind { Minds }
import ./people { Neighbor }
import ./reactions { intimate_size }
import ./wording

pub type Standing { trust: Int, grievances: List<Grievance> }

// How you stand with each neighbor, in the order of Neighbor.all.
pub fn standings(minds: Minds) -> List<Standing> {
  Neighbor.all.map(who => Standing {
    trust: minds.of(who).trust_in_you,
    grievances: minds.of(who).grievances,
  })
}

// `before` is how you stood just before they read the message.
pub fn write_back(edit club: Club, chat: ChatId, meaning: Meaning, before: [Standing]) {
  var readers = club.neighbors_in(chat)
  club.luck.shuffle(edit readers)
  if meaning == :check_in and open_up(edit club, chat, readers) { return }

  if meaning == :rebuff and readers.first() is some(reader) {
    club.say(chat, :neighbor(reader), "I see.")
  }

  if readers.max_by(reader => gain(reader, before, club.minds)) is some(pleased)
      and gain(pleased, before, club.minds) > 0 {
    club.say(chat, :neighbor(pleased), wording.thanks(pleased, meaning))
  }

  for reader in readers {
    if meaning is :apology(grievance) and club.minds.of(reader).holds(grievance) {
      return club.say(chat, :neighbor(reader), "You say sorry a lot. I've stopped counting on it.")
    }

    if club.minds.of(reader).grievances
          .first_where(it => not before[Int(reader)].grievances.has(it))
        is some(fresh) {
      return complain(edit club, chat, reader, copy fresh)
    }
  }
}

fn gain(who: Neighbor, before: [Standing], after: Minds) -> Int {
  after.of(who).trust_in_you - before[Int(who)].trust
}

// In a small chat every grievance comes out, once. In a crowd only one does.
// Returns whether anyone had something to say.
fn open_up(edit club: Club, chat: ChatId, readers: [Neighbor]) -> Bool {
  var aired = List<Grievance>()
  for reader in readers {
    for grievance in copy club.minds.of(reader).grievances {
      if aired.has(grievance) { continue }
      complain(edit club, chat, reader, grievance)
      aired.push(grievance)
      if readers.size > intimate_size { return true }
    }
  }

  not aired.is_empty()
}

fn complain(edit club: Club, chat: ChatId, who: Neighbor, grievance: Grievance) {
  text = wording.complaint(who, grievance, club.messenger.chats)
  club.say(chat, :neighbor(who), text, :complaint(grievance))
}
