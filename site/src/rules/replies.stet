// What the neighbors write back, which is how you learn what a message of yours has done.
import ./club { Club }
import ./meaning { ChatId, Grievance, Meaning }
import ./mind { Minds }
import ./people { Neighbor }
import ./reactions { intimate_size }
import ./wording

// `before` is what everyone thought just before they read the message.
pub fn write_back(edit club: Club, chat: ChatId, meaning: Meaning, before: Minds) {
  var readers = club.neighbors_in(chat)
  club.luck.shuffle(edit readers)
  if meaning == :check_in and open_up(edit club, chat, readers) { return }

  if meaning == :rebuff and readers.first() is some(reader) {
    club.say(chat, :neighbor(reader), "I see.")
  }

  if readers.max_by(reader => gain(reader, before, club.minds)) is some(pleased)
      and gain(pleased, before, club.minds) > 0 {
    club.say(chat, :neighbor(pleased), wording.thanks(pleased, meaning))
  }

  for reader in readers {
    if meaning is :apology(grievance) and club.minds.of(reader).holds(grievance) {
      return club.say(chat, :neighbor(reader), "You say sorry a lot. I've stopped counting on it.")
    }

    if club.minds.of(reader).grievances.first_where(it => not before.of(reader).holds(it))
        is some(fresh) {
      return complain(edit club, chat, reader, copy fresh)
    }
  }
}

fn gain(who: Neighbor, before: Minds, after: Minds) -> Int {
  after.of(who).trust_in_you - before.of(who).trust_in_you
}

// In a small chat every grievance comes out, once. In a crowd only one does.
// Returns whether anyone had something to say.
fn open_up(edit club: Club, chat: ChatId, readers: [Neighbor]) -> Bool {
  var aired = List<Grievance>()
  for reader in readers {
    for grievance in copy club.minds.of(reader).grievances {
      if aired.has(grievance) { continue }
      complain(edit club, chat, reader, grievance)
      aired.push(grievance)
      if readers.size > intimate_size { return true }
    }
  }

  not aired.is_empty()
}

fn complain(edit club: Club, chat: ChatId, who: Neighbor, grievance: Grievance) {
  text = wording.complaint(who, grievance, club.messenger.chats)
  club.say(chat, :neighbor(who), text, :complaint(grievance))
}
