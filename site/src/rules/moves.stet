// Everything that you can do with your phone.
import json { Json }
import ./club { Club, Question, main_chat }
import ./evening
import ./favors { Line, favor_of }
import ./issues { issue_of }
import ./meaning { ChatId, Grievance, Meaning, MessageId }
import ./people { Neighbor }
import ./wording

pub const longest_chat_name = 30

// Somewhere to write. A chat with one neighbor is opened by its first message.
pub type Place = group(ChatId) | direct(Neighbor)
pub Place is Json

pub type Move =
  | answer(question: MessageId, choice: Size)
  | say(Place, Meaning)
  | forward(MessageId, Place)
  | start_chat(name: Text, guests: List<Neighbor>)
  | add(ChatId, Neighbor)
  | remove(ChatId, Neighbor)
  | put_on(ChatId, captain: Neighbor)
  | pin(ChatId, MessageId)
  | unpin(ChatId, MessageId)

pub Move is Json

pub fn readers(club: Club, place: Place) -> List<Neighbor> {
  match place {
    :group(chat) => club.neighbors_in(chat)
    :direct(who) => [who]
  }
}

pub fn answers(club: Club, question: Question) -> List<Line> {
  match question.meaning {
    :issue(day) => {
      rulings = issue_of(day).rulings
      List.filled_by(rulings.size, i => Line { text: rulings[i].text, meaning: :ruling(day, i) })
    }
    :favor(day) => favor_of(day).answers
    :complaint(grievance) =>
      [Meaning.apology(grievance), :rebuff].map(it => line_for(club, :direct(question.asker), it))
    :whether_to_meet => [
      Line { text: "Yes. The whole cast, tonight at seven.", meaning: :call },
      Line { text: "No. I'm dropping the number.", meaning: :drop },
    ]
    else => []
  }
}

pub fn line_for(club: Club, place: Place, meaning: Meaning) -> Line {
  personal = if place is :direct(reader) { wording.remark_to(reader, meaning) } else { none }
  text = personal else wording.remark(meaning, club.messenger.message_count(), club.messenger.chats)
  Line { text, meaning }
}

// You can only apologize for what you've been told about.
pub fn known_grievances(club: Club) -> List<Grievance> {
  var known = List<Grievance>()
  for message in club.messenger.inbox(:you) {
    if message.words.meaning is :complaint(it) | :plot(it) and not known.has(it) { known.push(it) }
  }

  known
}

pub fn is_allowed(club: Club, move: Move) -> Bool {
  spec chats = club.messenger.chats

  // You can write only in a chat that you're in, and forward only what you've received.
  claim if result and move is :say(:group(chat), _) | :forward(_, :group(chat)) {
    chat < chats.size and chats[chat].members.has(:you)
  }

  claim if result and move is :forward(id, _) { club.messenger.message_for(:you, id) is not none }

  // You choose who's in your side chats, and in no other chat.
  claim if move is :add(chat, who) {
    result
      == (chat < chats.size
        and chats[chat].kind == :side
        and not chats[chat].members.has(:neighbor(who)))
  }

  claim if move is :remove(chat, who) {
    result
      == (chat < chats.size
        and chats[chat].kind == :side
        and chats[chat].members.has(:neighbor(who)))
  }

  claim if move is :put_on(chat, captain) {
    result
      == (chat < chats.size
        and chats[chat].kind == :side
        and chats[chat].members.has(:neighbor(captain))
        and club.refusal_of_number(chat) is none)
  }

  // You can pin any of a side chat's messages that isn't pinned already, and unpin the one that is.
  claim if move is :pin(chat, id) {
    result == (club.messenger.can_pin(chat, id) and club.messenger.pin_in(chat) != id)
  }

  claim if move is :unpin(chat, id) { result == (club.messenger.pin_in(chat) == id) }

  match move {
    :answer(id, choice) => {
      question = club.questions.first_where(it => it.id == id) else return false
      answers(club, question).get(choice) is some(line)
        and (line.meaning is not :handover(_) or is_lead_free(club))
    }
    :say(place, meaning) => can_write(club, place) and can_say(club, place, meaning)
    :forward(id, place) => can_write(club, place)
      and club.messenger.message_for(:you, id) is some(it)
      and it.words.meaning != :notice
    :start_chat(name, guests) => not name.is_blank()
      and name.char_count() <= longest_chat_name
      and 2 <= guests.size == Set.of(guests).size
    :add(chat, who) => is_side_chat(club, chat) and not club.neighbors_in(chat).has(who)
    :remove(chat, who) => is_side_chat(club, chat) and club.neighbors_in(chat).has(who)
    :put_on(chat, captain) => is_side_chat(club, chat)
      and club.neighbors_in(chat).has(captain)
      and club.refusal_of_number(chat) is none
    :pin(chat, id) => club.messenger.can_pin(chat, id) and club.messenger.pin_in(chat) != id
    :unpin(chat, id) => club.messenger.pin_in(chat) == id
  }
}

fn is_lead_free(club: Club) -> Bool { evening.stand_in(club) is none }

pub fn is_side_chat(club: Club, chat: ChatId) -> Bool {
  club.messenger.chats.get(chat)?.kind == :side
}

fn can_write(club: Club, place: Place) -> Bool {
  if place is :group(chat) { chat == main_chat or is_side_chat(club, chat) } else { true }
}

fn can_say(club: Club, place: Place, meaning: Meaning) -> Bool {
  match meaning {
    :invitation | :check_in | :praise(_) | :jab(_) => true
    :handover(who) => is_lead_free(club) and readers(club, place).has(who)
    :apology(grievance) => known_grievances(club).has(grievance)
      and readers(club, place).any(who => club.minds.of(who).holds(grievance))
    else => false
  }
}

// Does just what the move says, which has to be allowed. What follows it is in aftermath.stet.
pub fn make(edit club: Club, move: Move) {
  match move {
    :answer(id, choice) => answer(edit club, id, choice)
    :say(place, meaning) => {
      text = line_for(club, place, meaning).text
      club.say(chat_at(edit club, place), :you, text, meaning)
    }
    :forward(id, place) => club.forward(chat_at(edit club, place), :you, id)
    :start_chat(name, guests) => _ = club.open_side_chat(name, guests)
    :add(chat, who) => club.add(chat, who)
    :remove(chat, who) => club.remove(chat, who)
    :put_on(chat, captain) => club.put_on(chat, captain)
    :pin(chat, id) => club.set_pin(chat, id)
    :unpin(chat, _) => club.set_pin(chat, none)
  }
}

fn chat_at(edit club: Club, place: Place) -> ChatId {
  match place {
    :group(chat) => chat
    :direct(who) => club.chat_with(who)
  }
}

fn answer(edit club: Club, id: MessageId, choice: Size) {
  at = club.questions.find_where(it => it.id == id) else panic("no such question")
  question = club.questions.remove(at)
  line = answers(club, question)[choice]
  club.say(question.chat, :you, line.text, line.meaning)
  if line.meaning == :call { club.call(question.chat) }
  if line.meaning == :drop { club.drop(question.chat) }
}
