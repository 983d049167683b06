// A challenge is a question in which a neighbor asks you to answer for a grievance. Like any
// question, it ends when you answer it or at dusk. These are the two other ways that one can end.
import ./club { Club }
import ./meaning { ChatId, Grievance }

// A challenge stands only while its asker holds the grievance.
pub fn close_settled(edit club: Club) {
  club.questions = club.questions.filter(
    it => it.meaning is not :complaint(grievance) or club.minds.of(it.asker).holds(grievance)
  )
}

// An apology in any chat of the asker's is an answer, even if they don't accept it.
pub fn close_apologized_for(edit club: Club, grievance: Grievance, chat: ChatId) {
  present = club.neighbors_in(chat)
  club.questions.retain(it => it.meaning != :complaint(grievance) or not present.has(it.asker))
}
