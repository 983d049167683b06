// How the numbers get on, from one day to the next.
import ./club { Club }
import ./meaning { last_day }
import ./wording

// Each captain asks whether to meet, until time runs out.
pub fn open_morning(edit club: Club) {
  for number in copy club.numbers {
    if number.progress != :rehearsing { continue }
    if club.time.day == last_day {
      club.drop(number.chat)
    } else {
      text = wording.whether_to_meet(number.captain.nature)
      club.ask(number.chat, number.captain, text, :whether_to_meet)
    }
  }
}
