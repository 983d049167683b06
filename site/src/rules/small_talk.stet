// What close friends say about you at dusk. It changes nobody's mind, and is there to be found when
// you borrow a phone.
import ./club { Club }
import ./meaning { last_day }
import ./mind { Mood }
import ./people { Neighbor }

table opinion(mood: Mood, is_early: Bool) -> Str {
  :devoted | true  => "I think Mrs. Lan picked the right one, don't you?"
  :devoted | false => "We should all chip in and get our organizer some flowers."
  :content | true  => "So, the new organizer. Not bad so far?"
  :content | false => "I'm going to miss this ugly old lot. And the organizer's done all right, no?"
  :unsure  | true  => "Is it me, or is the new organizer a bit hard to read?"
  :unsure  | false => "I keep typing a message to the organizer and deleting it."
  :sore    | _     => "I've muted the big chat. I don't think the organizer has noticed."
  :fed_up  | _     => "If I get one more message from that organizer, my phone is going in the tar."
}

table second_opinion(mood: Mood) -> Str {
  :devoted => "I won't hear a word against them."
  :content => "It's thirty people and one speaker. I wouldn't want the job."
  :unsure  => "Ask me tomorrow. I keep changing my mind."
  :sore    => "Between us, I miss Mrs. Lan."
  :fed_up  => "Don't get me started on that person."
}

// Each neighbor brings it up on one evening of the season.
pub fn compare_notes(edit club: Club) {
  day = club.time.day
  for who in Neighbor.all.filter(it => Int(it) % last_day == day - 1) {
    friend = who.close_friends()[0]
    chat = club.chat_between(who, friend)
    club.say(chat, :neighbor(who), opinion(club.minds.of(who).mood(), day <= last_day / 2))
    club.say(chat, :neighbor(friend), second_opinion(club.minds.of(friend).mood()))
  }
}

test "friends talk where you can't see" {
  var club = Club(1)
  compare_notes(edit club)
  expect club.messenger.message_count() == 6 and club.messenger.inbox(:you).is_empty()
}
