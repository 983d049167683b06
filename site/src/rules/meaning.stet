// What a message means to the people who read it. They react to this, and not to its text.
import json { Json }
import ./people { Neighbor }

pub type ChatId = Size
pub type MessageId = Size

pub const last_day = 10

pub type Day = Int where 1 <= it <= last_day

// Something that you did. Two people share a grievance when they hold equal ones.
pub type Grievance =
  | overruled(Day)
  | broken_promise(Day)
  | ignored(Neighbor)
  | mocked(Neighbor)
  | leaked(Neighbor)
  | removed(Neighbor)
  | favored(Neighbor)
  | left_out(ChatId)
  | dropped(ChatId)  // That chat's number.

pub Grievance is Json

pub type Meaning =
  | chatter
  | notice  // A line from the app itself, such as "Mei left".
  | opened
  | added(Neighbor)
  | removed(Neighbor)
  | issue(Day)  // The question of the day, which is put to the whole club.
  | favor(Day)  // The question of the day that's put to you in private.
  | ruling(Day, choice: Size)
  | promise(Day, choice: Size)
  | kindness
  | rebuff
  | invitation
  | check_in
  | praise(Neighbor)
  | jab(Neighbor)
  | handover(Neighbor)
  | apology(Grievance)
  | complaint(Grievance)
  | plot(Grievance)
  | casting(captain: Neighbor)  // Puts on a number.
  | whether_to_meet             // The captain's question, which the next two answer.
  | call
  | drop

pub Meaning is Json
