// What a side chat rehearses. Only club.stet can change the club's numbers.
import ./meaning { ChatId, Day }
import ./people { Neighbor }

pub const smallest_cast = 3
pub const largest_cast = 8
pub const last_day_to_start = 7

// The show is the last of these.
pub const nights_needed = 3

pub type Progress = rehearsing | shown | dropped

pub data Number {
  key chat: ChatId,
  captain: Neighbor,
  cast: List<Neighbor>,
  last_called: Day,
  nights: Size = 0,  // How many have counted.
  progress: Progress = :rehearsing,
}

// Why a chat can't put on a number.
pub type Refusal = has_had_one | too_late | wrong_size(Size) | already_cast(List<Neighbor>)

// Once a number is shown or dropped, its cast is free.
pub fn Number.holds(self, who: Neighbor) -> Bool { @progress == :rehearsing and @cast.has(who) }

pub fn Number.can_spare(self, who: Neighbor) -> Bool {
  who != @captain and @cast.count(member => member != who) >= smallest_cast
}

// Whether a night counts, if these are the neighbors who dance with the club or lead it.
pub fn Number.counts(self, day: Day, with_the_club: [Neighbor]) -> Bool {
  @progress == :rehearsing
    and @last_called == day
    and with_the_club.has(@captain)
    and @cast.count(who => with_the_club.has(who)) >= smallest_cast
}

// Each of the earlier numbers keeps its chat, gains nobody for its cast, and isn't started again.
pub spec fn adds_to_no_cast(was: [Number], now: [Number]) -> Bool {
  was.size <= now.size and every at, number in was {
    now[at].chat == number.chat
      and (now[at].progress != :rehearsing or number.progress == :rehearsing)
      and every who in now[at].cast { number.cast.has(who) }
  }
}
