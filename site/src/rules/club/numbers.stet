// The numbers that side chats put on, and every way that one can change. What the club's nights and
// mornings make of them is in rehearsals.stet.
part of club

pub const smallest_cast = 3
pub const largest_cast = 8
pub const last_day_to_start = 7

// The show is the last of these.
pub const nights_needed = 3

// The trust that it costs most people to have their number dropped.
const letdown = 8

pub type Progress = rehearsing | shown | dropped

pub data Number {
  key chat: ChatId,
  captain: Neighbor,
  cast: List<Neighbor>,
  last_called: Day,
  nights: Size = 0,  // How many have counted.
  progress: Progress = :rehearsing,
}

// Why a chat can't put on a number.
pub type Refusal = has_had_one | too_late | wrong_size(Size) | already_cast(List<Neighbor>)

// Once a number is shown or dropped, its cast is free.
pub fn Number.holds(self, who: Neighbor) -> Bool { @progress == :rehearsing and @cast.has(who) }

pub fn Number.can_spare(self, who: Neighbor) -> Bool {
  who != @captain and @cast.count(member => member != who) >= smallest_cast
}

// Whether a night counts, if these are the neighbors who dance with the club or lead it.
pub fn Number.counts(self, day: Day, with_the_club: [Neighbor]) -> Bool {
  @progress == :rehearsing
    and @last_called == day
    and with_the_club.has(@captain)
    and @cast.count(who => with_the_club.has(who)) >= smallest_cast
}

pub fn Club.number_in(self, chat: ChatId) -> Number? { @numbers.first_where(it => it.chat == chat) }

// The number that they're rehearsing.
pub fn Club.number_of(self, who: Neighbor) -> Number? { @numbers.first_where(it => it.holds(who)) }

// The reasons that nothing can mend come first.
pub fn Club.refusal_of_number(self, chat: ChatId) -> Refusal? {
  // The figures are written out, so that a slip in a constant can't change the promise too.
  spec present = @messenger.chats[chat].members
  claim if chat < @messenger.chats.size {
    (result is none)
      == (@time.day <= 7
        and 3 <= present.count(member => member != :you) <= 8
        and every it in @numbers {
          it.chat != chat
            and (it.progress != :rehearsing
              or every who in it.cast { not present.has(:neighbor(who)) })
        })
  }

  if @number_in(chat) is not none { return :has_had_one }
  if @time.day > last_day_to_start { return :too_late }

  members = @neighbors_in(chat)
  if not (smallest_cast <= members.size <= largest_cast) { return :wrong_size(members.size) }
  busy = members.filter(who => @number_of(who) is not none)
  if busy.is_empty() { none } else { :already_cast(busy) }
}

pub fn Club.put_on(edit self, chat: ChatId, captain: Neighbor) {
  require @messenger.chats[chat].kind == :side, @messenger.is_member(chat, :neighbor(captain))
  require @refusal_of_number(chat) is none
  claim @numbers.size == old @numbers.size + 1
  claim @numbers.last() is some(made)
    and (made.chat, made.captain, made.progress) == (chat, captain, :rehearsing)
    and every who: Neighbor {
      made.cast.has(who) == @messenger.is_member(chat, :neighbor(who))
    }

  @numbers.push(Number { chat, captain, cast: @neighbors_in(chat), last_called: @time.day })
  @call(chat)
  @say(chat, :you, wording.casting(captain), :casting(captain))
}

// It's this that coaxes the cast out, and not its message, so a forwarded copy calls nobody.
pub fn Club.call(edit self, chat: ChatId) {
  claim every who: Neighbor {
    @minds.of(who).trust_in_you == (old @minds).of(who).trust_in_you
  }

  at = @rehearsing_in(chat)
  @numbers[at].last_called = @time.day
  for who in @numbers[at].cast { @minds.of(who).is_invited = true }
}

pub fn Club.count_night(edit self, chat: ChatId) {
  at = @rehearsing_in(chat)
  @numbers[at].nights += 1
  if @numbers[at].nights == nights_needed { @numbers[at].progress = :shown }
}

// Returns whether the chat's number can't go on without them.
fn Club.cut_from_cast(edit self, chat: ChatId, who: Neighbor) -> Bool {
  at = @numbers.find_where(it => it.chat == chat) else return false
  is_the_end = @numbers[at].holds(who) and not @numbers[at].can_spare(who)
  @numbers[at].cast.retain(member => member != who)
  is_the_end
}

pub fn Club.drop(edit self, chat: ChatId) {
  claim @messenger.chats == old @messenger.chats

  at = @rehearsing_in(chat)
  @numbers[at].progress = :dropped
  @questions.retain(it => it.chat != chat or it.meaning != :whether_to_meet)

  (cast, grievance) = (copy @numbers[at].cast, Grievance.dropped(chat))
  for who in cast { @minds.of(who).resent(grievance, sting(who, letdown)) }
  sorest = cast.min_by(who => @minds.of(who).goodwill()) else panic("a cast leaves one at a time")
  @complain(chat, sorest, grievance)
}

// A chat hears one complaint about its own number, which is made as it's dropped. No reply there
// brings it up unasked, even from someone whom a forwarded speech has only just won over.
pub fn can_bring_up(grievance: Grievance, chat: ChatId) -> Bool { grievance != :dropped(chat) }

// Where the chat's number is in `numbers`.
fn Club.rehearsing_in(self, chat: ChatId) -> Size {
  @numbers.find_where(it => it.chat == chat and it.progress == :rehearsing)
    else panic("the chat isn't rehearsing a number")
}

spec fn share_no_cast(one: Number, other: Number) -> Bool {
  one.progress != :rehearsing
    or other.progress != :rehearsing
    or every who in one.cast { not other.cast.has(who) }
}

spec fn is_cast_from(number: Number, chats: [Chat]) -> Bool {
  number.chat < chats.size
    and chats[number.chat].kind == :side
    and every who in number.cast { chats[number.chat].members.has(:neighbor(who)) }
}

// Each of the earlier numbers keeps its chat, gains nobody for its cast, and isn't started again.
pub spec fn adds_to_no_cast(was: [Number], now: [Number]) -> Bool {
  was.size <= now.size and every at, number in was {
    now[at].chat == number.chat
      and (now[at].progress != :rehearsing or number.progress == :rehearsing)
      and every who in now[at].cast { number.cast.has(who) }
  }
}
