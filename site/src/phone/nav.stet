// Which screen the phone is showing.
import ../game
import ../rules/meaning { ChatId, MessageId }
import ../rules/moves { Place, is_side_chat }
import ../rules/people { Neighbor, Person }
import ./threads { Thread, threads_of }

pub type Screen =
  | home
  | conversation(Place)
  | profile(Neighbor)
  | new_chat
  | members(ChatId)
  | forward(MessageId)
  | phone_of(Person)

// The screens that Back goes through, with the one that's showing last.
var trail: List<Screen> = []

// Who's been chosen for a new chat. It's kept here because the drawing can choose them too.
pub var guests: List<Neighbor> = []

pub live screen: Screen = @trail.last() else :home

live is_over = game.current.phase is :over(_)

// Whose phone this is. It can only be someone else's once the season is over.
pub live owner: Person = if @is_over and @trail.first() is some(:phone_of(lender)) {
  lender
} else {
  :you
}

pub live inbox = threads_of(game.current.club.messenger, @owner)

// The neighbors whom the screen is about, who stand out in the drawing.
pub live spotlight: List<Neighbor> = match @screen {
  :profile(who) | :conversation(:direct(who)) => [who]
  :new_chat => @guests
  :members(chat) | :conversation(:group(chat)) if is_side_chat(game.current.club, chat) =>
    game.current.club.neighbors_in(chat)
  else => []
}

live day = game.current.day()
live phase = game.current.phase

// This also covers a season that's moved on, or started over, in another tab.
task go_home_at_dawn_and_dusk {
  restart on game.seed, @day, @phase

  @trail = []
}

// Going to a screen that's already in the trail goes back to it, so the trail has no loops.
pub fn open(next: Screen) {
  if @trail.find(next) is some(at) { @trail.truncate(at) }
  @trail.push(next)
}

pub fn back() { _ = @trail.pop() }

// Leaves a form that has been sent, so that Back doesn't return to it.
pub fn finish_at(next: Screen) { @trail = [next] }

pub fn begin_chat() {
  @guests = []
  open(:new_chat)
}

pub fn set_guests(take people: List<Neighbor>) { @guests = people }

// What a press on a neighbor does.
pub fn pick(who: Neighbor) {
  if @is_over {
    @trail = [:phone_of(:neighbor(who))]
  } else if @screen != :new_chat {
    open(:profile(who))
  } else if @guests.has(who) {
    @guests.retain(guest => guest != who)
  } else {
    @guests.push(who)
  }
}

pub fn unread_in(thread: Thread) -> Size {
  if @owner != :you { return 0 }
  first_unread = game.first_unread.get(thread.chat) else 0
  thread.messages.count(message => message.id >= first_unread and message.sender != :you)
}
