// Which screen the phone is showing.
import ../game
import ../rules/moves { Place, is_side_chat }
import ../rules/people { Neighbor, Person }
import ./threads { Thread, threads_of }

pub type Screen = home | conversation(Place) | profile(Neighbor)

// The screens that Back goes through, with the one that's showing last.
var trail: List<Screen> = []

pub live screen: Screen = @trail.last() else :home
pub live owner = Person.you
pub live inbox = threads_of(game.current.club.messenger, @owner)

// The neighbors whom the screen is about, who stand out in the drawing.
pub live spotlight: List<Neighbor> = match @screen {
  :profile(who) | :conversation(:direct(who)) => [who]
  :conversation(:group(chat)) if is_side_chat(game.current.club, chat) =>
    game.current.club.neighbors_in(chat)
  else => []
}

live day = game.current.day()
live phase = game.current.phase

// This also covers a season that's moved on, or started over, in another tab.
task go_home_at_dawn_and_dusk {
  restart on game.seed, @day, @phase

  @trail = []
}

// Going to a screen that's already in the trail goes back to it, so the trail has no loops.
pub fn open(next: Screen) {
  if @trail.find(next) is some(at) { @trail.truncate(at) }
  @trail.push(next)
}

pub fn back() { _ = @trail.pop() }

pub fn unread_in(thread: Thread) -> Size {
  first_unread = game.first_unread.get(thread.chat) else 0
  thread.messages.count(message => message.id >= first_unread and message.sender != :you)
}
