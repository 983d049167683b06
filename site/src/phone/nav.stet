// Which screen the phone is showing.
import ../game
import ../rules/moves { Place }
import ../rules/people { Person }
import ./threads { Thread, threads_of }

pub type Screen = home | conversation(Place)

// The screens that Back goes through, with the one that's showing last.
var trail: List<Screen> = []

pub live screen: Screen = @trail.last() else :home
pub live owner = Person.you
pub live inbox = threads_of(game.current.club.messenger, @owner)

live day = game.current.day()
live phase = game.current.phase

// This also covers a season that's moved on, or started over, in another tab.
task go_home_at_dawn_and_dusk {
  restart on game.seed, @day, @phase

  @trail = []
}

pub fn open(next: Screen) {
  if next != @screen { @trail.push(next) }
}

pub fn back() { _ = @trail.pop() }

pub fn unread_in(thread: Thread) -> Size {
  first_unread = game.first_unread.get(thread.chat) else 0
  thread.messages.count(message => message.id >= first_unread and message.sender != :you)
}
