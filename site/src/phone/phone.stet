// The pretend phone.
import icons { Icon }
import widgets/tabs
import ../game
import ../rules/people { Neighbor, names }
import ../rules/season { full_battery }
import ./chat_list { ChatList }
import ./conversation { Conversation }
import ./finale { BorrowedPhone, Finale }
import ./forward { Forward }
import ./nav
import ./parts { Faces }
import ./profile { Profile }
import ./side_chats { Members, NewChat }
import ./threads { clock }
import ./tonight { Tonight }

table Tab   | label: Str {
  chats     | "Chats"
  neighbors | "Neighbors"
}

pub view Phone() {
  var tab = Tab.chats

  // Any turn may bring new messages, so the list of chats is what you come back to.
  task return_to_chats {
    restart on game.turn_count

    @tab = :chats
  }

  <section
    class="phone light"
    class.borrowed={nav.owner != :you}
    id="phone"
    aria-label="Phone"
    tabindex="-1"
  >
    <StatusBar/>
    if game.warning is some(text) { <p class="alert warning" role="alert">{text}</p> }
    match nav.screen {
      :home if game.current.phase == :night => <Tonight/>
      :home if game.current.phase is :over(ending) => <Finale ending={ending}/>
      :home => <Home tab={edit @tab}/>
      :conversation(place) => <Conversation key={place} place={place}/>
      :profile(who) => <Profile key={who} who={who}/>
      :new_chat => <NewChat/>
      :members(chat) => <Members chat={chat}/>
      :forward(id) => <Forward id={id}/>
      :phone_of(_) => <BorrowedPhone owner={nav.owner}/>
    }
    if game.current.phase == :daytime and (nav.screen == :home or game.current.battery == 0) {
      <GoDancing/>
    }
  </section>
}

view StatusBar() {
  live battery = game.current.battery

  <div class="status-bar">
    <time>{clock(game.current.club.time)}</time>
    <span class="charge" role="status">
      if nav.owner != :you {
        "Borrowed from {nav.owner.label()}"
      } else if game.current.phase == :daytime {
        "{@battery.with_noun("message", "messages")} left"
      }
    </span>
    <svg class="battery" class.low={@battery <= 1} viewBox="0 0 34 14" aria-hidden="true">
      <path d="M1 1h30v12H1zM33 5v4" fill="none" stroke="currentColor" stroke-linejoin="round"/>
      for bar in 0..@battery {
        <rect x={3.0 + F64(bar) * 27.0 / F64(full_battery)} y="3" width="4.4" height="8"/>
      }
    </svg>
  </div>
}

view Home(edit tab: Tab) {
  <header class="home-bar">
    <tabs.Tabs id="home" aria-label="Home" items={Tab.all} selected={@tab} on.select={@tab = value}>
      view label(item) { {item.label} }
    </tabs.Tabs>
    if game.current.can_send() {
      <button class="small" on.click={nav.begin_chat()}>
        <Icon name={icons.message_circle_plus}/>"New side chat"
      </button>
    }
  </header>
  <tabs.Panel id="home" class="scroller">
    match @tab {
      :chats => <ChatList/>
      :neighbors => <div class="sheet">
        <Faces people={Neighbor.all} on.pick={nav.open(:profile(value))}/>
      </div>
    }
  </tabs.Panel>
}

view GoDancing() {
  live askers = Set.of(game.current.club.questions.map(it => it.asker)).keys()

  <footer class="actions">
    if not @askers.is_empty() {
      <p class="hint">"{names(@askers)} will notice if you don't answer."</p>
    }
    <button
      class.primary={@askers.is_empty() or game.current.battery == 0}
      on.click={_ = game.play(:go_dancing)}
    >
      "Go down to the lot"
    </button>
  </footer>
}
