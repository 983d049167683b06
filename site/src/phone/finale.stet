// The end of the season, when you can at last pick up somebody else's phone.
import ../game
import ../rules/ending { Ending }
import ../rules/people { Neighbor, Person }
import ./chat_list { ChatList }
import ./nav
import ./parts { Faces, Portrait, TitleBar }
import ./recap { Turnout, turnout }
import ./tonight { Recap }

// With fewer than this on the last night, the club has held together only by losing people.
const healthy_turnout = 20

fn headline(ending: Ending) -> Text {
  match ending {
    :one_troupe => "One troupe"
    :two_rivals(_) => "Two rivals"
    :new_leader(who) => "{who.label}'s club"
  }
}

fn epilogue(ending: Ending, count: Turnout, backers: Size) -> Text {
  match ending {
    :one_troupe if count.together >= healthy_turnout => "The crew arrives at six. By seven that evening, {count.together} neighbors are asking you where to stand."
    :one_troupe => "No rival outlasted the lot, but {count.at_home} neighbors watched the end from their windows. The rest will follow you anywhere flat."
    :two_rivals(rival) => "Next week there are two clubs, at the same hour, on opposite sides of the same park. {rival.label} has bought a louder speaker."
    :new_leader(who) => "Nobody calls a vote. The music starts, and everyone is looking at {who.label}, whom {backers} neighbors back. You find a spot at the back, and it's rather nice there."
  }
}

pub view Finale(ending: Ending) {
  live sent = game.current.club.messenger.message_count()
  live unseen = @sent - game.current.club.messenger.inbox(:you).size

  tonight = game.current.evenings.last() else return

  <div class="scroller sheet after-dark">
    <hgroup>
      <p>"The season is over"</p>
      <h2 tabindex="-1" autofocus>{headline(ending)}</h2>
    </hgroup>
    <p class="epilogue">{epilogue(ending, turnout(tonight.lineup), tonight.favorite.backers)}</p>
    <h3>"Borrow a phone"</h3>
    <p class="unseen">"You never saw {@unseen} of the season's {@sent} messages."</p>
    <Faces people={Neighbor.all} on.pick={nav.pick(value)}/>
    <h3>"The last night"</h3>
    <Recap tonight={tonight}/>
  </div>
  <footer class="actions side-by-side">
    <button on.click={nav.open(:phone_of(:you))}>"Your chats"</button>
    <button class="primary" on.click={game.ask_to_start_over()}>"Play again"</button>
  </footer>
}

pub view BorrowedPhone(owner: Person) {
  <TitleBar>
    <Portrait person={owner}/>
    <h2>
      {if owner == :you { "Your phone" } else { "{owner.label()}'s phone" }}
    </h2>
  </TitleBar>
  <div class="scroller"><ChatList/></div>
}
