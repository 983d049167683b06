// What you know about one neighbor.
import ../game
import ../rules/ending
import ../rules/evening { Whereabouts }
import ../rules/mind { Mind }
import ../rules/moves { known_grievances }
import ../rules/people { Neighbor }
import ../rules/wording { phrase }
import ./nav
import ./parts { Faces, Portrait, TitleBar }

table plan(whereabouts: Whereabouts) -> Str {
  :with_the_club => "Means to come tonight, as things stand."
  :apart         => "Means to come tonight, but not to dance with you."
  :at_home       => "Means to stay home tonight, as things stand."
}

pub view Profile(who: Neighbor) {
  live feelings = game.current.club.minds.of(who)

  <TitleBar>
    <hgroup><h2>{who.label}</h2><p>{who.circle.label}</p></hgroup>
  </TitleBar>
  <div class="scroller sheet">
    <div class="introduction">
      <Portrait person={:neighbor(who)}/>
      <div>
        <p>{who.about}</p>
        <p class="hint"><b>"{who.nature.label}. "</b> {who.nature.habit}</p>
      </div>
    </div>
    <h3>"Trust in you"</h3>
    <div class="trust">
      <meter
        aria-label="Trust in you"
        max="100"
        low="35"
        high="50"
        optimum="100"
        value={@feelings.trust_in_you}
      ></meter>
      <b>"{@feelings.trust_in_you} · {@feelings.mood().label}"</b>
    </div>
    if game.current.phase == :daytime {
      <p class="hint plan">{plan(ending.forecast(game.current.club).whereabouts(who))}</p>
    }
    if game.current.club.number_of(who) is some(number) {
      name = game.current.club.messenger.chats[number.chat].name
      <h3>"Rehearsing"</h3>
      <p class="role">
        if number.captain == who {
          "Captain of the cast of “{name}”."
        } else {
          "In the cast of “{name}”, under {number.captain.label}."
        }
      </p>
    }
    <h3>"Grievances"</h3>
    <Grievances feelings={@feelings}/>
    <h3>"Close friends"</h3>
    <Faces people={who.close_friends()} on.pick={nav.open(:profile(value))}/>
  </div>
  if game.current.can_send() {
    <footer class="actions">
      <button class="primary" on.click={nav.open(:conversation(:direct(who)))}>
        "Message {who.label}"
      </button>
    </footer>
  }
}

// You can see that someone is upset, but not why, until somebody has told you.
view Grievances(feelings: Mind) {
  live known = known_grievances(game.current.club).filter(it => feelings.holds(it))

  <ul class="grievances">
    for i, grievance in @known key i {
      <li class="held">"Upset about {phrase(grievance, game.current.club.messenger.chats)}."</li>
    }
    if feelings.grievances.size > @known.size {
      <li class="held">"Upset about something that nobody has told you. You could check in."</li>
    } else if @known.is_empty() {
      <li>"None."</li>
    }
  </ul>
}
