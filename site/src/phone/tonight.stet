// What the phone shows while everybody dances.
import ../game
import ../rules/issues { issue_of }
import ../rules/meaning { last_day }
import ../rules/people { Neighbor }
import ../rules/season { Evening }
import ./nav
import ./parts { Faces }
import ./recap

pub view Tonight() {
  tonight = game.current.evenings.last() else return

  <div class="scroller sheet after-dark">
    <hgroup>
      <p>"Night {tonight.day} of {last_day}"</p>
      <h2 tabindex="-1" autofocus>{issue_of(tonight.day).title}</h2>
    </hgroup>
    <Recap tonight={tonight}/>
    <details>
      <summary>"Neighbors"</summary>
      <Faces people={Neighbor.all} on.pick={nav.pick(value)}/>
    </details>
  </div>
  <footer class="actions">
    <button class="primary" on.click={_ = game.play(:sleep)}>"Go to bed"</button>
  </footer>
}

pub view Recap(tonight: Evening) {
  live turnout = recap.turnout(tonight.lineup)
  live missed = game.current.evenings.get(tonight.day - 2)?.lineup.at_home() else []

  <dl class="turnout">
    <div class="together"><dt>"with the club"</dt><dd>"{@turnout.together}"</dd></div>
    <div class="apart"><dt>"dancing apart"</dt><dd>"{@turnout.apart}"</dd></div>
    <div><dt>"at home"</dt><dd>"{@turnout.at_home}"</dd></div>
  </dl>
  <ul class="recap">
    for i, note in recap.notes(tonight, @missed, game.current.club.messenger.chats) key i {
      <li><span aria-hidden="true">{note.emoji}</span><p>{note.text}</p></li>
    }
  </ul>
  <details>
    <summary>"Who stands beside whom"</summary>
    <p class="hint">
      "Those who trust the leader most stand in front, and each picks a partner. A cast whose night counts pick each other."
    </p>
    for i, troupe in [tonight.lineup.main] + tonight.lineup.rivals key i {
      <h3>"Behind {troupe.leader.label()}"</h3>
      <p class="pairs">
        {if troupe.dancers.is_empty() { "Nobody" } else { recap.pairs(troupe).join(", ") }}
      </p>
    }
  </details>
}
