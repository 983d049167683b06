import widgets/tooltips { Tooltips }
import ./game
import ./phone/nav
import ./phone/phone { Phone }
import ./scene/picture { Picture }

view Page() {
  live is_day = game.current.phase == :daytime

  <main class="dark">
    <div class="stage">
      <header class="masthead"><h1>"The Parking Lot " <span>"Group Chat"</span></h1></header>
      <figure>
        <Picture
          day={game.current.day()}
          lineup={if @is_day { none } else { game.current.evenings.last()?.lineup }}
          moods={game.current.club.minds.moods()}
          lit={nav.spotlight}
          on.pick={nav.pick(value)}
        />
      </figure>
    </div>
    <Phone/>
    <Tooltips/>
  </main>
}
