import ./game
import ./scene/picture { Picture }

view Page() {
  live is_day = game.current.phase == :daytime

  <main>
    <Picture
      day={game.current.day()}
      lineup={if @is_day { none } else { game.current.evenings.last()?.lineup }}
      moods={game.current.club.minds.moods()}
      lit={[]}
      on.pick={}
    />
    if @is_day {
      <button on.click={_ = game.play(:go_dancing)}>"Go down to the lot"</button>
    } else {
      <button on.click={_ = game.play(:sleep)}>"Go to bed"</button>
    }
  </main>
}
