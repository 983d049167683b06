import ./rules/season { Season }
import ./scene/picture { Picture }

var current = Season(1)

view Page() {
  <main>
    <Picture day={@current.day()} moods={@current.club.minds.moods()} lit={[]} on.pick={}/>
  </main>
}
