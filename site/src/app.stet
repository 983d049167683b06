import widgets/tooltips { Tooltips }
import ./masthead { Masthead }
import ./phone/phone { Phone }
import ./rules/club { Club }
import ./rules/reactions
import ./stage { Stage }

// A message reaches a neighbor's mind by one route, which is proved to check that they have it.
claim never uses reactions.react except [Club.let_everyone_read]

view Page() {
  <main class="dark">
    <div class="stage">
      <Masthead/>
      <Stage/>
    </div>
    <Phone/>
    <Tooltips/>
  </main>
}
