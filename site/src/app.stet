import widgets/dialog
import widgets/tooltips { Tooltips }
import ./game
import ./masthead { Masthead }
import ./phone/phone { Phone }
import ./rules/club { Club }
import ./rules/ending
import ./rules/evening
import ./rules/messenger { Messenger }
import ./rules/reactions
import ./stage { Stage }

// Club's claims about who gets into a breakaway cover only its methods. These cover the rest.
claim never uses Messenger.join except [Club.bring_in, Club.admit]

claim never uses Messenger.open except [
  Club.new,
  Club.open_side_chat,
  Club.found,
  Messenger.direct_chat,
]

// A message reaches a neighbor's mind by one route, which is proved to check that they have it.
claim never uses reactions.react except [Club.let_everyone_read]

// The last night has rules of its own, so forecasts have to come from the code that plays a night.
claim never uses evening.tonight except [ending.play_night]

// No handler starts a new season unless the player has agreed to lose this one.
claim before game.start_over() { dialog.confirm returned true }

view Page() {
  <main class="dark">
    <div class="stage">
      <Masthead/>
      <Stage/>
    </div>
    <Phone/>
    <Tooltips/>
  </main>
}
