import widgets/tooltips { Tooltips }
import ./phone/phone { Phone }
import ./stage { Stage }

view Page() {
  <main class="dark">
    <div class="stage">
      <header class="masthead"><h1>"The Parking Lot " <span>"Group Chat"</span></h1></header>
      <Stage/>
    </div>
    <Phone/>
    <Tooltips/>
  </main>
}
