import widgets/tooltips { Tooltips }
import ./masthead { Masthead }
import ./phone/phone { Phone }
import ./stage { Stage }

view Page() {
  <main class="dark">
    <div class="stage">
      <Masthead/>
      <Stage/>
    </div>
    <Phone/>
    <Tooltips/>
  </main>
}
