import widgets/tooltips
import ./controls { Controls }
import ./stage { Stage }

view Page() {
  <div class="house dark">
    <header><h1>"Cutouts Near the Lamp"</h1></header>
    <main><Stage/></main>
    <Controls/>
    <tooltips.Tooltips/>
  </div>
}
