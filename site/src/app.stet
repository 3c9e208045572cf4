import ./panel { Brief, Panel }
import ./speaker { Speaker, WebAudio }
import ./stage { Stage }

with Speaker = WebAudio {}

view Page() {
  <main class="dark">
    <header><h1>"Pass the Beat Along"</h1></header>
    <Brief/>
    <Stage/>
    <Panel/>
  </main>
}
