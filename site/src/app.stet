import ./panel { Brief, Panel }
import ./stage { Stage }

view Page() {
  <main class="dark">
    <header><h1>"Pass the Beat Along"</h1></header>
    <Brief/>
    <Stage/>
    <Panel/>
  </main>
}
