import widgets/toasts
import ./panel { Brief, Panel }
import ./songbook { Songbook }
import ./speaker { Speaker, WebAudio }
import ./stage { Stage }

with Speaker = WebAudio {}

type Sheet = | songbook

view Page() {
  var sheet: Sheet? = none

  <main class="dark">
    <header>
      <h1>"Pass the Beat Along"</h1>
      <button class="ghost" on.click={@sheet = :songbook}>"Grooves"</button>
    </header>
    <Brief/>
    <Stage/>
    <Panel/>
    match @sheet {
      some(:songbook) => <Songbook on.close={@sheet = none}/>
      none => {}
    }
    <toasts.ToastList/>
  </main>
}
