import icons { Icon }
import widgets/toasts
import ./commands
import ./help { Help }
import ./jam_panel { JamBrief, JamPanel }
import ./panel { Brief, Panel }
import ./session
import ./songbook { Songbook }
import ./speaker { Speaker, WebAudio }
import ./stage { Stage }

with Speaker = WebAudio {}

type Sheet = songbook | help

view Page() {
  var sheet: Sheet? = none

  <main class="dark" on.keydown={commands.press(event)}>
    <header>
      <h1>"Pass the Beat Along"</h1>
      <button class="ghost" on.click={@sheet = :songbook}>"Grooves"</button>
      <button
        class="ghost"
        aria-pressed={session.is_jamming}
        on.click={session.set_jamming(not session.is_jamming)}
      >
        "Jam"
      </button>
      <button class="ghost icon" aria-label="How to play" on.click={@sheet = :help}>
        <Icon name={icons.circle_question_mark}/>
      </button>
    </header>
    if session.is_jamming { <JamBrief/> } else { <Brief/> }
    <Stage/>
    if session.is_jamming { <JamPanel/> } else { <Panel/> }
    match @sheet {
      some(:songbook) => <Songbook on.close={@sheet = none}/>
      some(:help) => <Help on.close={@sheet = none}/>
      none => {}
    }
    <toasts.ToastList/>
  </main>
}
