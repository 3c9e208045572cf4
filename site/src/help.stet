// The rules, with a worked example.
import icons { Icon }
import widgets/dialog
import widgets/shortcuts
import ./commands
import ./drummer { Drummer }
import ./habits { usual_habits }
import ./marks
import ./pattern { Pattern }

const sent = Pattern.parse("x..x....") else panic("the example is miswritten")
const own = Pattern.parse("..x....x") else panic("the example is miswritten")
const incoming = sent.delayed(usual_habits.of(:bo))

pub view Help(on.close) {
  <dialog.Dialog class="help" aria-label="How to play" on.close={on.close()}>
    <header>
      <h2>"How to play"</h2>
      <button class="ghost icon" aria-label="Close" on.click={on.close()}>
        <Icon name={icons.x}/>
      </button>
    </header>
    <p>
      "Each ring is one bar, read clockwise from the top. Press a drummer, and the next one takes up"
      " their pattern, as many steps late as the arrow says. Hits that coincide become rests."
    </p>
    <div class="example">
      <Row caption="Ada passes" drummer={:ada} part={sent}/>
      <Row caption="two steps late" drummer={:ada} part={incoming}/>
      <Row caption="Bo had" drummer={:bo} part={own}/>
      <Row caption="Bo now plays" drummer={:bo} part={own.merged(incoming)}/>
    </div>
    <p>
      "That delay is Bo's usual habit. Habits vary from one puzzle to another, and in the jam you"
      " set them yourself. A habit of 0 is on time, and one that's longer than the bar wraps round."
    </p>
    <p>
      "A drummer who falls silent sends the delayed pattern on to the next, for one lap at most."
      " Fill every outline and clear every cross, in as few passes as you can."
    </p>
    <p>
      "To see what a pass would do, hover over a drummer, or hold a finger on them and slide off."
    </p>
    <p>
      "In the jam, the lock beside a name keeps that part as it is. Clear and \"Start from\" work round"
      " it, and anything else that would change it is stopped, including a pass."
    </p>
    <h3 class="eyebrow">"Keys"</h3>
    <shortcuts.Sheet class="keys" commands={commands.available}/>
  </dialog.Dialog>
}

view Row(caption: Str, drummer: Drummer, part: Pattern) {
  <span>{caption}</span>
  <svg class={drummer.name} viewBox="0 0 240 26" role="img" aria-label={marks.spoken(part)}>
    for step in 0..part.steps {
      <circle
        class.hit={part.has_hit(step)}
        cx={15 + 30 * step}
        cy="13"
        r={if part.has_hit(step) { 9 } else { 3 }}
      />
    }
  </svg>
}
