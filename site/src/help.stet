// The rules and the controls.
import widgets/dialog { Dialog }
import widgets/shortcuts
import ./commands

pub view Help(on.close) {
  <Dialog class="help" aria-label="How it works" on.close={on.close()}>
    <h2 tabindex="-1" autofocus>"How a hydra works"</h2>
    <ol>
      <li>
        <b>"Draw. "</b>
        "Make a loop for the body, and draw necks out of it. Start a stroke on a neck to fork it."
      </li>
      <li>
        <b>"Slash. "</b>
        "When a head comes off, what's left of its branch is copied, wobbles and opinions and all, "
        "one joint nearer the body. A head that's right on the body never grows back. "
        "When the paper is nearly full, only the copies that fit will grow."
      </li>
      <li>
        <b>"Vote. "</b>
        "Every head has one vote for lunch. Copies vote as their originals do, so a well-aimed "
        "sword can rig the result."
      </li>
      <li>
        <b>"Collect. "</b>
        "Add a beast to the bestiary to come back to it later, or to grow its doodle all over again."
      </li>
    </ol>
    <p>
      "This is the hydra game of Laurie Kirby and Jeff Paris. In 1982 they proved that on endless "
      "paper, Hercules always wins in the end, however badly he chooses."
    </p>
    <h3>"Getting about"</h3>
    <p>
      "Scroll or pinch to zoom. Drag with two fingers, or the right button, to pan. When the paper "
      "has the focus, the arrow keys pick a head and Enter taps it."
    </p>
    <shortcuts.Sheet commands={commands.keys}/>
    <footer><button class="primary" on.click={on.close()}>"Got it"</button></footer>
  </Dialog>
}
