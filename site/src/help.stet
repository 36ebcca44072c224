// A short explanation, for anyone who wonders why the colors move.
import icons { Icon }
import widgets/dialog
import widgets/shortcuts
import ./keys

var is_open = false

pub fn open() { @is_open = true }

pub view HelpButton() {
  <button class="icon" aria-label="How it works" data-tip="How it works" on.click={open()}>
    <Icon name={icons.circle_question_mark}/>
  </button>
}

pub view Help() {
  if @is_open {
    <dialog.Dialog class="help" aria-label="Why the colors move" on.close={@is_open = false}>
      <header>
        <h2>"Why do the colors move?"</h2>
        <button class="ghost icon" aria-label="Close" on.click={@is_open = false}>
          <Icon name={icons.x}/>
        </button>
      </header>
      <p>
        "The surface of milk is like a stretched skin, pulling every way at once. Soap makes that "
        "skin go slack, so the clean milk all around wins the tug of war and drags the top layer "
        "outward. It comes back underneath, and brings hidden colors up with it."
      </p>
      <p>
        "The fat in the milk slowly catches the soap. Then the surface is clean again, and ready "
        "for another burst."
      </p>
      <h3>"Things to try"</h3>
      <ul>
        <li>"Press \"Dot it\" for a rainbow of drops, and then dab the middle."</li>
        <li>
          "How many dabs does it take to use up the fat in skim milk? What about cream? Press "
          "\"Both\" to try them side by side."
        </li>
        <li>"Put a drop next to the swab, and look under it while it bursts."</li>
        <li>"Dab two places at once, and see where the colors meet."</li>
        <li>"Hold the swab down until the whole dish is soapy. Will a boat still go?"</li>
      </ul>
      <details>
        <summary>"Keys"</summary>
        <shortcuts.Sheet commands={keys.commands}/>
      </details>
    </dialog.Dialog>
  }
}
