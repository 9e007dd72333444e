// How to play, and the keyboard's shortcuts.
import widgets/dialog
import widgets/shortcuts { Command }

pub type Shortcut =
  | next_pinhole
  | previous_pinhole
  | next_petal
  | previous_petal
  | switch_tool
  | hint
  | undo
  | redo
  | help

pub const commands: List<Command<Shortcut>> = [
  Command { id: :next_pinhole, label: "Next pinhole", keys: "n" },
  Command { id: :previous_pinhole, label: "Previous pinhole", keys: "p" },
  Command { id: :next_petal, label: "Next petal’s reach", keys: "r" },
  Command { id: :previous_petal, label: "Previous petal’s reach", keys: "shift+r" },
  Command { id: :switch_tool, label: "Switch between Strike and Put", keys: "s" },
  Command { id: :hint, label: "Hint", keys: "h" },
  Command { id: :undo, label: "Undo", keys: "mod+z" },
  Command { id: :redo, label: "Redo", keys: "mod+shift+z" },
  Command { id: :help, label: "How to play", keys: "?" },
]

pub view Help(on.close) {
  <dialog.Dialog class="help" aria-label="How to play" on.close={on.close()}>
    <h2 tabindex="-1" autofocus>"How to play"</h2>
    <p>
      "Twelve paper petals have been folded in, one at a time. On water, each opens as soon as nothing lies on it."
    </p>
    <ol>
      <li>
        <b>"Look through a pinhole."</b>
        " It tells you a little about the colors stacked in its square. Layers count from the top, and two petals touch if none lies between them in that square."
      </li>
      <li>
        <b>"Fill in the table."</b>
        " If A lies over B, press the square in row A and column B. Only petals that overlap have a square. Point at a letter on the flower to see that petal’s reach."
      </li>
      <li>
        <b>"Work in the side view."</b>
        " Choose Strike, and press a petal to rule it out of that layer. Or choose Put, and press a petal to strike all the others from that layer. Press a struck petal to take its strike back. Any pair that your strikes settle is penciled into the table, but reading the pinhole is up to you."
      </li>
      <li>
        <b>"Carry what you learn."</b>
        " Two petals lie the same way wherever they meet, and the petals never go round in a circle. If a pinhole isn’t enough yet, come back to it. You never have to guess."
      </li>
      <li><b>"Float the lily."</b>" If your table is right, it blooms."</li>
    </ol>
    <p>
      <b>"Copy link"</b>
      " copies a link to this lily with your marks and strikes. Send it to a friend, or open it on another device and play on."
    </p>
    <details class="wide-only">
      <summary>"Keys"</summary>
      <p>
        "Tab goes to the side view or the table, and the arrows move round it. Enter presses a petal or marks a square."
      </p>
      <shortcuts.Sheet commands={commands}/>
    </details>
    <footer><button class="primary" on.click={on.close()}>"Back to the lily"</button></footer>
  </dialog.Dialog>
}
