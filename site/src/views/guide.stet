// How to play.
import widgets/dialog
import widgets/shortcuts { KeyCaps }
import ./materials { Frieze, Slab, cell }

pub view Guide(on.close) {
  <dialog.Dialog class="guide" aria-label="How to play" on.close={on.close()}>
    <h2 tabindex="-1" autofocus>"How to read a seal"</h2>
    <p>"A parade is carved right round the stone. Your job is to find its order."</p>
    <ol>
      <li>
        <strong>"Press. "</strong>
        "Choose a figure to start from, and a length. Each figure costs one unit of clay."
      </li>
      <li>
        <strong>"Overlap. "</strong>
        "Drag the strips onto the wheel, and slide them round until they agree."
        <Overlap/>
      </li>
      <li>
        <strong>"Roll it out. "</strong>
        "The inner ring is your answer, and any rotation of it wins. "
        "You can pencil figures into its gaps."
      </li>
    </ol>
    <p>
      <strong>"Mind the repeats. "</strong>
      "Ask for a goat, and the seal picks one that it has started from least. "
      "So with three goats, your first three goat strips begin at three different goats, "
      "however alike they look."
    </p>
    <p>
      <strong>"Sketch the rivals. "</strong>
      "The notebook keeps up to four full rings, boxes the figures in which they differ, "
      "and strikes out any that a strip or a wrong try rules out. "
      "While two or more stand, the line under the Press button says whether that press "
      "will, may or can't tell them apart. You can put one back on the wheel, or rub it out. "
      "Sketches are free, but the last one standing may still be wrong."
    </p>
    <p>
      <strong>"Undo a slip. "</strong>
      "Undo, or "
      <KeyCaps keys="mod+z"/>
      ", takes back your moves of strips, pencil marks and sketches, one at a time. "
      "It's free, but it can't take back a press, a wrong try or the cost of a hint."
    </p>
    <p class="aside">
      <KeyCaps keys="enter"/>
      " lays a strip, "
      <KeyCaps keys="left"/>
      " and "
      <KeyCaps keys="right"/>
      " slide it, and "
      <KeyCaps keys="delete"/>
      " lifts it."
    </p>
    <footer><button class="primary" on.click={on.close()}>"Back to the clay"</button></footer>
  </dialog.Dialog>
}

view Overlap() {
  <svg
    viewBox="-20 -62 424 234"
    role="img"
    aria-label="One strip ends with a goat and a drummer, and the next begins with them."
  >
    <Slab length={4}/>
    <Frieze figures={[:lion, :king, :goat, :drummer]}/>
    <g transform="translate({2.0 * cell} 108)">
      <Slab length={4}/>
      <Frieze figures={[:goat, :drummer, :crane, :bearer]}/>
    </g>
    <rect x={2.0 * cell} y="-58" width={2.0 * cell} height="226" rx="12"/>
  </svg>
}
