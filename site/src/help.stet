// How the microscope works, and how to work it.
import widgets/dialog
import widgets/shortcuts
import ./keys

pub view Help(on.close) {
  <dialog.Dialog class="help" aria-label="How it works" on.close={on.close()}>
    <header>
      <h2>"How it works"</h2>
      <button class="small" on.click={on.close()}>"Close"</button>
    </header>
    <div class="columns">
      <div class="stack">
        <p>
          "Rock that's ground thinner than a hair lets light through. Two crossed polarizing filters "
          "let none through, unless a crystal between them twists it. So each grain glows, and goes "
          "dark again every quarter turn. The minerals here are invented, but the tests are real."
        </p>
        <p><strong>"Color. "</strong>"Judge it when the grain is at its brightest."</p>
        <p>
          <strong>"Stripes. "</strong>
          "These are twins, which go dark by turns. They can hide at some angles, so keep turning."
        </p>
        <p>
          <strong>"Darkening angle. "</strong>
          "Every grain has fine cleavage lines. When it goes dark, see how far they lean from the "
          "nearer crosshair. A grain may be up to 3° off the guide."
        </p>
        <p>
          <strong>"Measure it myself. "</strong>
          "With this switch on, you take the notes. Pick a grain's color and stripes, turn it until "
          "it's black, and mark it dark. The guide dims what your notes rule out. A check says which "
          "tests to do again, and allows an angle to be 3° off. Three grains of a mineral, each rightly "
          "measured and named, earn the rest. Your mean angles go on the map and the poster."
        </p>
        <p>
          <strong>"Dim the lamp. "</strong>
          "If the view glares, press the sun under it. Bright grains fall to about half, and each "
          "still goes dark at the same angle. The map and the poster aren't dimmed."
        </p>
        <p class="muted">
          "Drag the slice to move it, and the rim to turn it. Scroll or pinch to zoom. With the focus "
          "on the slice, the arrows move it, + and − zoom, and Enter chooses a grain."
        </p>
      </div>
      <shortcuts.Sheet commands={keys.commands}/>
    </div>
  </dialog.Dialog>
}
