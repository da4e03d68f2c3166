// The puzzle of which mineral grew when.
import extra/sortable { Sortable }
import ./bench
import ./guide { Swatch }
import ./replay
import ./rock/minerals { Mineral }
import ./study/order { Swap, best_evidence, first_swap }
import ./survey
import ./viewpoint

live guess = survey.order else bench.slice.suite.by_name()

fn reorder(move: sortable.Move<Mineral>) {
  var minerals = copy @guess
  move.apply(edit minerals, mineral => mineral)
  survey.make(:order(minerals))
}

pub view History() {
  // The order at the last check. The verdict stays only while it's the same.
  var checked: List<Mineral>? = none

  fn check() {
    replay.finish()
    @checked = @guess
    survey.make(:order(@guess))
    swap = first_swap(@guess, bench.slice.suite) else return
    (earlier, later) = best_evidence(bench.slice, swap) else return
    viewpoint.visit_pair(earlier, later)
  }

  <section class="lesson">
    <h2>"Which grew first?"</h2>
    <p>
      "An early crystal floats free in the melt, and grows its own flat faces. A later one has to "
      "fit around it. Drag the minerals into order, with the earliest at the top."
    </p>
  </section>
  <Sortable
    class="order"
    items={@guess}
    id={mineral => mineral}
    name={mineral => mineral.title}
    label="Order of growth"
    on.move={reorder(value)}
  >
    view row(mineral) {
      <span class="entry">
        <Swatch hue={mineral.hue} stripes={mineral.stripes}/>
        <strong>{mineral.title}</strong>
        <small>"{mineral.symbol}"</small>
      </span>
    }
  </Sortable>
  <button on.click={check()}>"Check my order"</button>
  <div class="ruling" role="status">
    if @checked == some(@guess) { <Ruling swap={first_swap(@guess, bench.slice.suite)}/> }
  </div>
}

view Ruling(swap: Swap?) {
  if swap is some(Swap { earlier, later }) {
    <p class="wrong">
      "Not yet: {earlier.title} came before {later.title}."
      if bench.compared is not none and not replay.shows_melt() {
        " See how the outlined grain keeps its flat faces, and the dashed one fits around it."
      }
    </p>
  } else {
    <p class="right">"That's the order in which they grew."</p>
  }
}
