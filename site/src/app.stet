import icons { Icon }
import widgets/dialog
import widgets/toasts
import widgets/tooltips
import ./archive
import ./bench
import ./drawer { Drawer }
import ./help { Help }
import ./keys
import ./microscope { Microscope }
import ./panel { Panel }
import ./pictures
import ./replay
import ./survey

// Her labels and notes never change while the melt is showing. Only her order and the poster's
// words can be saved then.
claim before archive.save(_, change) {
  change is :order(_) | :title(_) | :author(_) or replay.shows_melt returned false
}

claim never uses archive.save except [survey.make]

view Page() {
  <title>"A Slice of Stone, no. {bench.slice.number}"</title>
  <div class="bench dark" on.mount={pictures.watch_for_resets()} on.keydown={keys.press(event)}>
    <main class="scope">
      <Heading/>
      <Microscope/>
    </main>
    <Panel/>
    <dialog.ConfirmDialog/>
    <toasts.ToastList class="notices"/>
    <tooltips.Tooltips/>
  </div>
}

view Heading() {
  var shows_drawer = false
  var shows_help = false

  <header>
    <div>
      <h1>"A Slice of Stone"</h1>
      <button class="link specimen" on.click={@shows_drawer = true}>
        "No. {bench.slice.number} · {bench.slice.texture.title}"
      </button>
    </div>
    <div class="tools">
      <button class="small" on.click={drawer.open_any()}>
        <Icon name={icons.gem}/>"New slice"
      </button>
      <button
        class="ghost icon small"
        aria-label="How it works"
        data-tip="How it works"
        on.click={@shows_help = true}
      >
        <Icon name={icons.circle_question_mark}/>
      </button>
    </div>
  </header>
  if @shows_help { <Help on.close={@shows_help = false}/> }
  if @shows_drawer { <Drawer on.close={@shows_drawer = false}/> }
}
