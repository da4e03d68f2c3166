import icons { Icon }
import widgets/dialog
import widgets/toasts
import widgets/tooltips
import ./bench
import ./drawer { Drawer }
import ./microscope { Microscope }
import ./panel { Panel }

view Page() {
  <title>"A Slice of Stone, no. {bench.slice.number}"</title>
  <div class="bench dark">
    <main class="scope">
      <Heading/>
      <Microscope/>
    </main>
    <Panel/>
    <dialog.ConfirmDialog/>
    <toasts.ToastList/>
    <tooltips.Tooltips/>
  </div>
}

view Heading() {
  var shows_drawer = false

  <header>
    <div>
      <h1>"A Slice of Stone"</h1>
      <button class="link specimen" on.click={@shows_drawer = true}>
        "No. {bench.slice.number} · {bench.slice.texture.title}"
      </button>
    </div>
    <div class="tools">
      <button class="small" on.click={drawer.open_any()}><Icon name={icons.gem}/>"New slice"</button>
    </div>
  </header>
  if @shows_drawer { <Drawer on.close={@shows_drawer = false}/> }
}
