import widgets/dialog
import widgets/toasts
import widgets/tooltips
import ./microscope { Microscope }
import ./panel { Panel }

view Page() {
  <div class="bench dark">
    <main class="scope">
      <header>
        <hgroup><h1>"A Slice of Stone"</h1></hgroup>
      </header>
      <Microscope/>
    </main>
    <Panel/>
    <dialog.ConfirmDialog/>
    <toasts.ToastList/>
    <tooltips.Tooltips/>
  </div>
}
