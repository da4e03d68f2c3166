import widgets/toasts
import widgets/tooltips
import ./checking { Checking }
import ./guide { Guide }
import ./microscope { Microscope }
import ./notebook { Notebook }

view Page() {
  <div class="bench dark">
    <main class="scope">
      <header>
        <hgroup><h1>"A Slice of Stone"</h1></hgroup>
      </header>
      <Microscope/>
    </main>
    <aside class="panel"><Notebook/><Guide/><Checking/></aside>
    <toasts.ToastList/>
    <tooltips.Tooltips/>
  </div>
}
