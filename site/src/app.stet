import widgets/tooltips
import ./microscope { Microscope }
import ./notebook { Notebook }

view Page() {
  <div class="bench dark">
    <main class="scope">
      <header>
        <hgroup><h1>"A Slice of Stone"</h1></hgroup>
      </header>
      <Microscope/>
    </main>
    <aside class="panel"><Notebook/></aside>
    <tooltips.Tooltips/>
  </div>
}
