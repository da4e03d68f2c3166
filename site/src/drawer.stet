// The drawer of slices. A slice's number is in the address, so a link shows a friend the same rock.
import browser
import icons { Icon }
import router
import widgets/dialog
import widgets/toasts
import ./address
import ./archive
import ./bench
import ./lighting
import ./pictures
import ./records
import ./rock/slice { SliceNumber, last_number }
import ./turning
import ./viewpoint

fn open(number: SliceNumber) { router.push("?slice={number}") }

pub fn open_any() {
  // This is any number but the present one.
  open((bench.slice.number + Random.below(last_number - 1)) % last_number + 1)
}

task follow_address {
  restart on address.slice_number()

  if address.slice_number() == bench.slice.number { return }
  bench.put_on(address.slice_number())
  pictures.start_over()
  records.start_over()
  lighting.start_over()
  turning.start_over()
  viewpoint.start_over()
}

fn copy_link() {
  (page, _) = window.location.href.cut('?')
  if await Clipboard.write("{page}?slice={bench.slice.number}") {
    toasts.show("The link to this slice is copied.", kind: :success)
  } else {
    toasts.show("This browser wouldn't copy the link.", kind: :error)
  }
}

pub view Drawer(on.close) {
  var wanted: SliceNumber? = bench.slice.number

  fn take_out(number: SliceNumber) {
    if number != bench.slice.number { open(number) }
    on.close()
  }

  <dialog.Dialog aria-label="Slices" on.close={on.close()}>
    <div class="stack">
      <header>
        <h2>"Slices"</h2>
        <button class="small" on.click={on.close()}>"Close"</button>
      </header>
      <form on.submit={take_out(@wanted else return)}>
        <label>
          "Slice number"
          <input autofocus aria-label="Slice number" inputmode="numeric" value={edit @wanted}/>
          <small>"Each number from 1 to {last_number} grows a different rock."</small>
        </label>
        <div class="buttons">
          <button type="button" on.click={await copy_link()}>
            <Icon name={icons.link}/>"Copy a link to no. {bench.slice.number}"
          </button>
          <button class="primary" disabled={@wanted is none}>"Open"</button>
        </div>
      </form>
      if not archive.begun.is_empty() {
        <h3>"Slices that you've worked on"</h3>
        <div class="row">
          for (number, count) in archive.begun key number {
            <button class="small" on.click={take_out(number)}>
              "No. {number} · {count.with_noun("label", "labels")}"
            </button>
          }
        </div>
      }
    </div>
  </dialog.Dialog>
}
