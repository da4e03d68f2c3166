// The notes that she takes for herself. Only marking it dark looks at the grain.
import widgets/toasts
import ./bench
import ./guide { Swatch }
import ./lighting
import ./rock/minerals { Hue, Stripes }
import ./study/notes { Jotting, Note, lean_of }
import ./survey
import ./turning

live can_mark = survey.is_measuring and lighting.filters == :crossed

pub fn mark_dark() {
  if not @can_mark { return }
  id = bench.chosen else return toasts.show("Click a grain first, and then mark it dark.")
  survey.make(:note(id, :dark_at(lean_of(bench.slice.rock.grains[id], turning.stage))))
}

pub view Switch() {
  <label class="measure">
    <input
      type="checkbox"
      role="switch"
      checked={survey.is_measuring}
      on.change={survey.set_measuring(checked)}
    />
    "Measure it myself"
  </label>
}

// As with a label, picking the one that's already picked takes it off.
pub view NoteForm(note: Note, on.jot: Jotting) {
  <div class="note" role="group" aria-label="Color">
    <span class="name">"Color"</span>
    <Eraser label="Erase the color" is_blank={note.hue is none} on.erase={on.jot(:hue(none))}/>
    <div class="choices">
      for hue in Hue.all {
        <button
          class="plain choice"
          aria-pressed={note.hue == hue}
          on.click={on.jot(:hue(if note.hue == hue { none } else { hue }))}
        >
          <Swatch hue={hue} stripes={:plain}/>{hue.title}
        </button>
      }
    </div>
  </div>
  <div class="note" role="group" aria-label="Stripes">
    <span class="name">"Stripes"</span>
    <Eraser
      label="Erase the stripes"
      is_blank={note.stripes is none}
      on.erase={on.jot(:stripes(none))}
    />
    <div class="choices">
      for stripes in Stripes.all {
        <button
          class="plain choice"
          aria-pressed={note.stripes == stripes}
          on.click={on.jot(:stripes(if note.stripes == stripes { none } else { stripes }))}
        >
          <Swatch hue={:silver} stripes={stripes}/>{stripes.title}
        </button>
      }
    </div>
  </div>
  <div class="note" role="group" aria-label="Angle">
    <span class="name">"Angle"</span>
    <span class="marked" role="status" class.muted={note.dark_at is none}>
      if note.dark_at is some(degrees) { "{degrees}°" } else { "None" }
    </span>
    <button class="small" disabled={not @can_mark} on.click={mark_dark()}>"Mark it dark"</button>
    <Eraser
      label="Erase the angle"
      is_blank={note.dark_at is none}
      on.erase={on.jot(:dark_at(none))}
    />
  </div>
}

view Eraser(label: Str, is_blank: Bool, on.erase) {
  <button class="ghost small eraser" aria-label={label} disabled={is_blank} on.click={on.erase()}>
    "Erase"
  </button>
}
