// The field guide, from which grains are labeled.
import widgets/toasts
import ./bench
import ./rock/minerals { Hue, Mineral, Stripes }
import ./rock/spectrum
import ./rock/suite { Test }
import ./study/notes { Note }
import ./survey

// The guide goes by her notes alone, and never looks at the grain.
live note = if survey.is_measuring { survey.chosen_note } else { Note {} }
live has_fit = bench.slice.suite.minerals.any(mineral => @note.rules_out(mineral) is none)

pub fn label_chosen(mineral: Mineral) {
  id = bench.chosen else return toasts.show("Click a grain first, and then its name.")
  survey.toggle_label(id, mineral)
}

pub view Guide() {
  <section class="guide" aria-label="Field guide">
    <h2>
      if bench.chosen is none { "The minerals in this slice" } else { "Which mineral is it?" }
    </h2>
    <div role="status">
      if not @has_fit { <p class="wrong">"No mineral fits these notes."</p> }
    </div>
    for mineral in bench.slice.suite.by_name() key mineral {
      <Species mineral={mineral} failed={@note.rules_out(mineral)}/>
    }
  </section>
}

view Species(mineral: Mineral, failed: Test?) {
  live count = survey.labels.count((_, label) => label == mineral)

  <button
    class="plain species"
    class.dimmed={failed is not none}
    aria-label={mineral.title}
    aria-describedby="why-{mineral.name} about-{mineral.name}"
    aria-pressed={survey.chosen_label == some(mineral)}
    on.click={label_chosen(mineral)}
  >
    <Swatch hue={mineral.hue} stripes={mineral.stripes}/>
    <span class="words">
      <strong>{mineral.title}</strong>
      <span class="why" id="why-{mineral.name}">
        if failed is some(test) { "Ruled out by {test.noun}" }
      </span>
      <small id="about-{mineral.name}">{mineral.description()}</small>
    </span>
    <span class="tally" class.unused={@count == 0} style.color={mineral.ink}>
      "{mineral.symbol} {@count}"
    </span>
  </button>
}

// A grain at its brightest.
pub view Swatch(hue: Hue, stripes: Stripes) {
  live color = spectrum.color_of(hue.delay)

  <svg class="swatch" viewBox="0 0 30 30" aria-hidden="true">
    <rect width="30" height="30" fill="rgb({@color.red} {@color.green} {@color.blue})"/>
    match stripes {
      :plain => {}
      :halves => <path d="M 15 0 H 30 V 30 H 15 Z"/>
      :bands => <Bands/>
      :tartan => <g opacity="0.65"><Bands/><g transform="rotate(90 15 15)"><Bands/></g></g>
    }
  </svg>
}

view Bands() {
  <path d="M 3 0 h 3 v 30 h -3 Z M 10 0 h 1.5 v 30 h -1.5 Z M 15 0 h 4 v 30 h -4 Z M 24 0 h 2 v 30 h -2 Z"/>
}
