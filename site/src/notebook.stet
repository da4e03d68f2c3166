// The notebook, which fills in as the chosen grain is turned, unless she's measuring it herself.
import icons { Icon }
import ./bench
import ./lighting
import ./measuring { NoteForm }
import ./records
import ./rock/angle { degree }
import ./rock/grain { Grain }
import ./rock/grid { Point }
import ./rock/optics
import ./rock/spectrum
import ./study/notes { lean_of }
import ./study/observation { Observation }
import ./survey
import ./turning

pub view Notebook() {
  <section class="notebook" aria-label="Notebook">
    if bench.chosen is some(id) and survey.is_measuring {
      <div class="own">
        <NoteForm note={survey.chosen_note} on.jot={survey.make(:note(id, value))}/>
        <div class="turn"><Lean grain={bench.slice.rock.grains[id]}/></div>
      </div>
    } else if bench.chosen is some(id) {
      <Entry grain={bench.slice.rock.grains[id]} observation={records.of_chosen}/>
    } else {
      <div class="invitation">
        <h2>"Click any grain"</h2>
        <p>
          "Then drag the numbered rim to turn the stage. A grain's color, its stripes and the angle at "
          "which it goes dark will tell you its name."
        </p>
      </div>
    }
  </section>
}

view Entry(grain: Grain, observation: Observation) {
  live reading = grain.reading()
  live has_color = observation.has_seen_color(grain)
  live has_dark = observation.has_seen_dark(grain)

  <LightCurve grain={grain} observation={observation}/>
  <div class="findings">
    <dl>
      <Finding
        name="Color"
        is_known={@has_color}
        answer={@reading.hue.title}
        hint="Turn until it's bright"
      />
      <Finding
        name="Stripes"
        is_known={@has_dark}
        answer={@reading.stripes.title}
        hint="Turn until it's dark"
      />
      <Finding
        name="Dark at"
        is_known={@has_dark}
        answer="{angle.whole_degrees(@reading.dark_at)}°"
        hint="Turn until it's dark"
      />
    </dl>
    <Lean grain={grain}/>
  </div>
}

view Lean(grain: Grain) {
  <p class="lean">"Right now its lines lean {lean_of(grain, turning.stage)}°."</p>
  if lighting.filters == :plain {
    <button class="small" on.click={lighting.set_filters(:crossed)}>
      "Cross the filters to test it"
    </button>
  } else {
    <button class="small" on.click={turning.turn_a_quarter()}>
      <Icon name={icons.rotate_cw}/>"Give it a quarter turn"
    </button>
  }
}

view Finding(name: Str, is_known: Bool, answer: Str, hint: Str) {
  <dt>{name}</dt>
  <dd class.muted={not is_known}>
    if is_known { {answer} } else { {hint} }
  </dd>
}

const curve_radius = 46.0

// The grain's brightness at each angle of the stage, which makes a flower with four equal petals.
view LightCurve(grain: Grain, observation: Observation) {
  live color = spectrum.color_of(grain.mineral.hue.delay + grain.extra_delay)
  live now = curve_point(grain, false, turning.stage)

  <svg
    class="light-curve"
    viewBox="-50 -50 100 100"
    role="img"
    aria-label="The grain's brightness at each angle"
  >
    <circle class="dial" r="48"/>
    <path class="dial" d="M -48 0 H 48 M 0 -48 V 48"/>
    <g style.color="rgb({@color.red} {@color.green} {@color.blue})">
      if grain.mineral.stripes != :plain {
        <path class="petals twin" d={petals(grain, true, observation)}/>
      }
      <path class="petals" d={petals(grain, false, observation)}/>
    </g>
    <path class="needle" d="M 0 0 V -48" transform="rotate({F64(turning.stage) / F64(degree)})"/>
    <circle class="now" cx={@now.x} cy={@now.y} r="2.6"/>
  </svg>
}

// A fan from the middle for each run of angles that have been seen.
fn petals(grain: Grain, is_twin: Bool, observation: Observation) -> Text {
  var path = "M 0 0"
  for degrees in 0..=360 {
    if observation.seen[degrees % 360] {
      point = curve_point(grain, is_twin, degrees % 360 * degree)
      path.add(" L {point.x.to_fixed(1)} {point.y.to_fixed(1)}")
    } else if degrees > 0 and observation.seen[degrees - 1] {
      path.add(" L 0 0")
    }
  }

  path
}

fn curve_point(grain: Grain, is_twin: Bool, stage: angle.Angle) -> Point {
  brightness = F64(optics.glow(optics.from_dark(grain, is_twin, stage))) / 1000.0
  Point.toward(angle.radians(stage - angle.quarter_turn)) * brightness * curve_radius
}
