// How far the labeling has come, and whether it's right.
import ./bench
import ./rock/angle
import ./study/labels { Labels, Mistake, earned, mistakes, next_unlabeled, practice_needed }
import ./survey

// The labels as they were at the last check. The verdict stays only while they're the same.
var checked: Labels? = none

pub fn check() {
  if survey.labels.is_empty() { return }
  @checked = survey.labels
  if mistakes(bench.slice, survey.labels).first() is some(mistake) { bench.visit(mistake.id) }
}

pub fn visit_next() {
  bench.visit(next_unlabeled(bench.slice, survey.labels, bench.chosen) else return)
}

fn accept_earned() {
  survey.add_labels(earned(bench.slice, survey.labels))
  check()
}

pub view Checking() {
  live total = bench.slice.rock.grains.size

  <section class="checking" aria-label="Progress">
    <div class="verdict" role="status">
      if @checked == some(survey.labels) { <Verdict/> }
    </div>
    <div class="progress">
      <progress aria-label="Grains labeled" max={@total} value={survey.labels.size}></progress>
      <span class="labeled">"{survey.labels.size} of {@total} grains labeled"</span>
    </div>
    <div class="buttons">
      <button disabled={survey.labels.size == @total} on.click={visit_next()}>"Next grain"</button>
      <button disabled={survey.labels.is_empty()} on.click={check()}>"Check my labels"</button>
    </div>
  </section>
}

view Verdict() {
  live wrong = mistakes(bench.slice, survey.labels)
  live more = earned(bench.slice, survey.labels).size
  live count = survey.labels.size

  if not @wrong.is_empty() {
    <p class="wrong">
      "{@wrong.size.with_noun("label is", "labels are")} wrong."
      if @wrong.first_where(it => some(it.id) == bench.chosen) is some(mistake) {
        " {explain(mistake)}"
      }
    </p>
  } else if @count == bench.slice.rock.grains.size {
    <p class="right">"Every grain has its right name. Your map is finished."</p>
  } else {
    <p class="right">
      if @count == 1 { "Your label is right." } else { "All {@count} labels are right." }
      if @more == 0 {
        " Name {practice_needed} grains of a mineral, and the rest can be filled in."
      }
    </p>
    if @more > 0 {
      <button class="primary small" on.click={accept_earned()}>
        "Label {@more} more like them"
      </button>
    }
  }
}

fn explain(mistake: Mistake) -> Text {
  (reading, label) = (bench.slice.rock.grains[mistake.id].reading(), mistake.label)
  match mistake.failed {
    :color => "This grain is {reading.hue.name}, but {label.title} is {label.hue.name}."
    :stripes => "This grain has {reading.stripes.title.lower_ascii()}, but {label.title} has "
      + "{label.stripes.title.lower_ascii()}."
    :darkening => "This grain goes dark at {angle.whole_degrees(reading.dark_at)}°, but "
      + "{label.title} does at about {label.dark_at}°."
  }
}
