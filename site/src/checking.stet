// How far the labeling has come, and the verdict on it. `Setting`, in study/answers.stet, lists
// what the switch changes about a check.
import ./bench
import ./rock/angle
import ./rock/suite { Test }
import ./study/answers { Answers, Mistake, Setting, practice_needed }
import ./study/labels { next_unlabeled }
import ./survey
import ./viewpoint

live setting = if survey.is_measuring { Setting.on } else { Setting.off }
live answers = Answers(@setting, survey.labels, survey.notes)

// Her answers at the last check. The verdict shows only while they're the same.
var checked: Answers? = none

// A verdict that can't return is forgotten as soon as it goes. None outlasts a flip of the switch.
task forget_verdict {
  restart on @answers

  can_return = @setting.verdict_returns and @checked?.setting == some(@setting)
  if @checked != some(@answers) and not can_return { @checked = none }
}

fn check() {
  if @answers.is_empty() { return }
  @checked = @answers
  if @answers.first_wrong(bench.slice) is some(id) { viewpoint.visit(id) }
}

pub fn visit_next() {
  viewpoint.visit(next_unlabeled(bench.slice, survey.labels, bench.chosen) else return)
}

fn accept_earned() {
  survey.make(:add_labels(@answers.earned(bench.slice)))
  check()
}

pub view Checking() {
  live total = bench.slice.rock.grains.size

  <section class="checking" aria-label="Progress">
    <div class="verdict" role="status">
      if @checked == some(@answers) { <Verdict/> }
    </div>
    <div class="progress">
      <progress aria-label="Grains labeled" max={@total} value={survey.labels.size}></progress>
      <span class="labeled">"{survey.labels.size} of {@total} grains labeled"</span>
    </div>
    <div class="buttons">
      <button disabled={survey.labels.size == @total} on.click={visit_next()}>"Next grain"</button>
      <button disabled={@answers.is_empty()} on.click={check()}>"Check my labels"</button>
    </div>
  </section>
}

view Verdict() {
  live wrong_labels = @answers.wrong_labels(bench.slice)
  live wrong_notes = @answers.wrong_note_count(bench.slice)
  live more = @answers.earned(bench.slice).size
  live count = @answers.labels.size

  if not @wrong_labels.is_empty() or @wrong_notes > 0 {
    <p class="wrong">
      {count_wrong(@wrong_labels.size, @wrong_notes)}
      if bench.chosen is some(id) {
        if not @setting.gives_answer {
          {advise(@answers.to_redo(bench.slice, id))}
        } else if @wrong_labels.first_where(it => it.id == id) is some(mistake) {
          " {explain(mistake)}"
        }
      }
    </p>
  } else if @count == bench.slice.rock.grains.size {
    <p class="right">"Every grain has its right name. Your map is finished."</p>
  } else {
    <p class="right">
      match @count {
        0 => "Your notes are right."
        1 => "Your label is right."
        else => "All {@count} labels are right."
      }
      if @count > 0 and not @answers.notes.is_empty() { " So are your notes." }
      if @more == 0 {
        " Name {practice_needed} grains of a mineral, "
        if @setting.notes_needed > 0 { "each with its color, stripes and angle noted, " }
        "and the rest can be filled in."
      }
    </p>
    if @more > 0 {
      <button class="primary small" on.click={accept_earned()}>
        "Label {@more} more like them"
      </button>
    }
  }
}

fn count_wrong(labels: Int, notes: Int) -> Text {
  counts = [(labels, "label"), (notes, "note")].filter(((count, _)) => count > 0)
  counts.map(((count, noun)) => "{count.with_noun("{noun} is", "{noun}s are")} wrong.").join(" ")
}

// This isn't given the grain, so it can't give away an answer.
fn advise(tests: [Test]) -> Text {
  match tests.map(test => test.noun) {
    [] => ""
    [only] => " Test this grain's {only} again."
    [first, second] => " Test this grain's {first} and {second} again."
    else => " Test this grain's color, stripes and angle again."
  }
}

fn explain(mistake: Mistake) -> Text {
  (reading, label) = (bench.slice.rock.grains[mistake.id].reading(), mistake.label)
  match mistake.failed {
    :color => "This grain is {reading.hue.name}, but {label.title} is {label.hue.name}."
    :stripes => "This grain has {reading.stripes.title.lower_ascii()}, but {label.title} has "
      + "{label.stripes.title.lower_ascii()}."
    :darkening => "This grain goes dark at {angle.whole_degrees(reading.dark_at)}°, but "
      + "{label.title} does at about {label.dark_at}°."
  }
}
