// How far the labeling has come, and whether it's right.
import ./bench
import ./rock/angle
import ./rock/suite { Test }
import ./study/labels { Labels, Mistake, earned, mistakes, next_unlabeled, practice_needed }
import ./study/notes { Notes }
import ./study/review { earned_by_measuring, first_to_redo, to_redo, wrong_note_count }
import ./survey

// What a check looks at, which includes the notes only while she's measuring.
data Work { labels: Labels, notes: Notes? }

live work = Work {
  labels: survey.labels,
  notes: if survey.is_measuring { survey.notes } else { none },
}

live has_notes = @work.notes is some(notes) and not notes.is_empty()
live can_check = @has_notes or not survey.labels.is_empty()

// The work as it was at the last check. The verdict stays only while it's the same.
var checked: Work? = none

// Nor does undoing a change to the switch, or to her measuring, bring the verdict back.
task forget_verdict {
  restart on if survey.is_measuring { some(@work) } else { none }

  if @checked != some(@work) { @checked = none }
}

pub fn check() {
  if not @can_check { return }
  @checked = @work
  if first_wrong() is some(id) { bench.visit(id) }
}

fn first_wrong() -> Size? {
  if @work.notes is some(notes) { return first_to_redo(bench.slice, survey.labels, notes) }
  mistakes(bench.slice, survey.labels).first()?.id
}

fn offer() -> Labels {
  if @work.notes is some(notes) {
    return earned_by_measuring(bench.slice, survey.labels, notes)
  }

  earned(bench.slice, survey.labels)
}

pub fn visit_next() {
  bench.visit(next_unlabeled(bench.slice, survey.labels, bench.chosen) else return)
}

fn accept_earned() {
  survey.add_labels(offer())
  check()
}

pub view Checking() {
  live total = bench.slice.rock.grains.size

  <section class="checking" aria-label="Progress">
    <div class="verdict" role="status">
      if @checked == some(@work) { <Verdict/> }
    </div>
    <div class="progress">
      <progress aria-label="Grains labeled" max={@total} value={survey.labels.size}></progress>
      <span class="labeled">"{survey.labels.size} of {@total} grains labeled"</span>
    </div>
    <div class="buttons">
      <button disabled={survey.labels.size == @total} on.click={visit_next()}>"Next grain"</button>
      <button disabled={not @can_check} on.click={check()}>"Check my labels"</button>
    </div>
  </section>
}

view Verdict() {
  live wrong = mistakes(bench.slice, survey.labels)
  live wrong_notes = if @work.notes is some(notes) {
    wrong_note_count(bench.slice, notes)
  } else {
    0
  }

  live more = offer().size
  live count = survey.labels.size

  if not @wrong.is_empty() or @wrong_notes > 0 {
    <p class="wrong">
      {count_wrong(@wrong.size, @wrong_notes)}
      if @work.notes is some(notes) {
        if bench.chosen is some(id) { {advise(to_redo(bench.slice, survey.labels, notes, id))} }
      } else if @wrong.first_where(it => some(it.id) == bench.chosen) is some(mistake) {
        " {explain(mistake)}"
      }
    </p>
  } else if @count == bench.slice.rock.grains.size {
    <p class="right">"Every grain has its right name. Your map is finished."</p>
  } else {
    <p class="right">
      match @count {
        0 => "Your notes are right."
        1 => "Your label is right."
        else => "All {@count} labels are right."
      }
      if @count > 0 and @has_notes { " So are your notes." }
      if @more == 0 and survey.is_measuring {
        " Name {practice_needed} grains of a mineral, each with its color, stripes and angle noted, "
        "and the rest can be filled in."
      } else if @more == 0 {
        " Name {practice_needed} grains of a mineral, and the rest can be filled in."
      }
    </p>
    if @more > 0 {
      <button class="primary small" on.click={accept_earned()}>
        "Label {@more} more like them"
      </button>
    }
  }
}

fn count_wrong(labels: Int, notes: Int) -> Text {
  counts = [(labels, "label"), (notes, "note")].filter(((count, _)) => count > 0)
  counts.map(((count, noun)) => "{count.with_noun("{noun} is", "{noun}s are")} wrong.").join(" ")
}

// This isn't given the grain, so it can't give away an answer.
fn advise(tests: [Test]) -> Text {
  match tests.map(test => test.noun) {
    [] => ""
    [only] => " Test this grain's {only} again."
    [first, second] => " Test this grain's {first} and {second} again."
    else => " Test this grain's color, stripes and angle again."
  }
}

fn explain(mistake: Mistake) -> Text {
  (reading, label) = (bench.slice.rock.grains[mistake.id].reading(), mistake.label)
  match mistake.failed {
    :color => "This grain is {reading.hue.name}, but {label.title} is {label.hue.name}."
    :stripes => "This grain has {reading.stripes.title.lower_ascii()}, but {label.title} has "
      + "{label.stripes.title.lower_ascii()}."
    :darkening => "This grain goes dark at {angle.whole_degrees(reading.dark_at)}°, but "
      + "{label.title} does at about {label.dark_at}°."
  }
}
