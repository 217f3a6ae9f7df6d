// The first screen: choose a sequence, say what's sore, and see the route that results.
import icons { Icon }
import ../choices
import ../practice
import ../rules/changes { changes }
import ../rules/plan { has_gap_before }
import ../rules/sequences { Sequence, steps_of }
import ../words
import ./body_map { BodyMap }
import ./preview { Preview }
import ./route { Route }
import ./settings { Settings }

pub view Tonight(on.pick_poses) {
  <div class="tonight">
    <div class="questions">
      <fieldset class="sequences">
        <legend>"What would feel good?"</legend>
        for sequence in Sequence.all { <SequenceOption sequence={sequence}/> }
      </fieldset>
      <fieldset>
        <legend>"Anything to keep weight off?"</legend>
        <BodyMap sore={choices.sore} on.toggle={choices.mark(value, not choices.sore.has(value))}/>
        <small class="muted">
          "A mark covers both sides. Standing on straight legs counts as ankles."
        </small>
      </fieldset>
      <HowLong/>
      <Settings/>
    </div>
    <section class="plan" aria-label="Tonight’s plan">
      <Overview/>
      if choices.sequence == :own {
        <p class="row">
          <button on.click={on.pick_poses()}>"Pick your poses"</button>
          if choices.own.is_empty() { "Your sequence has none yet." }
        </p>
      }
      <Changes/>
      <Route session={choices.planned}/>
    </section>
  </div>
}

view SequenceOption(sequence: Sequence) {
  <label class="sequence">
    <input
      type="radio"
      name="sequence"
      aria-label={sequence.title}
      checked={choices.sequence == sequence}
      on.change={choices.choose(sequence)}
    />
    <span><strong>{sequence.title}</strong><small>{sequence.summary}</small></span>
  </label>
}

view HowLong() {
  <label class="how-long">
    <span>"How long have you got?"</span>
    <select value={choices.minutes_free} on.change={choices.set_minutes_free(value)}>
      <option value="">"As written"</option>
      for minutes in choices.fewest_minutes..=choices.most_minutes {
        <option value={minutes}>"{minutes} minutes"</option>
      }
    </select>
  </label>
}

view Overview() {
  live stretches = choices.planned.steps.count(step => step.is_stretch())
  live connections = choices.planned.steps.size - @stretches
  live minutes = choices.minutes(choices.planned.breaths_left())

  <div class="overview">
    <div>
      <h2>{choices.sequence.title}</h2>
      <p class="totals">
        <span>"About {@minutes.with_noun("minute", "minutes")}"</span>
        <span>{@stretches.with_noun("stretch", "stretches")}</span>
        <span>{@connections.with_noun("connecting pose", "connecting poses")}</span>
      </p>
      <button
        class="primary begin"
        disabled={choices.planned.is_over()}
        on.click={practice.begin()}
      >
        <Icon name={icons.play}/>"Begin"
      </button>
    </div>
    <Preview planned={choices.planned}/>
  </div>
}

view Changes() {
  live steps = choices.planned.steps
  live limits = choices.planned.limits
  live minutes = choices.minutes(choices.planned.breaths_left())

  <ul class="changes" aria-live="polite">
    for change in changes(steps_of(choices.stretches), @steps, choices.planned.cut) {
      if change.is_for_time {
        <li>{words.cut(change.original)}</li>
        continue
      }
      <li>
        if change.stand_ins.is_empty() {
          "{change.pose.title} is left out"
        } else {
          <b>{words.poses(change.stand_ins)}</b>" in place of {change.pose.title}"
        }
        <span class="muted">
          ", to spare your {words.joints(@limits.strained_by(change.pose))}."
        </span>
      </li>
    }
    if choices.minutes_free is some(free) and @minutes < free {
      <li>"This sequence fills {@minutes} of your {free} minutes."</li>
    }
    for at, step in @steps key at {
      if not has_gap_before(@steps, at) { continue }
      <li class="no-way">
        "There’s no listed transition from {@steps[at - 1].pose().title} to {step.pose().title}. "
        "The session will wait while you find your own way."
      </li>
    }
  </ul>
}
