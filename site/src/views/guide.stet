// The screen that leads a session.
import icons { Icon }
import math { tau }
import ../choices
import ../cues
import ../figure/scene { fullness, shape_at }
import ../keys
import ../practice
import ../question
import ../rules/session { Session }
import ../rules/steps { Step }
import ../words
import ./questions { Questions }
import ./route { Route }
import ./settings { Settings }
import ./stage { Stage }

pub view Guide(session: Session) {
  step = session.current() else return

  <main id="guide" class="guide" on.mount={Window.scroll_to("guide")}>
    <TopBar session={session}/>
    <div class="scene"><Scene session={session} step={step}/></div>
    <div class="lead">
      <Instruction session={session} step={step}/>
      <Count session={session} step={step}/>
      <Controls session={session} step={step}/>
    </div>
    <div class="ahead">
      <Route
        session={session}
        is_strip={true}
        can_decline={true}
        on.decline={question.ask(:decline(value))}
      />
    </div>
    <div class="settings"><Settings/></div>
    <Questions session={session}/>
  </main>
}

view TopBar(session: Session) {
  <header>
    <button on.click={question.ask(:end)}><Icon name={icons.x}/>"End"</button>
    <div>
      <strong>{practice.title}</strong>
      <span class="time-left">"{choices.minutes(session.breaths_left())} min left"</span>
      if not session.limits.sore.is_empty() {
        <span class="sparing">"No weight on {words.joints(session.limits.sore)}"</span>
      }
    </div>
  </header>
}

view Scene(session: Session, step: Step) {
  shape = shape_at(session, practice.progress) else return

  <Stage
    shape={shape}
    sore={session.limits.sore}
    fullness={fullness(practice.progress)}
    label="A figure showing {step.position.title()}"
  >
    // There's a bead for each breath, and they arch over the moon.
    for bead in 1..=step.breaths {
      angle = (F64(bead) - F64(step.breaths + 1) / 2.0) * tau / 52.0
      <circle
        class="bead"
        class.lit={bead <= session.breath or bead < session.first_breath()}
        cx={108.0 * angle.sin()}
        cy={-108.0 * angle.cos()}
        r="3"
      />
    }
  </Stage>
}

view Instruction(session: Session, step: Step) {
  <div class="instruction" aria-live="polite">
    <p class="movement" class.no-way={session.is_at_gap()}>{cues.lead_in(session)}</p>
    <h1>{step.position.title()}</h1>
    <p class="cue">{cues.cue(session)}</p>
    if step.purpose is :stand_in(original) { <p class="instead">"In place of {original.title}"</p> }
  </div>
}

view Count(session: Session, step: Step) {
  if session.is_at_gap() and session.previous() is some(from) {
    <p class="count no-way">
      "There’s no listed way here from {from.pose().title} today. Move however is comfortable, and take your time."
    </p>
    return
  }

  <p class="count">
    <strong>
      if practice.is_paused {
        "Paused"
      } else if practice.progress < 0.5 {
        "Breathe in"
      } else {
        "Breathe out"
      }
    </strong>
    <span>
      if session.is_holding() { "Breath {session.breath} of {step.breaths}" } else { "Moving" }
    </span>
  </p>
}

view Controls(session: Session, step: Step) {
  <div class="controls">
    // It's one button, so that it keeps the focus as its job changes.
    <button
      id={keys.main_button}
      class="primary"
      autofocus={question.open is none}
      on.click={practice.press_main_button()}
    >
      if session.is_at_gap() {
        <Icon name={icons.check}/>"I’m there"
      } else if practice.is_paused {
        <Icon name={icons.play}/>"Resume"
      } else {
        <Icon name={icons.pause}/>"Pause"
      }
    </button>
    // A disabled button hears no click, so this hears it instead.
    <div class="stay" on.click={keys.hand_focus_back(event)}>
      <button disabled={not session.can_stay_longer()} on.click={practice.stay_longer()}>
        <Icon name={icons.plus}/>"Stay longer"
      </button>
    </div>
    <button on.click={question.ask(:decline(step.pose()))}>
      <Icon name={icons.route}/>"Not this pose"
    </button>
    <button on.click={question.ask(:sore)}><Icon name={icons.bandage}/>"Something’s sore"</button>
  </div>
}
