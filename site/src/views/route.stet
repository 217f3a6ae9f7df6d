// The steps of a session, as a row of small pictures.
import icons { Icon }
import ../rules/plan { has_gap_before }
import ../rules/poses { Pose }
import ../rules/session { Session }
import ../rules/steps { Step }
import ./figure { Thumbnail }

// Only the steps that aren't over are drawn, since an earlier one may have been ruled out since.
// A strip is one row that scrolls. With `can_decline`, each later step has a × button.
pub view Route(
  session: Session,
  is_strip: Bool = false,
  can_decline: Bool = false,
  on.decline: Pose,
) {
  <ol class="route" class.strip={is_strip} aria-label="The route">
    for at in session.at..session.steps.size {
      step = session.steps.get(at) else continue
      if at >= session.entered(session.place()) and has_gap_before(session.steps, at) {
        <li class="gap"><Icon name={icons.unlink}/>"No listed transition"</li>
      }
      <Stop step={step}>
        if can_decline and at > session.at {
          <button
            class="ghost icon small decline"
            aria-label="Leave out {step.position.title()}"
            on.click={on.decline(step.pose())}
          >
            <Icon name={icons.x}/>
          </button>
        }
      </Stop>
    }
  </ol>
}

view Stop(step: Step, children: view()) {
  <li
    class="stop"
    class.connecting={not step.is_stretch()}
    class.stand-in={step.purpose is :stand_in(_)}
  >
    <Thumbnail position={step.position}/>
    <span class="name">{step.position.title()}</span>
    if step.is_stretch() {
      <small class="breaths">{step.breaths.with_noun("breath", "breaths")}</small>
    }
    if step.purpose is :stand_in(original) {
      <small class="original">"for {original.title}"</small>
    }
    children()
  </li>
}
