// The end of a session, with the breaths that were counted in each stretch.
import icons { Icon }
import ../practice
import ../rules/session { Session }

pub view Summary(session: Session) {
  live breaths = session.held.sum(((_, counted)) => counted)

  <main class="summary">
    <div class="moon"><Icon name={icons.moon_star}/></div>
    <h1>"That’s all for tonight"</h1>
    <p class="totals">
      "You held {session.held.size.with_noun("stretch", "stretches")} for {@breaths.with_noun("breath", "breaths")}."
    </p>
    // It has no pictures, since she may have marked a joint after a pose that loads it.
    <ul>
      for i, (step, counted) in session.held key i {
        <li>
          <span>{step.position.title()}</span>
          <b>
            if counted == step.breaths { "{counted}" } else { "{counted} of {step.breaths}" }
          </b>
        </li>
      }
    </ul>
    <button class="primary" autofocus on.click={practice.leave()}>"Done"</button>
  </main>
}
