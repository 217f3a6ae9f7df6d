// The dialogs that interrupt a session: declining a pose, marking a joint and ending early.
import widgets/dialog
import ../practice
import ../question
import ../rules/limits { Limits }
import ../rules/poses { Joint }
import ../rules/session { Attempt, Place, Session }
import ./body_map { BodyMap }

pub view Questions(session: Session) {
  asked = question.open else return

  match asked {
    :decline(pose) => {
      <Reroute session={session} title="Leave out {pose.title}?" more={Limits { declined: [pose] }}>
        <p class="muted">
          if pose.is_one_sided {
            "It won’t come up again in this session, on either side."
          } else {
            "It won’t come up again in this session."
          }
        </p>
      </Reroute>
    }
    :sore => <WhatIsSore session={session}/>
    :end => <EndEarly/>
  }
}

view WhatIsSore(session: Session) {
  var marked: List<Joint> = []
  live sore = session.limits.sore + @marked

  fn toggle(joint: Joint) {
    if @marked.has(joint) { @marked.retain(other => other != joint) } else { @marked.push(joint) }
  }

  <Reroute session={session} title="What’s sore?" more={Limits { sore: @marked }}>
    <BodyMap sore={@sore} locked={session.limits.sore} on.toggle={toggle(value)}/>
  </Reroute>
}

view Reroute(session: Session, title: Str, more: Limits, children: view()) {
  var place = session.place()
  var attempt = Attempt.came_out

  // A mark from another tab can change which steps the places stand for.
  task ask_afresh {
    restart on session.at, session.current()?.as_written()

    @place = session.place()
    @attempt = :came_out
  }

  <dialog.Dialog class="reroute" aria-label={title} on.close={question.close()}>
    <form on.submit={practice.rule_out(more, @place, @attempt)}>
      <h2>{title}</h2>
      children()
      <Whereabouts session={session} place={edit @place}/>
      if session.may_have_come_out(@place) and session.current() is some(step) {
        <WhatHappened stretch={step.position.title()} attempt={edit @attempt}/>
      }
      <footer>
        <button type="button" on.click={question.close()}>"Never mind"</button>
        <button class="primary" autofocus disabled={more == Limits {}}>"Find another way"</button>
      </footer>
    </form>
  </dialog.Dialog>
}

// The page can't see her, and someone who dislikes a pose may well not have followed it in.
view Whereabouts(session: Session, edit place: Place) {
  <fieldset>
    <legend>"Where are you now?"</legend>
    for i, option in session.places() key i {
      <label>
        <input type="radio" name="place" checked={@place == option} on.change={@place = option}/>
        if session.position_at(option) is some(there) {
          "In {there.title()}"
        } else {
          "I haven’t started"
        }
      </label>
    }
  </fieldset>
}

// It scrolls into view, or on a short screen it would take the place of "Find another way".
view WhatHappened(stretch: Str, edit attempt: Attempt) {
  <fieldset id="what-happened" on.mount={Window.scroll_to("what-happened")}>
    <legend>"What about {stretch}?"</legend>
    for option in Attempt.all {
      <label>
        <input
          type="radio"
          name="attempt"
          checked={@attempt == option}
          on.change={@attempt = option}
        />
        {option.label}
      </label>
    }
  </fieldset>
}

view EndEarly() {
  <dialog.Dialog aria-label="End the session?" on.close={question.close()}>
    <form on.submit={practice.leave()}>
      <h2>"End the session?"</h2>
      <footer>
        <button type="button" on.click={question.close()}>"Keep going"</button>
        <button class="primary">"End it"</button>
      </footer>
    </form>
  </dialog.Dialog>
}
