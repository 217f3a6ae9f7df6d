// A quick run through the plan, with no breaths held.
import ../figure/scene { shape_at }
import ../rules/session { Session }
import ./stage { Stage }

const movement_ms = 1300.0
const hold_ms = 700.0

pub view Preview(planned: Session) {
  var at = 0
  var elapsed_ms = 0.0
  live session = moving_into(planned, @at)

  task play {
    restart on planned.steps

    @at = 0
    if Window.matches_media("(prefers-reduced-motion: reduce)") { return }
    loop {
      @elapsed_ms = 0.0
      start = await Window.next_frame()
      while @elapsed_ms < movement_ms + hold_ms {
        now = await Window.next_frame()
        @elapsed_ms = now - start
      }

      @at = if @at + 1 < planned.steps.size { @at + 1 } else { 0 }
    }
  }

  step = @session.current() else return
  shape = shape_at(@session, @elapsed_ms / movement_ms) else return

  <figure class="preview">
    <Stage shape={shape} sore={planned.limits.sore} fullness={0.6} label="A preview of the plan"/>
    <figcaption>
      if @session.is_at_gap() { "No listed transition to " }
      {step.position.title()}
    </figcaption>
  </figure>
}

fn moving_into(planned: Session, at: Int) -> Session {
  var session = copy planned
  while session.at < at and not session.is_over() { session.breathe() }
  session
}
