// The session that's under way, and its clock.
import ./choices
import ./rules/session { Session }

// A page that has stalled for longer than this picks up where it was, and doesn't skip ahead.
const longest_frame_ms = 1000.0

pub var session: Session? = none
pub var is_paused = false

// How far through the current breath she is, from 0 to 1.
pub var progress = 0.0

pub live is_under_way = @session is some(session) and not session.is_over()

// At a gap the clock waits, since there's no telling how long her own way will take.
pub live is_counting = @is_under_way and not @is_paused and @session?.is_at_gap() == false

pub fn begin() {
  @session = choices.planned
  @progress = 0.0
  @is_paused = false
}

pub fn leave() { @session = none }

pub fn toggle_pause() { @is_paused = not @is_paused }

pub fn cross_gap() {
  if edit @session is some(session) and session.is_at_gap() {
    session.breathe()
    @progress = 0.0
    @is_paused = false
  }
}

task keep_time {
  run while @is_counting

  var last_frame = await Window.next_frame()
  loop {
    now = await Window.next_frame()
    @progress += min(now - last_frame, longest_frame_ms) / F64(choices.seconds_a_breath * 1000)
    last_frame = now
    if @progress >= 1.0 and edit @session is some(session) {
      session.breathe()
      @progress -= 1.0
    }
  }
}

task pause_when_hidden {
  loop {
    await Window.wait_for(["visibilitychange"])
    if not Window.is_visible() { @is_paused = true }
  }
}
