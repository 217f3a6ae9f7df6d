// The session that's under way, and its clock.
import ./choices
import ./cues
import ./notice_board
import ./question
import ./rules/limits { Limits }
import ./rules/session { Attempt, Place, Session }
import ./rules/steps { Step }

// A page that has stalled for longer than this picks up where it was, and doesn't skip ahead.
const longest_frame_ms = 1000.0

pub var session: Session? = none
pub var title = ""
pub var is_paused = false

// How far through the current breath she is, from 0 to 1.
pub var progress = 0.0

// It goes up whenever a breath begins, or begins again, which is when it's sounded.
pub var breaths_begun = 0

pub live is_under_way = @session is some(session) and not session.is_over()

// At a gap the clock waits, since there's no telling how long her own way will take.
pub live is_counting =
  @is_under_way and not @is_paused and question.open is none and @session?.is_at_gap() == false

// The session's proofs are about its own limits, so those need every mark, wherever it was made.
tested claim if @is_under_way and @session is some(session) {
  choices.sore.all(joint => session.limits.sore.has(joint))
}

pub fn begin() {
  @session = choices.planned
  @title = choices.sequence.title
  @is_paused = false
  begin_breath()
}

// Every breath begins here. When one follows on from the last, it begins partway through a frame.
fn begin_breath(already_gone: F64 = 0.0) {
  @progress = already_gone
  @breaths_begun += 1
}

pub fn leave() {
  @session = none
  question.close()
  notice_board.clear()
}

pub fn rule_out(more: Limits, place: Place, attempt: Attempt) {
  // From an earlier pose, she has the whole of a movement ahead of her.
  claim if place != :current and @session is some(session) {
    not session.is_holding() and @progress == 0.0
  }

  for joint in more.sore { choices.mark(joint, true) }
  reroute(more, place, attempt, has_fallen_behind: place != :current)
  question.close()
}

// A mark from another tab can't wait for her to say where she is, so she's taken to have kept up.
task follow_marks {
  run while @is_under_way
  restart on choices.sore

  if @session is some(session) {
    sore = choices.sore.filter(joint => not session.limits.sore.has(joint))
    if not sore.is_empty() {
      reroute(Limits { sore }, session.place(), :came_out, has_fallen_behind: false)
    }
  }
}

// The breath begins again if she has fallen behind the figure, or now has something else to do.
fn reroute(more: Limits, place: Place, attempt: Attempt, has_fallen_behind: Bool) {
  claim if place != :current and @session is some(session) { not session.is_holding() }
  claim if has_fallen_behind and @session is not none { @progress == 0.0 }

  (before, after) = change_session(session => session.rule_out(more, place, attempt)) else return
  if has_fallen_behind or beat_of(after) != beat_of(before) { begin_breath() }

  // The prover has to be told that neither the clock nor a notice changes the session.
  prove @session == after
  notice_board.tell_of_reroute(before, after, place)
  prove @session == after

  // The summary has no dialog, so a question left open there would hold the notice back for good.
  if after.is_over() { question.close() }
}

// What she's led to do during one breath.
data Beat {
  at: Int,
  breath: Int,
  // It's as written, since a hold that's fitted again makes no difference to this breath.
  step: Step?,
  // The step may be the same and the way into it not, as when a sore back calls for a side roll.
  lead_in: Text,
}

fn beat_of(session: Session) -> Beat {
  Beat {
    at: session.at,
    breath: session.breath,
    step: session.current()?.as_written(),
    lead_in: cues.lead_in(session),
  }
}

pub fn stay_longer() {
  (before, after) = change_session(session => session.stay_longer()) else return
  notice_board.tell_of_press(before, after)
}

// Returns the session as it was and as it is, which a notice compares.
fn change_session(change: fn(edit Session)) -> (Session, Session)? {
  before = copy @session else return none
  var after = copy before
  change(edit after)
  @session = after
  (before, after)
}

// At a gap it says that she's there, and anywhere else it pauses or resumes.
pub fn press_main_button() {
  if edit @session is some(session) and session.is_at_gap() {
    session.breathe()
    @is_paused = false
    begin_breath()
  } else {
    @is_paused = not @is_paused
  }
}

task keep_time {
  run while @is_counting

  var last_frame = await Window.next_frame()
  loop {
    now = await Window.next_frame()
    @progress += min(now - last_frame, longest_frame_ms) / F64(choices.seconds_a_breath * 1000)
    last_frame = now
    if @progress >= 1.0 and edit @session is some(session) {
      session.breathe()
      begin_breath(already_gone: @progress - 1.0)
    }
  }
}

task pause_when_hidden {
  loop {
    await Window.wait_for(["visibilitychange"])
    if not Window.is_visible() { @is_paused = true }
  }
}
