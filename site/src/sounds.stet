// When the bell, the low note and the voice are heard.
import ./choices
import ./cues
import ./practice
import ./rules/session { Session }
import ./speaker { Speaker }

task sound_each_breath {
  restart on practice.breaths_begun

  if practice.session is some(session) and choices.sound != :silent { announce(session) }
}

task fall_silent {
  run while choices.sound != :voice or practice.is_paused or practice.session is none

  Speaker.hush()
}

// A low, soft note counts each breath, and a bell says that it's time to move.
fn announce(session: Session) {
  if session.is_holding() { return Speaker.ring(220.0, 0.06) }
  Speaker.ring(440.0, 0.18)
  if choices.sound == :voice { Speaker.say(cues.spoken(session)) }
}
