// The sounds that lead a session while her head is down.
import browser

pub port Speaker {
  ring(frequency: F64, volume: F64)
  say(words: Str)
  hush()
}

// A browser allows sound only after a click or a key press, so this is made for the first chime.
var audio: AudioContext? = none
var has_spoken = false

pub data BrowserSpeaker {}

pub BrowserSpeaker is Speaker {
  fn ring(self, frequency: F64, volume: F64) { play(frequency, volume) }

  fn say(self, words: Str) {
    if not window.supports("speechSynthesis") { return }
    utterance = SpeechSynthesisUtterance(words)
    utterance.lang = "en"
    utterance.rate = 0.92
    window.speech_synthesis.cancel()
    window.speech_synthesis.speak(utterance)
    speaker.has_spoken = true
  }

  fn hush(self) {
    if speaker.has_spoken { window.speech_synthesis.cancel() }
  }
}

fn play(frequency: F64, volume: F64) {
  if @audio is none and window.supports("AudioContext") { @audio = AudioContext() }
  context = @audio else return
  now = context.current_time
  tone = OscillatorNode(context, frequency: frequency, type: :sine)
  fader = GainNode(context)
  fader.gain.set_value_at_time(0.0, now)
  fader.gain.linear_ramp_to_value_at_time(volume, now + 0.04)
  fader.gain.exponential_ramp_to_value_at_time(0.0001, now + 3.0)
  tone.connect(fader)
  fader.connect(context.destination)
  tone.start(now)
  tone.stop(now + 3.0)
}
