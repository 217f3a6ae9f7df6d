// The pace and the sound, which can be changed before a session or during it.
import ../choices { Sound }

pub view Settings() {
  <div class="settings">
    <label>
      "{choices.seconds_a_breath} seconds a breath"
      <input
        type="range"
        aria-label="Seconds a breath"
        min="4"
        max="10"
        value={choices.seconds_a_breath}
        on.input={choices.set_pace(value)}
      />
    </label>
    <select aria-label="Sound" value={choices.sound} on.change={choices.set_sound(value)}>
      for sound in Sound.all { <option value={sound.name}>{sound.label}</option> }
    </select>
  </div>
}
