// Keeps the keyboard on the main button during a session, in two ways. `press` gives the space bar
// that button's job wherever she last clicked, but leaves the focus and the other keys alone. So
// "Stay longer", which she clicks in the middle of a stretch, also uses `hand_focus_back`, or else
// Enter would lengthen the stretch again instead of pausing it.
import ./practice
import ./question

pub const main_button = "main-button"

// Whether she has used the Tab key since she last clicked. The browser's :focus-visible won't do,
// since any key turns it on.
var is_tabbing = false

pub fn note_click() { @is_tabbing = false }

// A Tab that comes in from the browser's own toolbar is only heard as it's let go.
pub fn note_tab(key: KeyEvent) {
  if key.key == "Tab" and not (key.alt or key.ctrl or key.meta) { @is_tabbing = true }
}

pub fn press(key: KeyEvent) {
  note_tab(key)
  if key.key != " " or not practice.is_under_way or question.open is not none { return }

  // These answer the space bar themselves if they have the focus. The pace has no use for it.
  controls = if @is_tabbing { "button, select" } else { "#{main_button}" }
  if Window.find(controls, "").any(((_, is_focused)) => is_focused) { return }
  key.prevent_default()
  if not key.repeat { practice.press_main_button() }
}

// A key counts no clicks, and leaves the focus, so that she can press again after tabbing there.
pub fn hand_focus_back(click: PointerEvent) {
  if click.click_count > 0 { Window.focus(main_button) }
}
