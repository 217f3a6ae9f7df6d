// In a session, the space bar does what the main button does, wherever she last clicked.
import ./practice
import ./question

// Whether she has used the Tab key since she last clicked. The browser's :focus-visible won't do,
// since any key turns it on.
var is_tabbing = false

pub fn note_click() { @is_tabbing = false }

// A Tab that comes in from the browser's own toolbar is only heard as it's let go.
pub fn note_tab(key: KeyEvent) {
  if key.key == "Tab" and not (key.alt or key.ctrl or key.meta) { @is_tabbing = true }
}

pub fn press(key: KeyEvent) {
  note_tab(key)
  if key.key != " " or not practice.is_under_way or question.open is not none { return }

  // These answer the space bar themselves if they have the focus. The pace has no use for it.
  controls = if @is_tabbing { "button, select" } else { "#main-button" }
  if Window.find(controls, "").any(((_, is_focused)) => is_focused) { return }
  key.prevent_default()
  if not key.repeat { practice.press_main_button() }
}
