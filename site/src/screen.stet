// Keeps the screen lit during a session, since she won't be touching it.
import browser
import ./practice

// The browser takes its lock back when the page is hidden. That pauses the session too, so the lock
// is asked for again when she resumes.
live should_stay_lit = practice.is_under_way and not practice.is_paused

pub fn keep_lit() {
  if not window.supports("WakeLock") { return }
  loop {
    await until @should_stay_lit

    // A browser may refuse, as when its battery is low, and the session goes on regardless.
    await hold_lock() catch _ { await until not @should_stay_lit }
  }
}

fn hold_lock() {
  lock = await window.navigator.wake_lock.request()
  await until not @should_stay_lit
  await lock.release()
}
