// The notices that the page has for her now.
import ./choices
import ./notice_list { Notices }
import ./notice_words
import ./rules/session { Place, Session }

pub var notices = Notices()

pub fn tell_of_reroute(before: Session, after: Session, place: Place) {
  @notices.add_reroute(notice_words.of_reroute(before, after, place, minutes_over(after)))
}

pub fn tell_of_press(before: Session, after: Session) {
  cost = notice_words.cost_of_press(before, after, minutes_over(after)) else return
  @notices.add_press(cost)
}

pub fn forget(id: Int) { @notices.remove(id) }

pub fn clear() { @notices.clear() }

// It's at the pace that she has now, which may not be the one that she began with.
fn minutes_over(session: Session) -> Int { choices.minutes(session.overrun()) }
