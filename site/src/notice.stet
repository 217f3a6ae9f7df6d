// What she's told about a reroute, or about staying longer.
import ./rules/changes { Change, changes }
import ./rules/session { Place, Session }
import ./words

const most_notices = 3

// Only a press's notice has `cuts`, which are the sentences that the next press carries over.
pub data Notice { key id: Int, text: Text, cuts: List<Text>? }

// The notices that are showing, or waiting for a question to close, oldest first.
pub type Notices { pub readonly all: List<Notice> = [], next_id: Int = 0 }
  // Presses share one notice.
  claim @all.count(notice => notice.cuts is not none) <= 1

pub fn Notices.new() -> Notices { Notices {} }

pub fn Notices.add_reroute(edit self, text: Str) { @add(text, none) }

pub fn Notices.add_press(edit self, before: Session, after: Session, minutes_over: Int) {
  said = of_longer_stay(before, after, minutes_over) else return
  named = @all.flat_map(notice => notice.cuts else [])
  @all.retain(notice => notice.cuts is none)
  @add((named + [said]).join(" "), named + what_changed(before, after))
}

fn Notices.add(edit self, text: Str, take cuts: List<Text>?) {
  proved require cuts is none or @all.all(notice => notice.cuts is none)

  if @all.size == most_notices { _ = @all.remove(0) }
  @all.push(Notice { id: @next_id, text, cuts })
  @next_id += 1
}

pub fn Notices.remove(edit self, id: Int) { @all.retain(notice => notice.id != id) }

pub fn Notices.clear(edit self) { @all.clear() }

pub fn of_reroute(before: Session, after: Session, place: Place, minutes_over: Int = 0) -> Text {
  var sentences = List<Text>()
  if before.position_at(place) is some(from) { sentences.push("Going on from {from.title()}.") }

  // More than this is too much to read from the floor, and the route shows the rest.
  changed = what_changed(before, after)
  told = changed.first_items(2)
  sentences.extend(told)
  untold = changed.size - told.size
  if untold > 0 {
    sentences.push("{untold.with_noun("more change", "more changes")} further on.")
  }

  if sentences.is_empty() { sentences.push("Your stretches are the same.") }
  if minutes_over > 0 { sentences.push(runs_over(minutes_over)) }
  sentences.join(" ")
}

// The count shows the longer hold, so there's only something to say if it has a cost.
pub fn of_longer_stay(before: Session, after: Session, minutes_over: Int) -> Text? {
  var sentences = what_changed(before, after)
  if minutes_over > 0 { sentences.push(runs_over(minutes_over)) }
  if sentences.is_empty() { none } else { sentences.join(" ") }
}

fn what_changed(before: Session, after: Session) -> List<Text> {
  cut = after.cut[before.cut.size..]
  Set.of(changes(before.steps[before.at..], after.steps[after.at..], cut).map(describe)).keys()
}

fn runs_over(minutes: Int) -> Text {
  "This runs about {minutes.with_noun("minute", "minutes")} over."
}

// When a stand-in goes, its pose may still be there for another stretch, so it isn't "left out".
fn describe(change: Change) -> Text {
  if change.is_for_time {
    words.cut(change.original)
  } else if not change.stand_ins.is_empty() {
    "{words.poses(change.stand_ins)} in place of {change.pose.title}."
  } else if change.pose == change.original {
    "{change.pose.title} is left out."
  } else {
    "{change.pose.title} no longer stands in for {change.original.title}."
  }
}
