// The words in which she's told about a reroute, or about staying longer.
import ./rules/changes { Change, changes }
import ./rules/poses { Pose }
import ./rules/session { Place, Session }
import ./words

pub fn of_reroute(before: Session, after: Session, place: Place, minutes_over: Int = 0) -> Text {
  var sentences = List<Text>()
  if before.position_at(place) is some(from) { sentences.push("Going on from {from.title()}.") }

  // More than this is too much to read from the floor, and the route shows the rest.
  changed = Set.of(what_changed(before, after).map(describe)).keys()
  told = changed.first_items(2)
  sentences.extend(told)
  untold = changed.size - told.size
  if untold > 0 {
    sentences.push("{untold.with_noun("more change", "more changes")} further on.")
  }

  if sentences.is_empty() { sentences.push("Your stretches are the same.") }
  if minutes_over > 0 { sentences.push(runs_over(minutes_over)) }
  sentences.join(" ")
}

// The stretches that staying longer has cut, each by the pose that she asked for, and the overrun.
pub data PressCost { cuts: List<Pose>, minutes_over: Int }

// The count shows the longer hold, so there's only something to say if it has a cost.
pub fn cost_of_press(before: Session, after: Session, minutes_over: Int) -> PressCost? {
  // A press changes no stretch but by cutting it.
  cuts = Set.of(what_changed(before, after).map(change => change.original)).keys()
  if cuts.is_empty() and minutes_over == 0 { none } else { PressCost { cuts, minutes_over } }
}

pub fn of_press(cost: PressCost) -> Text {
  var sentences = cost.cuts.map(words.cut)
  if cost.minutes_over > 0 { sentences.push(runs_over(cost.minutes_over)) }
  sentences.join(" ")
}

fn what_changed(before: Session, after: Session) -> List<Change> {
  changes(before.steps[before.at..], after.steps[after.at..], after.cut[before.cut.size..])
}

fn runs_over(minutes: Int) -> Text {
  "This runs about {minutes.with_noun("minute", "minutes")} over."
}

// When a stand-in goes, its pose may still be there for another stretch, so it isn't "left out".
fn describe(change: Change) -> Text {
  if change.is_for_time {
    words.cut(change.original)
  } else if not change.stand_ins.is_empty() {
    "{words.poses(change.stand_ins)} in place of {change.pose.title}."
  } else if change.pose == change.original {
    "{change.pose.title} is left out."
  } else {
    "{change.pose.title} no longer stands in for {change.original.title}."
  }
}
