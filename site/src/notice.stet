// What she's told about a reroute.
import ./rules/plan { changes }
import ./rules/session { Place, Session }
import ./words

pub fn of_reroute(before: Session, after: Session, place: Place) -> Text {
  var sentences = List<Text>()
  if before.steps.get(before.entered(place) - 1) is some(from) {
    sentences.push("Going on from {from.position.title()}.")
  }

  changed = changes(before.steps[before.at()..], after.steps[after.at()..])

  // More than this is too much to read from the floor, and the route shows the rest.
  told = changed.first_items(2)
  for change in told {
    sentences.push(
      if change.stand_ins.is_empty() {
        "{change.pose.title} is left out."
      } else {
        "{words.poses(change.stand_ins)} in place of {change.pose.title}."
      }
    )
  }

  untold = changed.size - told.size
  if untold > 0 {
    sentences.push("{untold.with_noun("more change", "more changes")} further on.")
  }

  if sentences.is_empty() { "Your stretches are the same." } else { sentences.join(" ") }
}
