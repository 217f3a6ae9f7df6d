// What the figure is doing at any moment of a session.
import math { tau }
import ../rules/session { Session }
import ./motion { between, ease }
import ./shape { Shape }
import ./shapes { shape_of }

// The lungs fill for the first half of a breath, and empty for the second.
pub fn fullness(progress: F64) -> F64 { (1.0 - (tau * progress).cos()) / 2.0 }

// `progress` is how far through the current breath she is.
pub fn shape_at(session: Session, progress: F64) -> Shape? {
  to = (try session.current()).position
  if session.is_holding() { return shape_of(to, fullness: fullness(progress)) }
  from = session.shown_leaving() else return shape_of(to)
  between(shape_of(from), shape_of(to), ease(progress))
}
