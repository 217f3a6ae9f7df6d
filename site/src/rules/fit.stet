// Fits the stretches that she hasn't begun into the breaths that there's room for.
import ./gaps { distance }
import ./holds { at_shortest, share_out }
import ./limits { Limits }
import ./plan { join }
import ./poses { Aim, Pose, Position }
import ./stand_ins { next_chosen }
import ./steps { Step }

// `cut` has the pose that she asked for, for each stretch that's left out.
pub data Fitted { steps: List<Step>, cut: List<Pose> }

// `served` has the aims of the stretches that she has done or begun.
pub fn fit(behind: [Step], stretches: [Step], served: [Aim], room: Int, limits: Limits) -> Fitted {
  from = behind.last()?.position
  var kept = at_shortest(stretches), cut = List<Pose>()
  while measure(from, kept, limits).breaths > room {
    at = best_cut(behind, kept, served, limits) else break
    cut.push(kept[at].original())
    kept = without(kept, at)
  }

  spare = room - measure(from, kept, limits).breaths
  Fitted { steps: join(behind, share_out(kept, spare), limits), cut }
}

// What speaks for leaving a stretch out, from the most important to the least.
data Merit { shares_aim: Bool, saving: Int }
Merit is Ordered

// The index of the stretch to leave out next, or of its left side.
fn best_cut(behind: [Step], stretches: [Step], served: [Aim], limits: Limits) -> Int? {
  var best: (Int, Merit)? = none
  for at, step in stretches {
    saving = saving_of(behind, stretches, at, limits) else continue
    aim = step.pose().aim
    shares_aim = served.has(aim) or stretches.count(other => other.pose().aim == aim) > step.sides()
    merit = Merit { shares_aim, saving }
    if best is some((_, highest)) and merit <= highest { continue }
    best = (at, merit)
  }

  (try best).0
}

// The breaths that it would save to leave out the stretch that starts here, if that may be done.
fn saving_of(behind: [Step], stretches: [Step], at: Int, limits: Limits) -> Int? {
  next = at + stretches[at].sides()
  if stretches[at].position.side == :right or next >= stretches.size { return none }

  from = if at == 0 { behind.last()?.position } else { some(stretches[at - 1].position) }
  through = measure(from, stretches[at..next + 1], limits)
  past = measure(from, stretches[next..next + 1], limits)
  if past.breaths >= through.breaths or past.gaps > through.gaps { return none }

  previous = behind.filter(step => step.is_stretch()).last()
  if has_repeat(previous, without(stretches, at), limits) { return none }
  through.breaths - past.breaths
}

fn without(stretches: [Step], at: Int) -> List<Step> {
  stretches[..at].list() + stretches[at + stretches[at].sides()..].list()
}

// Whether a stand-in is the same pose as a stretch beside it, or as the next that she chose.
fn has_repeat(previous: Step?, stretches: [Step], limits: Limits) -> Bool {
  for at, step in stretches {
    if step.purpose == :chosen { continue }
    before = if at == 0 { previous } else { some(stretches[at - 1]) }
    if step.position.side != :right and before?.pose() == step.pose() { return true }
    if step.position.side != :left and stretches.get(at + 1)?.pose() == step.pose() { return true }
    if next_chosen(stretches[at..], limits)?.pose == step.pose() { return true }
  }

  false
}

// What some stretches come to, once they're joined up.
data Measure { breaths: Int, gaps: Int }

fn measure(from: Position?, stretches: [Step], limits: Limits) -> Measure {
  var breaths = 0, gaps = 0, here = from
  for step in stretches {
    match distance(here, step.position, limits) {
      some(connecting) => breaths += 2 * connecting
      none => gaps += 1
    }

    breaths += 1 + step.breaths
    here = step.position
  }

  Measure { breaths, gaps }
}
