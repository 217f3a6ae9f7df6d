// A slow, plain version of fitting. It joins up the whole plan again to answer each question.
import ./limits { Limits }
import ./plan { has_gap_before, join }
import ./poses { Pose }
import ./steps { Step }

// Each of the `stretches` stands for both of its sides.
data Draft { behind: List<Step>, stretches: List<Step>, limits: Limits }

fn Draft.steps(self) -> List<Step> {
  sides =
    @stretches.flat_map(step => step.pose().positions().map(position => Step { ..step, position }))
  join(@behind, sides, @limits)
}

fn Draft.breaths(self) -> Int { @steps().sum(step => 1 + Int(step.breaths)) }

fn Draft.gaps(self) -> Int {
  steps = @behind + @steps()
  List.filled_by(steps.size, at => at).count(at => has_gap_before(steps, at))
}

fn Draft.repeats(self) -> Int {
  stretches = @behind.filter(step => step.is_stretch()) + @stretches
  var repeats = 0
  for at in stretches.size - @stretches.size..stretches.size {
    beside = [
      stretches.get(at - 1)?.pose(),
      stretches.get(at + 1)?.pose(),
      stretches[at + 1..].first_where(step => step.purpose == :chosen)?.pose(),
    ]
    if stretches[at].purpose != :chosen and beside.has(stretches[at].pose()) { repeats += 1 }
  }

  repeats
}

// Returns the steps that take the place of those `ahead`, and the stretches that were cut.
pub fn fit(
  behind: [Step],
  ahead: [Step],
  done: [Pose],
  room: Int,
  limits: Limits,
) -> (List<Step>, List<Pose>) {
  stretches = ahead.filter(step => step.is_stretch() and step.position.side != :right)
  var draft = Draft { behind: behind.list(), stretches, limits }, cut = List<Pose>()
  for edit step in draft.stretches {
    step.breaths = if step.written < 3 { step.written } else { 3 }
  }

  while draft.breaths() > room {
    var options = List<(Bool, Int, Int)>()
    for at in 0..draft.stretches.size - 1 {
      var shorter = copy draft
      aim = shorter.stretches.remove(at).pose().aim
      saving = draft.breaths() - shorter.breaths()
      others = done.list() + shorter.stretches.map(step => step.pose())
      if saving > 0 and shorter.gaps() <= draft.gaps() and shorter.repeats() <= draft.repeats() {
        options.push((others.all(pose => pose.aim != aim), -saving, at))
      }
    }

    (_, _, at) = options.min() else break
    cut.push(draft.stretches.remove(at).original())
  }

  var spare = room - draft.breaths()
  loop {
    var options = List<(F64, Int)>()
    for at, step in draft.stretches {
      if step.breaths < 30
          and step.breaths < 3 * step.written
          and step.pose().positions().size <= spare {
        options.push((F64(step.breaths) / F64(step.written), at))
      }
    }

    (_, at) = options.min() else break
    draft.stretches[at].breaths += 1
    spare -= draft.stretches[at].pose().positions().size
  }

  (draft.steps(), cut)
}
