import ./poses { Pose }
import ./sequences { Stretch, steps_of }
import ./steps { Breaths }

fn holds(written: [(Pose, Breaths)], spare: Int) -> List<Int> {
  stretches = steps_of(written.map(((pose, breaths)) => Stretch { pose, breaths }))
  share_out(at_shortest(stretches), spare).map(step => Int(step.breaths))
}

test "with nothing spare, a hold is three breaths, or as written if that's fewer" {
  expect holds([(:cobra, 1), (:child, 2), (:sit, 3), (:lie, 30)], each(0, -5)) == [1, 2, 3, 3]
}

test "a hold grows to three times as written, and no further than 30" {
  expect holds([(:cobra, 1), (:pigeon, 9), (:lie, 11)], 400) == [3, 27, 27, 30]
}

test "a breath goes to the smallest fraction, and to the earliest on a tie" {
  written: List<(Pose, Breaths)> = [(:cobra, 6), (:child, 8)]
  expect holds(written, 1) == [3, 4]
  expect holds(written, 2) == [4, 4]
  expect holds(written, 3) == [4, 5]
}

test "a last breath passes over two sides, or else goes unused" {
  expect holds([(:pigeon, 30), (:lie, 3)], 3) == [4, 4, 4]
  expect holds([(:pigeon, 30)], 3) == [4, 4]
  expect holds([], 3) == []
}
