import ../rules/poses { loads }
import ./helpers { props }

test "the geometry can tell what a drawing rests on" {
  expect props(shape_of(Position { pose: :all_fours })) == [:wrists, :knees]
  expect props(shape_of(Position { pose: :down_dog })) == [:wrists, :ankles]
  expect props(shape_of(Position { pose: :sphinx })) == [:elbows]
}

test "no pose is drawn resting on a joint that the library doesn't list for it" {
  for position in Position.all() {
    resting_on = props(shape_of(position)) + props(shape_of(position, fullness: 1.0))
    expect (position, resting_on.filter(joint => not loads(position.pose).has(joint)))
      == (position, [])
  }
}
