import ../rules/poses { loads }
import ./helpers { props }

test "the geometry can tell what a drawing rests on" {
  expect props(shape_of(Position { pose: :all_fours })) == [:wrists, :knees, :shoulders]
  expect props(shape_of(Position { pose: :down_dog })) == [:wrists, :ankles, :shoulders]
  expect props(shape_of(Position { pose: :sphinx })) == [:elbows, :shoulders]
  expect props(shape_of(Position { pose: :bridge })) == [:ankles, :neck, :shoulders]
  expect props(shape_of(Position { pose: :needle, side: :left }))
    == [:wrists, :knees, :neck, :shoulders]
}

test "no pose is drawn resting on a joint that the library doesn't list for it" {
  for position in Position.all() {
    resting_on = props(shape_of(position)) + props(shape_of(position, fullness: 1.0))
    expect (position, resting_on.filter(joint => not loads(position.pose).has(joint)))
      == (position, [])
  }
}
