import ../rules/poses { Joint, loads }
import ./helpers { props }
import ./skeleton { Skeleton }

test "the geometry can tell what a drawing rests on" {
  expect props(shape_of(Position { pose: :all_fours })) == [:wrists, :knees, :shoulders]
  expect props(shape_of(Position { pose: :down_dog })) == [:wrists, :ankles, :shoulders]
  expect props(shape_of(Position { pose: :sphinx })) == [:elbows, :shoulders]
  expect props(shape_of(Position { pose: :bridge })) == [:ankles, :neck, :shoulders]
  expect props(shape_of(Position { pose: :needle, side: :left }))
    == [:wrists, :knees, :neck, :shoulders]
}

test "no pose is drawn resting on a joint that the library doesn't list for it" {
  for position in Position.all() {
    resting_on = props(shape_of(position)) + props(shape_of(position, fullness: 1.0))
    expect (position, resting_on.filter(joint => not loads(position.pose).has(joint)))
      == (position, [])
  }
}

// Whether each joint of one is across the middle of the mat from the opposite joint of the other.
fn are_mirror_images(one: Position, other: Position) -> Bool {
  Joint.all.all(joint => {
    places = Skeleton(shape_of(one)).places_of(joint)
    opposites = Skeleton(shape_of(other)).places_of(joint).reversed()
    for i, place in places {
      if not (Vector(place.x, place.y, -place.z).minus(opposites[i]).length() < 0.001) {
        return false
      }
    }

    true
  })
}

test "a pose is drawn lopsided on the left, and as the mirror image of that on the right" {
  sides = each(Pose.all.filter(pose => pose.is_one_sided)).positions()
  expect are_mirror_images(sides[0], sides[1]) and not are_mirror_images(sides[0], sides[0])
}
