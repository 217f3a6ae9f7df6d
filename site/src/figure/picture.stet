// The lines that make up a drawing of a shape.
import ./camera { Camera, Stroke }
import ./shape { Shape }
import ./skeleton { Skeleton }

// A figure in three layers, so that the limbs on the far side can be drawn behind and dimmer.
pub data Picture { far: List<Stroke>, trunk: List<Stroke>, near: List<Stroke> }

pub fn Picture.new(shape: Shape) -> Picture {
  (body, camera) = (Skeleton(shape), shape.camera)
  near = if camera.see(body.legs[0].root).depth > camera.see(body.legs[1].root).depth {
    0
  } else {
    1
  }

  Picture {
    far: limbs(body, 1 - near, camera),
    trunk: [
      camera.stroke(body.spine, 8.5),
      camera.stroke([body.neck(), body.head], 4.5),
      camera.stroke([body.bun, body.bun], 9),
      camera.stroke([body.head, body.head], 18),
    ],
    near: limbs(body, near, camera),
  }
}

fn limbs(body: Skeleton, side: Int, camera: Camera) -> List<Stroke> {
  (arm, leg) = (body.arms[side], body.legs[side])
  [
    camera.stroke([body.hips(), leg.root, leg.middle, leg.end, body.toes[side]], 6.5),
    camera.stroke([body.neck(), arm.root, arm.middle, arm.end], 5.5),
  ]
}

// A square view box with the figure in its middle.
pub fn Picture.frame(self) -> Text {
  points = (@far + @trunk + @near).flat_map(stroke => stroke.points)
  (left, right) = extent(points.map(point => point.x))
  (top, bottom) = extent(points.map(point => point.y))
  size = max(max(right - left, bottom - top), 105.0) + 28.0
  [(left + right - size) / 2.0, (top + bottom - size) / 2.0, size, size]
    .map(number => number.to_fixed(0))
    .join(" ")
}

fn extent(numbers: [F64]) -> (F64, F64) {
  var low = F64.infinity(), high = -F64.infinity()
  for number in numbers {
    low = min(low, number)
    high = max(high, number)
  }

  (low, high)
}
