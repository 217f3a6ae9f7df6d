// The large picture: the figure on its mat, in front of a moon that swells with the breath.
import ../figure/camera { Camera }
import ../figure/picture { Picture }
import ../figure/shape { Shape }
import ../figure/skeleton { Skeleton }
import ../figure/vector { Vector }
import ../rules/poses { Joint }
import ./figure { Figure }

// The children are drawn around the moon, whose middle is their origin.
pub view Stage(shape: Shape, sore: [Joint], fullness: F64, label: Str, children: view()) {
  live body = Skeleton(shape)
  live sore_places = sore.flat_map(joint => @body.places_of(joint))

  <svg class="stage" viewBox="-135 -200 270 262" role="img" aria-label={label}>
    <radialGradient id="moonlight">
      <stop offset="0" stop-color="#8d68a8" stop-opacity="0.2"/>
      <stop offset="0.8" stop-color="#a9739f" stop-opacity="0.26"/>
      <stop offset="1" stop-color="#e3a088" stop-opacity="0.36"/>
    </radialGradient>
    <g transform="translate(0 -84)">
      <circle class="moon" r={76.0 + 24.0 * fullness} fill="url(#moonlight)"/>
      children()
    </g>
    <path class="mat edge" d={mat(shape.camera, -7.0)}/>
    <path class="mat" d={mat(shape.camera, -4.0)}/>
    <path class="shadow" d={shadow(@body, shape.camera)}/>
    <Figure picture={Picture(shape)}/>
    for i, place in @sore_places key i {
      point = shape.camera.see(place)
      <circle class="sore" cx={point.x} cy={point.y} r="3.2"/>
    }
  </svg>
}

fn mat(camera: Camera, height: F64) -> Text {
  corners = [(-104.0, -38.0), (104.0, -38.0), (104.0, 38.0), (-104.0, 38.0)]
  camera.stroke(corners.map(((x, z)) => Vector(x, height, z)), 0.0).path() + "Z"
}

fn shadow(body: Skeleton, camera: Camera) -> Text {
  var lines: List<List<Vector>> = [body.spine + [body.head]]
  for limb in body.arms.list() + body.legs.list() { lines.push([limb.root, limb.middle, limb.end]) }
  lines
    .map(line => camera.stroke(line.map(place => Vector(place.x, -3.0, place.z)), 0.0).path())
    .join("")
}
