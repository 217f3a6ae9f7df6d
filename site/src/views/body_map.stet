// Marks the joints to keep weight off, by name or on a picture of the body.
import ../figure/camera { Camera }
import ../figure/picture { Picture }
import ../figure/shape { Pair, Shape }
import ../figure/skeleton { Skeleton }
import ../figure/vector { Vector }
import ../rules/poses { Joint }
import ./figure { Figure }

const star = Shape {
  hips: Vector(0, 79, 0),
  hands: Pair(0, 88, 48),
  feet: Pair(0, 0, 22),
  camera: Camera { turn: 90, rise: 0 },
}

// The `locked` joints can't be unmarked.
pub view BodyMap(sore: [Joint], locked: [Joint] = [], on.toggle: Joint) {
  <div class="body-map">
    // The checkboxes do the same job for a keyboard or a screen reader.
    <svg viewBox="-56 -163 112 174" aria-hidden="true">
      <Figure picture={Picture(star)}/>
      for joint in Joint.all {
        <g
          class="joint"
          role="presentation"
          data-joint={joint.name}
          class.marked={sore.has(joint)}
          on.click={if not locked.has(joint) { on.toggle(joint) }}
        >
          for i, place in Skeleton(star).places_of(joint) key i {
            point = star.camera.see(place)
            <circle cx={point.x} cy={point.y} r="3.6"/>
          }
        </g>
      }
    </svg>
    <div class="joints">
      for joint in Joint.all {
        <label>
          <input
            type="checkbox"
            checked={sore.has(joint)}
            disabled={locked.has(joint)}
            on.change={on.toggle(joint)}
          />
          {joint.label}
        </label>
      }
    </div>
  </div>
}
