// Draws the stick figure.
import ../figure/camera { Stroke }
import ../figure/picture { Picture }
import ../figure/shapes { shape_of }
import ../rules/poses { Position }

pub view Figure(picture: Picture) {
  <g class="figure">
    <g class="far"><Strokes strokes={picture.far}/></g>
    <g class="trunk"><Strokes strokes={picture.trunk}/></g>
    <g class="near"><Strokes strokes={picture.near}/></g>
  </g>
}

view Strokes(strokes: [Stroke]) {
  for i, stroke in strokes key i { <path d={stroke.path()} stroke-width={stroke.width}/> }
}

// It always stands beside the pose's name, so a screen reader can skip it.
pub view Thumbnail(position: Position) {
  live picture = Picture(shape_of(position))

  <svg class="thumbnail" viewBox={@picture.frame()} aria-hidden="true">
    <Figure picture={@picture}/>
  </svg>
}
