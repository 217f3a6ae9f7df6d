// Every pose, with the joints that it loads and the poses that it leads into.
import icons { Icon }
import ../choices
import ../rules/poses { Aim, Pose, loads }
import ../rules/transitions { leads_to }
import ../words
import ./figure { Thumbnail }

pub view Library() {
  for aim in Aim.all {
    <section>
      <h2>{aim.label}</h2>
      <ul class="poses">
        for pose in Pose.all if pose.aim == aim { <PoseCard pose={pose}/> }
      </ul>
    </section>
  }
}

view PoseCard(pose: Pose) {
  live position = pose.positions()[0]
  live onward =
    Pose.all.filter(other => other != pose and leads_to(@position, other.positions()[0]))
  live is_added = choices.own.any(stretch => stretch.pose == pose)

  <li class="pose" data-pose={pose.name}>
    <Portrait pose={pose}/>
    <div>
      <header>
        <h3>{pose.title}</h3>
        <button
          class="icon small"
          aria-label="Add {pose.title}"
          aria-pressed={@is_added}
          on.click={if @is_added { choices.remove(pose) } else { choices.add(pose) }}
        >
          <Icon name={if @is_added { icons.check } else { icons.plus }}/>
        </button>
      </header>
      <p class="loads">
        if loads(pose).is_empty() {
          "No weight on any joint"
        } else {
          "Weight on {words.joints(loads(pose))}"
        }
      </p>
      <p class="muted">"Leads to: {@onward.map(other => "{other.title}").join(" · ")}"</p>
    </div>
  </li>
}

// Not even the library draws a pose that would put weight on a sore joint.
pub view Portrait(pose: Pose) {
  if choices.planned.limits.spares(pose) {
    <Thumbnail position={pose.positions()[0]}/>
  } else {
    <span class="not-today">"Not today"</span>
  }
}
