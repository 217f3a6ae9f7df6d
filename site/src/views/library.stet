// Every pose, with the joints that it loads and the poses that it leads into.
import ../rules/poses { Aim, Pose, loads }
import ../rules/transitions { leads_to }
import ../words
import ./figure { Thumbnail }

pub view Library() {
  for aim in Aim.all {
    <section>
      <h2>{aim.label}</h2>
      <ul class="poses">
        for pose in Pose.all if pose.aim == aim { <PoseCard pose={pose}/> }
      </ul>
    </section>
  }
}

view PoseCard(pose: Pose) {
  live position = pose.positions()[0]
  live onward =
    Pose.all.filter(other => other != pose and leads_to(@position, other.positions()[0]))

  <li class="pose" data-pose={pose.name}>
    <Thumbnail position={@position}/>
    <div>
      <h3>{pose.title}</h3>
      <p class="loads">
        if loads(pose).is_empty() {
          "No weight on any joint"
        } else {
          "Weight on {words.joints(loads(pose))}"
        }
      </p>
      <p class="muted">"Leads to: {@onward.map(other => "{other.title}").join(" · ")}"</p>
    </div>
  </li>
}
