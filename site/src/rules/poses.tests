// Every proof takes `loads` as given, so this says it a second time, a joint at a time. Don't work
// one out from the other: a slip in either has to show up as a difference.
fn hard_on(joint: Joint) -> List<Pose> {
  on_hands: List<Pose> = [:all_fours, :cat_cow, :needle, :pigeon, :down_dog, :plank, :cobra]
  on_forearms: List<Pose> = [:puppy, :sphinx]
  on_knees: List<Pose> = [
    :kneel, :low_lunge, :all_fours, :cat_cow, :needle, :pigeon, :child, :puppy,
  ]
  on_feet: List<Pose> = [
    :mountain, :upward_reach, :chest_opener, :side_bend, :standing_twist, :flamingo, :forward_fold,
    :squat, :low_lunge, :down_dog, :plank, :bridge,
  ]
  seated: List<Pose> = [
    :sit, :long_sit, :easy_seat, :neck_release, :seated_cat_cow, :cactus, :seated_side_bend,
    :seated_twist, :seated_fold, :butterfly,
  ]
  twisted: List<Pose> = [:standing_twist, :needle, :seated_twist, :lying_twist]
  arched: List<Pose> = [:pigeon, :sphinx, :cobra, :bridge]
  rounded: List<Pose> = [:forward_fold, :seated_fold, :knee_hug, :happy_baby]

  match joint {
    :neck => [:needle, :child, :neck_release, :bridge]
    :shoulders => on_hands + on_forearms + [:bridge]
    :elbows => on_hands + on_forearms
    :wrists => on_hands
    :back => twisted + arched + rounded + [:side_bend, :seated_side_bend, :plank]
    :hips => seated
      + on_knees.filter(pose => pose != :kneel)
      + [:flamingo, :forward_fold, :squat, :down_dog, :bridge, :lying_twist]
    :knees => on_knees + [:flamingo, :squat, :easy_seat, :bridge]
    :ankles => on_feet + [:kneel, :pigeon, :child, :easy_seat]
  }
}

test "each joint is loaded by just the poses that are hard on it" {
  joint = each(Joint.all)
  expect Pose.all.filter(pose => loads(pose).has(joint) != hard_on(joint).has(pose)) == []
}
