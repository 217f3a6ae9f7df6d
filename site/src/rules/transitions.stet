// Which poses lead comfortably into which.
import ./poses { Pose, Position }

// Each transition is listed once, and works in both directions. A one-sided pose lists itself if
// you can change sides without coming out of it.
table listed(pose: Pose) -> List<Pose> {
  :mountain                     => [:upward_reach, :chest_opener, :forward_fold, :squat, :kneel]
  :upward_reach                 => [:chest_opener, :forward_fold]
  :chest_opener                 => [:forward_fold]
  :side_bend                    => [:side_bend, :mountain, :upward_reach]
  :standing_twist               => [:standing_twist, :mountain]
  :flamingo                     => [:mountain]
  :forward_fold                 => [:squat, :down_dog]
  :squat                        => [:sit]
  :kneel                        => [:all_fours, :child, :puppy, :sit, :easy_seat]
  :low_lunge                    => [:kneel, :all_fours, :forward_fold, :down_dog]
  :all_fours                    => [:cat_cow, :child, :puppy, :down_dog, :easy_seat]
  :cat_cow                      => [:child, :down_dog]
  :needle                       => [:all_fours]
  :pigeon                       => [:all_fours, :down_dog]
  :child                        => [:puppy, :down_dog]
  :puppy                        => [:sphinx]
  :down_dog                     => [:plank]
  :plank                        => [:all_fours, :face_down]
  :face_down                    => [:all_fours, :long_stretch]
  :sphinx                       => [:face_down]
  :cobra                        => [:face_down, :all_fours]
  :sit                          => [:long_sit, :easy_seat, :lie]
  :long_sit                     => [:easy_seat, :lie]
  :easy_seat                    => [:butterfly]
  :neck_release                 => [:neck_release, :sit, :easy_seat]
  :seated_cat_cow               => [:sit, :easy_seat]
  :cactus                       => [:sit, :long_sit, :easy_seat, :seated_cat_cow]
  :seated_side_bend             => [:seated_side_bend, :sit, :long_sit, :butterfly]
  :seated_twist or :seated_fold => [:sit, :long_sit]
  :butterfly                    => [:sit, :long_sit]
  :lie                          => [:knee_hug, :long_stretch]
  :knee_hug                     => [:happy_baby]
  :one_knee_hug                 => [:one_knee_hug, :lie, :knee_hug]
  :bridge or :happy_baby        => [:lie]
  :figure_four or :leg_raise    => [:lie]
  :lying_twist                  => [:lying_twist, :lie, :knee_hug]
  :long_stretch                 => [:knee_hug]
  :banana                       => [:banana, :long_stretch, :deep_rest]
  :deep_rest                    => [:lie, :knee_hug, :long_stretch]
}

// Staying where you are counts as a transition.
pub fn leads_to(from: Position, to: Position) -> Bool {
  from == to or listed(from.pose).has(to.pose) or listed(to.pose).has(from.pose)
}

test "a transition works both ways, and only if it's listed" {
  (cobra, face_down) = (Position { pose: :cobra }, Position { pose: :face_down })
  expect leads_to(cobra, face_down) and leads_to(face_down, cobra)
  expect not leads_to(cobra, Position { pose: :mountain })
}

test "only some poses let you change sides without coming out" {
  expect leads_to(Position { pose: :banana, side: :left }, Position { pose: :banana, side: :right })
  expect not leads_to(
    Position { pose: :pigeon, side: :left },
    Position { pose: :pigeon, side: :right },
  )
}
