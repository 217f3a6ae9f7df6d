// How the body is placed in each pose. Only claims and tests use this, so it's a check on the code.
import ./poses { Pose }

pub type Posture = standing | on_knees_or_hands | on_front | seated | on_back

pub table posture(pose: Pose) -> Posture {
  :mountain or :upward_reach or :chest_opener or :side_bend => :standing
  :standing_twist or :flamingo or :forward_fold or :squat => :standing
  :kneel or :low_lunge or :all_fours or :cat_cow or :needle => :on_knees_or_hands
  :pigeon or :child or :puppy or :down_dog or :plank => :on_knees_or_hands
  :face_down or :sphinx or :cobra                    => :on_front
  :sit or :long_sit or :easy_seat or :neck_release or :seated_cat_cow => :seated
  :cactus or :seated_side_bend or :seated_twist or :seated_fold => :seated
  :butterfly                                         => :seated
  :lie or :knee_hug or :one_knee_hug or :bridge or :figure_four => :on_back
  :happy_baby or :leg_raise or :lying_twist or :long_stretch => :on_back
  :banana or :deep_rest                              => :on_back
}

pub spec fn lies_down(from: Pose, to: Pose) -> Bool {
  posture(from) == :seated and posture(to) == :on_back
}

pub spec fn sits_up(from: Pose, to: Pose) -> Bool { lies_down(to, from) }
