// The library of poses, and the joints that each one loads.
import json { Json }

// A joint stands for both of its sides. Every one-sided pose is done on the left and on the right,
// so a sore left knee rules out just the same poses as a sore right one.
pub table Joint | label: Str {
  neck          | "Neck"
  shoulders     | "Shoulders"
  elbows        | "Elbows"
  wrists        | "Wrists"
  back          | "Lower back"
  hips          | "Hips"
  knees         | "Knees"
  ankles        | "Ankles"
}

pub Joint is Json

// What a pose is for. Poses with the same aim can stand in for each other.
pub table Aim | label: Str {
  rest        | "Stillness"
  shoulders   | "Neck and shoulders"
  chest       | "Chest"
  sides       | "Side body"
  spine       | "Spine"
  twist       | "Twists"
  hips        | "Hips"
  thighs      | "Front of the thighs"
  hamstrings  | "Back of the legs"
  base        | "Starting points"
}

pub table Pose     | title: Str           | aim: Aim    | is_one_sided: Bool {
  mountain         | "Mountain"           | :rest       | false
  upward_reach     | "Upward reach"       | :shoulders  | false
  chest_opener     | "Chest opener"       | :chest      | false
  side_bend        | "Standing side bend" | :sides      | true
  standing_twist   | "Standing twist"     | :twist      | true
  flamingo         | "Flamingo"           | :thighs     | true
  forward_fold     | "Forward fold"       | :hamstrings | false
  squat            | "Deep squat"         | :hips       | false
  kneel            | "Tall kneel"         | :base       | false
  low_lunge        | "Low lunge"          | :thighs     | true
  all_fours        | "All fours"          | :base       | false
  cat_cow          | "Cat and cow"        | :spine      | false
  needle           | "Thread the needle"  | :twist      | true
  pigeon           | "Pigeon"             | :hips       | true
  child            | "Child’s pose"       | :spine      | false
  puppy            | "Puppy"              | :shoulders  | false
  down_dog         | "Downward dog"       | :hamstrings | false
  plank            | "Plank"              | :base       | false
  face_down        | "Lying face down"    | :base       | false
  sphinx           | "Sphinx"             | :chest      | false
  cobra            | "Cobra"              | :chest      | false
  sit              | "Sitting, knees up"  | :rest       | false
  long_sit         | "Long sit"           | :base       | false
  easy_seat        | "Easy seat"          | :rest       | false
  neck_release     | "Neck release"       | :shoulders  | true
  seated_cat_cow   | "Seated cat and cow" | :spine      | false
  cactus           | "Seated cactus"      | :chest      | false
  seated_side_bend | "Seated side bend"   | :sides      | true
  seated_twist     | "Seated twist"       | :twist      | true
  seated_fold      | "Seated fold"        | :hamstrings | false
  butterfly        | "Butterfly"          | :hips       | false
  lie              | "Lying, knees up"    | :rest       | false
  knee_hug         | "Knee hug"           | :spine      | false
  one_knee_hug     | "One-knee hug"       | :thighs     | true
  bridge           | "Bridge"             | :thighs     | false
  figure_four      | "Figure four"        | :hips       | true
  happy_baby       | "Happy baby"         | :hips       | false
  leg_raise        | "Lying leg stretch"  | :hamstrings | true
  lying_twist      | "Lying twist"        | :twist      | true
  long_stretch     | "Long stretch"       | :shoulders  | false
  banana           | "Banana"             | :sides      | true
  deep_rest        | "Deep rest"          | :rest       | false
}

pub Pose is Json

// A pose loads a joint if it presses that joint into the floor, props the body up on it, or hangs
// weight from it while it's bent. Standing on two straight legs counts for the ankles alone, and
// lying flat counts for nothing.
pub table loads(pose: Pose) -> List<Joint> {
  :mountain or :upward_reach or :chest_opener => [:ankles]
  :side_bend or :standing_twist               => [:back, :ankles]
  :forward_fold                               => [:back, :hips, :ankles]
  :flamingo or :squat or :low_lunge           => [:hips, :knees, :ankles]
  :easy_seat                                  => [:hips, :knees, :ankles]
  :child                                      => [:neck, :hips, :knees, :ankles]
  :kneel                                      => [:knees, :ankles]
  :all_fours or :cat_cow                      => [:shoulders, :elbows, :wrists, :hips, :knees]
  :needle                                     => [:neck, :shoulders, :elbows, :wrists, :back, :hips, :knees]
  :pigeon                                     => [:shoulders, :elbows, :wrists, :back, :hips, :knees, :ankles]
  :puppy                                      => [:shoulders, :elbows, :hips, :knees]
  :down_dog                                   => [:shoulders, :elbows, :wrists, :hips, :ankles]
  :plank                                      => [:shoulders, :elbows, :wrists, :back, :ankles]
  :sphinx                                     => [:shoulders, :elbows, :back]
  :cobra                                      => [:shoulders, :elbows, :wrists, :back]
  :sit or :long_sit or :seated_cat_cow        => [:hips]
  :cactus or :butterfly                       => [:hips]
  :neck_release                               => [:neck, :hips]
  :seated_side_bend or :seated_twist          => [:back, :hips]
  :seated_fold or :lying_twist                => [:back, :hips]
  :knee_hug or :happy_baby                    => [:back]
  :bridge                                     => [:neck, :shoulders, :back, :hips, :knees, :ankles]
  :face_down or :lie or :deep_rest            => []
  :one_knee_hug or :figure_four or :leg_raise => []
  :long_stretch or :banana                    => []
}

pub type Side = both | left | right

// A pose as it's actually held, which for a one-sided pose is on the left or on the right.
pub data Position { pose: Pose, side: Side = :both } where pose.is_one_sided == (side != :both)

// The positions in which a pose is held, in the order that they're done.
pub fn Pose.positions(self) -> List<Position> {
  if not @is_one_sided { return [Position { pose: self }] }
  [Position { pose: self, side: :left }, Position { pose: self, side: :right }]
}

pub fn Position.all() -> List<Position> {
  claim every position: Position { result.has(position) }

  prove every position: Position { position.pose.positions().has(position) }
  Pose.all.flat_map(pose => pose.positions())
}

pub fn Position.title(self) -> Text {
  if @side == :both { @pose.title } else { "{@pose.title}, {@side.name}" }
}

expect Pose.cobra.positions().map(it => it.title()) == ["Cobra"]
expect Pose.pigeon.positions().map(it => it.title()) == ["Pigeon, left", "Pigeon, right"]
