// What a teacher would say.
import ./rules/limits { Limits }
import ./rules/poses { Pose, Position }
import ./rules/postures { lies_down, sits_up }
import ./rules/session { Session }

// How to hold the current pose, for both the page and the voice.
pub fn cue(session: Session) -> Text {
  // She's told that there's nothing left to do only when that's so.
  spec is_resting = session.current()?.pose() == :deep_rest
  spec is_more_to_come = session.at + 1 < session.steps.size
  claim (result == "Let everything go. There’s nothing left to do.")
    == (is_resting and not is_more_to_come)
  claim if is_resting and is_more_to_come {
    result == "Lie flat, and let the floor take your weight."
  }

  step = session.current() else return ""
  how_to_hold(step.position, is_last: session.at == session.steps.size - 1)
}

fn how_to_hold(position: Position, is_last: Bool = false) -> Text {
  (side, other) = if position.side == :right { ("right", "left") } else { ("left", "right") }
  match position.pose {
    :mountain => "Stand tall, with your feet under your hips and your arms heavy."
    :upward_reach => "Reach both arms overhead, and grow long through the ribs."
    :chest_opener => "Link your hands behind you, and lift your breastbone."
    :side_bend => "Reach your {other} arm overhead, and lean to the {side}."
    :standing_twist => "Open your arms wide, and turn your chest to the {side}."
    :flamingo => "Catch your {side} foot behind you, with your knees close together."
    :forward_fold => "Hang from the hips, with soft knees and loose arms."
    :squat => "Sink your hips low, with your palms together and your chest up."
    :kneel => "Kneel tall, with your hips over your knees."
    :low_lunge => "With your {side} foot forward, sink your hips and reach up."
    :all_fours => "Have your hands under your shoulders, and your knees under your hips."
    :cat_cow => "Arch your back as you breathe in, and round it as you breathe out."
    :needle => "Slide your {side} arm under your {other}, and rest on that shoulder."
    :pigeon => "Fold your {side} leg in front, and slide your {other} leg long behind."
    :child => "Sit back on your heels, and let your forehead sink."
    :puppy => "With your hips high, rest on your forearms and keep your head off the floor."
    :down_dog => "Press the floor away, and send your hips up and back."
    :plank => "Make one long line from your head to your heels."
    :face_down => "Lie on your front, and let the floor take your weight."
    :sphinx => "Rest on your forearms, and draw your chest forward."
    :cobra => "Press gently into your hands, and peel your chest up."
    :sit => "Sit with your feet on the floor and your hands on your knees."
    :long_sit => "Sit tall, with your legs out in front."
    :easy_seat => "Sit cross-legged, and let your shoulders drop."
    :neck_release => "Tip your {side} ear toward your shoulder, with a hand resting on top."
    :seated_cat_cow => "Lift your chest as you breathe in, and round back as you breathe out."
    :cactus => "Lift your elbows out to the sides, and draw them back."
    :seated_side_bend => "With your legs wide, reach your {other} arm over to the {side}."
    :seated_twist => "Bend your {side} knee, hug it with your {other} arm and turn {side}."
    :seated_fold => "Tip forward from the hips, and reach toward your feet."
    :butterfly => "Put the soles of your feet together, and let your knees fall open."
    :lie => "Lie on your back, with your knees bent."
    :knee_hug => "Draw both knees in toward your chest."
    :one_knee_hug => "Draw your {side} knee in, and let your {other} leg lie long."
    :bridge => "Press into your feet, and lift your hips."
    :figure_four => "Cross your {side} shin over your {other} thigh, and draw both in."
    :happy_baby => "Hold your shins, with your knees wide and your soles to the ceiling."
    :leg_raise => "Raise your {side} leg, and hold it behind the thigh."
    :lying_twist => "Open your arms wide, and let both knees fall to the {side}."
    :long_stretch => "Lie on your back, and reach long from your fingers to your toes."
    :banana => "Walk your feet and your arms over to the {side}, in one long curve."
    :deep_rest if is_last => "Let everything go. There’s nothing left to do."
    :deep_rest => "Lie flat, and let the floor take your weight."
  }
}

// The words that go before the current pose's name.
pub fn lead_in(session: Session) -> Text {
  spec is_back_sore = session.limits.sore.has(:back)
  claim if is_back_sore {
    result != "Roll down slowly" and result != "Curl up to sitting"
  }

  claim if not session.is_holding()
      and not session.is_at_gap()
      and session.previous() is some(from)
      and session.current() is some(to) {
    (result == "Lie down by way of your side")
        == (is_back_sore and lies_down(from.pose(), to.pose()))
      and (result == "Roll onto your side to sit up")
        == (is_back_sore and sits_up(from.pose(), to.pose()))
  }

  step = session.current() else return ""
  if session.is_holding() {
    return if step.is_stretch() { "Stay in" } else { "Passing through" }
  }

  if session.is_at_gap() { return "No listed transition" }
  from = session.previous() else return "Begin in"
  how_to_move(from.position, step.position, session.limits)
}

// All that she needs to hear to get into the current pose without looking.
pub fn spoken(session: Session) -> Text {
  step = session.current() else return "That’s all for tonight."
  words = "{lead_in(session)}: {step.position.title()}."
  if session.is_at_gap() {
    return "{words} Find your own way, and press the button when you’re there."
  }

  if step.is_stretch() { "{words} {cue(session)}" } else { words }
}

fn how_to_move(from: Position, to: Position, limits: Limits) -> Text {
  if from == to { return "Stay where you are" }
  if from.pose == to.pose { return "Change sides" }
  movement(from.pose, to.pose, limits.needs_side_roll(from.pose, to.pose))
}

table movement(from: Pose, to: Pose, is_side_roll: Bool) -> Str {
  :forward_fold           | :mountain or :upward_reach or :chest_opener | _ => "Roll up slowly"
  :squat or :kneel        | :mountain                     | _               => "Rise to standing"
  :mountain               | :kneel                        | _               => "Come down, one knee at a time"
  :forward_fold           | :down_dog                     | _               => "Plant your hands and walk your feet back"
  :forward_fold           | :low_lunge                    | _               => "Step back and lower the knee"
  :down_dog or :low_lunge | :forward_fold                 | _               => "Step your feet together"
  :squat                  | :forward_fold                 | _               => "Lift your hips"
  _                       | :forward_fold or :seated_fold | _               => "Fold forward"
  _                       | :low_lunge                    | _               => "Step forward"
  :squat                  | :sit                          | _               => "Sit down softly"
  :sit                    | :squat                        | _               => "Rock forward onto your feet"
  :kneel or :all_fours    | :sit or :easy_seat            | _               => "Sit back and bring your legs around"
  :sit or :easy_seat      | :kneel or :all_fours          | _               => "Tuck your legs under you"
  :face_down              | :long_stretch                 | _               => "Roll over, whichever way is easier"
  :long_stretch           | :face_down                    | _               => "Roll over, whichever way is easier"
  :sit or :long_sit       | :lie                          | true            => "Lie down by way of your side"
  :sit or :long_sit       | :lie                          | false           => "Roll down slowly"
  :lie                    | :sit or :long_sit             | true            => "Roll onto your side to sit up"
  :lie                    | :sit or :long_sit             | false           => "Curl up to sitting"
  :face_down or :cobra    | :plank or :all_fours          | _               => "Press up"
  _                       | :face_down                    | _               => "Lower all the way down"
  _                       | :down_dog                     | _               => "Lift your hips"
  _                       | :child or :squat              | _               => "Sink your hips"
  _                       | _                             | _               => "Ease into"
}

test "a cue names the side that it's for" {
  expect Pose.side_bend.positions().map(it => how_to_hold(it)) == [
    "Reach your right arm overhead, and lean to the left.",
    "Reach your left arm overhead, and lean to the right.",
  ]
}
