// Phrases that several views share.
import ./rules/poses { Joint, Pose }

fn joined(items: [Text]) -> Text {
  if items.size < 2 { return items.join("") }
  "{items[..items.size - 1].join(", ")} and {items[items.size - 1]}"
}

pub fn joints(all: [Joint]) -> Text { joined(all.map(joint => joint.label.lower_ascii())) }

pub fn poses(all: [Pose]) -> Text { joined(all.map(pose => "{pose.title}")) }

pub fn cut(pose: Pose) -> Text { "{pose.title} is left out, for time." }

expect joints([:knees]) == "knees"
expect joints([:wrists, :back, :knees]) == "wrists, lower back and knees"
