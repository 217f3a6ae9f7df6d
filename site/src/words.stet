// Phrases that several views share.
import ./rules/poses { Joint }

pub fn joined(items: [Text]) -> Text {
  if items.size < 2 { return items.join("") }
  "{items[..items.size - 1].join(", ")} and {items[items.size - 1]}"
}

pub fn joints(all: [Joint]) -> Text { joined(all.map(joint => joint.label.lower_ascii())) }

expect joints([:knees]) == "knees"
expect joints([:wrists, :back, :knees]) == "wrists, lower back and knees"
