// Which notices there are, and which take the place of others.
import ./notice_words { PressCost }
import ./rules/poses { Pose }

const most_notices = 3

// A press's notice keeps its cost and not its words, since the next press adds to it.
pub type News = reroute(Text) | press(PressCost)

pub data Notice { key id: Int, news: News }

pub fn Notice.text(self) -> Text {
  match @news {
    :reroute(text) => text
    :press(cost) => notice_words.of_press(cost)
  }
}

// The notices that are showing, or waiting for a question to close, oldest first.
pub type Notices { pub readonly all: List<Notice> = [], next_id: Int = 0 }
  // Presses share one notice.
  claim @all.count(notice => notice.news is :press(_)) <= 1

pub fn Notices.new() -> Notices { Notices {} }

pub fn Notices.add_reroute(edit self, text: Str) { @add(:reroute(text)) }

// It takes the place of an earlier press's notice, whose cuts it names first.
pub fn Notices.add_press(edit self, cost: PressCost) {
  var cuts = List<Pose>()
  for notice in @all {
    if notice.news is :press(earlier) { cuts.extend(earlier.cuts) }
  }

  @all.retain(notice => notice.news is :reroute(_))
  @add(:press(PressCost { ..cost, cuts: cuts + cost.cuts }))
}

fn Notices.add(edit self, take news: News) {
  proved require news is :reroute(_) or @all.all(notice => notice.news is :reroute(_))

  if @all.size == most_notices { _ = @all.remove(0) }
  @all.push(Notice { id: @next_id, news })
  @next_id += 1
}

pub fn Notices.remove(edit self, id: Int) { @all.retain(notice => notice.id != id) }

pub fn Notices.clear(edit self) { @all.clear() }
