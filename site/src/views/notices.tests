// Which notices the page shows, when and where.
import test_tabs { BrowserTab, css, open_blank_tab, open_tab, wait }
import ../helpers {
  Saved, begin, begin_with, breathe, breathe_until, holds, notice_box, notices, now, own_sequence,
  route, save,
}
import ../notice_words
import ../rules/limits { Limits }
import ../rules/poses { Joint, Pose }
import ../rules/sequences { Stretch }
import ../rules/session { Session }

with test_tabs

test "a reroute's notice names the first two changes, and counts the rest" {
  tab = begin_with([], after_breaths: 1)
  expect now(tab) == "Upward reach: Breath 1 of 3"
  for label in ["Something’s sore", "Knees", "Find another way"] { tab.click(label) }
  expect notices(tab) == [
    "Going on from Upward reach. One-knee hug in place of Low lunge. Knee hug in place of Cat and cow. 1 more change further on.",
  ]
}

test "she's told when a stand-in goes because the way to it has gone" {
  tab = begin_with(
    ["Elbows"] + own_sequence(["Lying, knees up", "Cobra"]),
    sound: :chimes,
    after_breaths: 1,
  )
  tab.click("Leave out Sitting, knees up")
  tab.click("Find another way")
  expect notices(tab) == ["Going on from Lying, knees up."]
  tab.click("Leave out Long sit")
  tab.click("Find another way")
  expect notices(tab)[0].contains("Seated cactus no longer stands in for Cobra.")
  expect route(tab) == ["Lying, knees up"]
}

test "she's told what a press cuts, and when it runs over" {
  set_time_limit(120s)
  tab = begin_with(["Tired legs"], minutes: 5, after_breaths: 29)
  expect now(tab) == "Butterfly: Breath 1 of 4"
  tab.click("Stay longer")
  expect notices(tab) == ["Lying leg stretch is left out, for time."]
  expect holds(tab) == ["Butterfly 6", "Bridge 6", "Deep rest 11"]

  // The last ten of her 60 breaths are left.
  breathe(50 - 29)
  expect now(tab) == "Deep rest: Breath 2 of 11"
  tab.click("Stay longer")
  expect now(tab) == "Deep rest: Breath 2 of 13"
    and notices(tab) == ["This runs about 1 minute over."]
}

test "the minutes over are at the pace that she has now" {
  set_time_limit(120s)
  tab = begin_with(["Tired legs"], minutes: 5, after_breaths: 59)
  for label in ["Something’s sore", "Wrists", "In Bridge", "I never went in", "Find another way"] {
    tab.click(label)
  }

  wait(2s)
  breathe(2)
  tab.type("Seconds a breath", "10")

  // It's seven breaths over, which would be 35 seconds at the pace that she began with.
  for label in ["Something’s sore", "Elbows", "In Bridge", "Find another way"] { tab.click(label) }
  expect notices(tab) == ["Going on from Bridge. This runs about 2 minutes over."]
}

test "presses share one notice, which keeps each cut and has the latest overrun" {
  set_time_limit(120s)
  tab = begin_with(["Tired legs"], minutes: 5)
  breathe_until(tab, "Pigeon, left: Breath 2 of 5")
  cuts = ["Lying leg stretch", "Butterfly", "Bridge"]
    .map(pose => "{pose} is left out, for time.")
    .join(" ")
  for _ in 0..8 { tab.click("Stay longer") }
  expect now(tab) == "Pigeon, left: Breath 2 of 21"
  expect notices(tab) == ["{cuts} This runs about 1 minute over."]
  for _ in 0..4 { tab.click("Stay longer") }
  expect now(tab) == "Pigeon, left: Breath 2 of 29"
  expect notices(tab) == ["{cuts} This runs about 2 minutes over."]
}

test "a cut whose notice has gone isn't named again" {
  set_time_limit(120s)
  tab = begin_with(["Tired legs"], minutes: 5)
  breathe_until(tab, "Butterfly: Breath 1 of 4")
  tab.click("Stay longer")
  breathe_until(tab, "Deep rest: Breath 2 of 11")
  for _ in 0..3 { tab.click("Stay longer") }
  expect now(tab) == "Deep rest: Breath 2 of 17"
  expect notices(tab) == ["This runs about 1 minute over."]
}

test "a question clears the notices, and one that arrives meanwhile waits until it closes" {
  set_time_limit(120s)
  tab = begin_with([])
  tab.resize(667, 375)
  breathe(1)
  for label in ["Something’s sore", "Wrists", "Find another way"] { tab.click(label) }
  wait(1s)
  expect notices(tab).size == 1
  tab.click("Something’s sore")
  expect notices(tab) == []
  tab.tap("Neck")
  expect tab.is_checked("Neck")
  open_tab("/").click("Knees")
  expect tab.is_checked("Knees") and notices(tab) == []
  tab.click("Never mind")
  expect notices(tab).size == 1
    and notices(tab)[0]
      .starts_with("Going on from Upward reach. One-knee hug in place of Low lunge.")
}

test "if another tab's mark ends the session while a question is open, its notice shows" {
  tab = begin_with(own_sequence(["Lying twist"]))
  breathe(1)
  tab.click("Something’s sore")
  open_tab("/").click("Lower back")
  expect tab.is_visible("Done") and notices(tab).size == 1
  tab.click("Done")
  expect notices(tab) == []
}

test "a notice that's waiting doesn't outlast the session" {
  (answer, shown) = each(("Keep going", 1), ("End it", 0))
  tab = begin_with([])
  tab.click("End")
  open_tab("/").click("Wrists")
  tab.click(answer)
  expect notices(tab).size == shown
}

// The longest notice, at a gap, which has the longest instruction.
fn rerouted_on_screen(width: Int, height: Int) -> BrowserTab {
  tab = open_tab("/")
  tab.resize(width, height)
  begin(tab)
  for label in ["Something’s sore", "Ankles", "In Upward reach", "Find another way"] {
    tab.click(label)
  }

  wait(1s)
  tab
}

fn is_under_notice(tab: BrowserTab, part: Str) -> Bool {
  (notice, box) = (tab.bounding_box(css(notice_box)), tab.bounding_box(css(part)))
  notice.x < box.x + box.width
    and box.x < notice.x + notice.width
    and notice.y < box.y + box.height
    and box.y < notice.y + notice.height
}

test "on a phone that's on its side, she can read the new pose, and nothing runs off the edge" {
  set_time_limit(120s)
  tab = rerouted_on_screen(667, 375)
  expect (is_under_notice(tab, "h1"), tab.overflows_horizontally(css("html"))) == (false, false)
}

test "no screen is too narrow, or has the notice over the words that lead her" {
  set_time_limit(120s)
  (width, height) = each((360, 700), (844, 390), (768, 1024), (800, 1280), (1366, 600))
  tab = rerouted_on_screen(width, height)
  expect not is_under_notice(tab, ".lead") and not tab.overflows_horizontally(css("html"))
}

type Presses = Int where 1 <= it <= 4
type Seconds = Int where 1 <= it <= 10

table Asking | opener: Str        | closer: Str {
  decline    | "Not this pose"    | "Never mind"
  sore       | "Something’s sore" | "Never mind"
  end        | "End"              | "Keep going"
}

// While a question is open, `ask` closes it, and she can't press or dismiss.
type Deed = press(Presses) | ask(Asking) | mark_elsewhere | dismiss | pass(Seconds)

// A notice as the model has it. Only a press's has cuts.
data Due { text: Text, cuts: List<Text>? = none, seconds_left: Int = 9 }

// It takes 16 of her 18 breaths, so a few presses cut two stretches and then run over.
const short_sequence = [Pose.upward_reach, :chest_opener, :forward_fold, :mountain].map(
  pose => Stretch { pose, breaths: 3 }
)

fn short_session(sore: [Joint]) -> Saved {
  Saved {
    sequence: "own",
    own: short_sequence,
    sore: sore.list(),
    sound: "silent",
    seconds_a_breath: 10,
    minutes_free: 3,
  }
}

fn after_a_press(due: [Due], before: Session, after: Session) -> List<Due> {
  cuts = after.asked_for
    .filter(stretch => after.cut.has(stretch.pose) and not before.cut.has(stretch.pose))
    .map(stretch => "{stretch.pose.title} is left out, for time.")
  minutes = after.overrun().ceil_div(6).with_noun("minute", "minutes")
  overrun: List<Text> = if after.overrun() > 0 { ["This runs about {minutes} over."] } else { [] }
  if cuts.is_empty() and overrun.is_empty() { return due.list() }
  all_cuts = due.flat_map(old_one => old_one.cuts else []) + cuts
  [Due { text: (all_cuts + overrun).join(" "), cuts: all_cuts }] + due.filter(it => it.cuts is none)
}

test "whatever she does, the notices are those of a plain model" (deeds: List<Deed>) {
  set_time_limit(120s)
  tab = open_blank_tab()
  save(tab, short_session([]))
  tab.visit("/")
  begin(tab)
  wait(10s)
  tab.click("Pause")
  var model = Session(short_sequence, [], 18)
  model.breathe()
  var due = List<Due>(), open: Asking? = none
  for deed in deeds.first_items(16) {
    match deed {
      :press(times) => {
        for _ in 0..times {
          if open is not none or not model.can_stay_longer() { break }
          tab.click("Stay longer")
          before = copy model
          model.stay_longer()
          due = after_a_press(due, before, model)
        }
      }
      :ask(asking) => {
        tab.click(open?.closer else asking.opener)
        if open is none { due = [] }
        open = if open is none { asking } else { none }
      }
      :mark_elsewhere => {
        joint = Joint.all.first_where(it => not model.limits.sore.has(it)) else continue
        save(tab, short_session(model.limits.sore + [joint]))
        before = copy model
        model.rule_out(Limits { sore: [joint] }, model.place())
        minutes_over = model.overrun().ceil_div(6)
        due.insert(0, Due {
          text: notice_words.of_reroute(before, model, before.place(), minutes_over),
        })
      }
      :dismiss => {
        if open is not none or due.is_empty() { continue }
        tab.press_in(css("{notice_box}:first-child [aria-label=Dismiss]"), "enter")
        _ = due.remove(0)

        // The toasts stay while she's among them, and then have their whole time again.
        for edit it in due { it.seconds_left = 9 }
      }
      :pass(seconds) => {
        wait(1s * seconds)
        if open is none {
          for edit it in due { it.seconds_left -= seconds }
        }
      }
    }

    due = due.filter(it => it.seconds_left > 0).first_items(3).list()
    if model.is_over() { open = none }
    expect notices(tab) == if open is none { due.map(it => it.text) } else { [] }
    if model.is_over() { break }
  }
}
