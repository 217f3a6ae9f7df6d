// What she has chosen, which the browser keeps from one evening to the next.
import json { Json }
import storage
import extra/sortable
import ./rules/poses { Joint, Pose }
import ./rules/sequences { Sequence, Stretch }
import ./rules/session { Session }
import ./rules/steps { Breaths }

pub const fewest_minutes = 3
pub const most_minutes = 30

pub type Pace = Int where 4 <= it <= 10
pub type Minutes = Int where fewest_minutes <= it <= most_minutes

pub table Sound | label: Str {
  silent        | "Silent"
  chimes        | "Chimes"
  voice         | "Voice"
}

Sound is Json

data Choices {
  sequence: Sequence = :unwind,
  sore: List<Joint> = [],
  seconds_a_breath: Pace = 5,
  sound: Sound = :chimes,
  own: List<Stretch> = [],
  // With none, the sequence is done as written.
  minutes_free: Minutes? = none,
} where every stretch in own { own.count(other => other.pose == stretch.pose) == 1 }

Choices is Json

live saved = storage.slot("choices", Choices {})

pub live sequence = @saved.value.sequence
pub live sore = Joint.all.filter(joint => @saved.value.sore.has(joint))
pub live seconds_a_breath = @saved.value.seconds_a_breath
pub live sound = @saved.value.sound
pub live own = @saved.value.own
pub live minutes_free = @saved.value.minutes_free
pub live stretches = if @sequence == :own { @own } else { @sequence.stretches() }

live allowance = @minutes_free.map(free => free * 60 / @seconds_a_breath)

// The preview shows this very session, so it can't differ from the one that begins.
pub live planned = Session(@stretches, @sore, @allowance)

pub fn choose(chosen: Sequence) { @saved.change(it => it.sequence = chosen) }

pub fn set_pace(seconds: Pace) { @saved.change(it => it.seconds_a_breath = seconds) }

pub fn set_minutes_free(chosen: Minutes?) { @saved.change(it => it.minutes_free = chosen) }

pub fn set_sound(chosen: Sound) { @saved.change(it => it.sound = chosen) }

pub fn mark(joint: Joint, is_sore: Bool) {
  @saved.change(it => {
    it.sore.retain(other => other != joint)
    if is_sore { it.sore.push(joint) }
  })
}

pub fn add(pose: Pose) {
  @saved.change(it => {
    if it.own.all(stretch => stretch.pose != pose) { it.own.push(Stretch { pose, breaths: 5 }) }
  })
}

pub fn remove(pose: Pose) {
  @saved.change(it => it.own.retain(stretch => stretch.pose != pose))
}

pub fn set_breaths(pose: Pose, breaths: Breaths) {
  @saved.change(it => {
    it.own =
      it.own.map(stretch => if stretch.pose == pose { Stretch { pose, breaths } } else { stretch })
  })
}

pub fn reorder(move: sortable.Move<Pose>) {
  @saved.change(it => move.apply(edit it.own, stretch => stretch.pose))
}

// Rounds up, so that only a session that's over has no minutes left.
pub fn minutes(breaths: Int) -> Int { (breaths * @seconds_a_breath).ceil_div(60) }
