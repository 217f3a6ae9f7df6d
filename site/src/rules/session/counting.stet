// Counts the breaths, and says how far along she is.
part of session

pub fn Session.previous(self) -> Step? { @steps.get(@at - 1) }

pub fn Session.current(self) -> Step? { @steps.get(@at) }

pub fn Session.is_holding(self) -> Bool { @breath > 0 }

pub fn Session.is_at_stretch(self) -> Bool { @current()?.is_stretch() == true }

// The stretch that she's in, or on her way to.
pub fn Session.next_stretch(self) -> Step? {
  claim result == stretches_in(@steps[@at..]).first()
  claim if @is_at_stretch() { result == @current() }

  @steps[@at..].filter(step => step.is_stretch()).first()
}

// The breaths that she has finished in the stretch that she's in, or on her way to.
pub fn Session.finished(self) -> Int {
  if @is_holding() and @is_at_stretch() { @breath - 1 } else { @carried }
}

// The breath at which the current step's count begins.
pub fn Session.first_breath(self) -> Int {
  if @is_at_stretch() { @carried + 1 } else { 1 }
}

pub fn Session.is_over(self) -> Bool { @at == @steps.size }

pub fn Session.is_at_gap(self) -> Bool {
  // She's never led through a movement that isn't listed.
  claim if not @is_holding() and @previous() is some(from) and @current() is some(to) {
    result == not leads_to(from.position, to.position)
  }

  not @is_holding() and has_gap_before(@steps, @at)
}

// The position that the figure is shown moving out of. With none, it simply appears in the current
// pose, since a movement made up for a gap or a side roll could show weight on anything.
pub fn Session.shown_leaving(self) -> Position? {
  claim if result is some(from) {
    @current() is some(step)
      and leads_to(from, step.position)
      and every joint in @limits.sore { not loads(from.pose).has(joint) }
  }

  // With a sore back, she's never shown curling up to sitting or rolling down from it.
  claim if @limits.sore.has(:back) and result is some(from) and @current() is some(step) {
    not lies_down(from.pose, step.pose()) and not sits_up(from.pose, step.pose())
  }

  (from, to) = ((try @previous()).position, (try @current()).position)
  if has_gap_before(@steps, @at) or not @limits.spares(from.pose) { return none }
  if @limits.needs_side_roll(from.pose, to.pose) { return none }
  from
}

// Moves on by one breath. The movement into a pose takes one, which isn't counted toward the pose.
pub fn Session.breathe(edit self) {
  claim @steps == old @steps and @limits == old @limits and @asked_for == old @asked_for
  claim @allowance == old @allowance and @cut == old @cut

  // What's spent comes out of what's left, so only a reroute can make a session run over.
  claim if not old @is_over() {
    @breaths_left() == old @breaths_left() - 1
      and @spent == old @spent + if old @is_at_gap() { 0 } else { 1 }
  }

  // No breath is skipped, and a step ends only once all of its breaths have been counted.
  claim match old @current() {
    none => identical(self, old self)
    some(step) if old @breath == step.breaths => @at == old @at + 1
      and @breath == 0
      and @held == old @held + if step.is_stretch() { [(step, Int(step.breaths))] } else { [] }
    some(step) => @at == old @at
      and @held == old @held
      and @carried == old @carried
      and @breath == 1 + if old @breath == 0 and step.is_stretch() { @carried } else { old @breath }
  }

  claim tally(self)
    == tally(old self) + if old @is_holding() and old @is_at_stretch() { 1 } else { 0 }

  step = @current() else return

  // She isn't led across a gap, but waited for.
  if not @is_at_gap() { @spent += 1 }
  if not @is_holding() {
    @breath = @first_breath()
  } else if @breath < step.breaths {
    @breath += 1
  } else {
    if step.is_stretch() {
      @held.push((step, @breath))
      @carried = 0
    }

    @at += 1
    @breath = 0
  }
}

// The breaths to the end, with this one and those for the movements.
pub fn Session.breaths_left(self) -> Int {
  to_skip = if @is_holding() and @is_at_stretch() { 0 } else { @carried }
  length(@steps[@at..]) - @breath - to_skip
}

// All the breaths that have been counted toward stretches so far.
pub spec fn tally(session: Session) -> Int { session.held.sum(line => line.1) + session.finished() }
