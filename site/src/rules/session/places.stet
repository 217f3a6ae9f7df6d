// Where she can say that she is, since the page can't see her.
part of session

// Which step she is actually in. One back from the first step means that she hasn't started.
pub type Place = earlier(steps_back: Size) | current

// Where she is if she has kept up. Until a movement is over, she's still in the step before it.
pub fn Session.place(self) -> Place {
  if @is_holding() { :current } else { :earlier(1) }
}

// How many steps she has got into, if that's where she is.
pub fn Session.entered(self, place: Place) -> Int {
  match place {
    :earlier(steps_back) => @at + 1 - steps_back
    :current => if @is_over() { @at } else { @at + 1 }
  }
}

// It's none if she hasn't started.
pub fn Session.position_at(self, place: Place) -> Position? {
  @steps.get(@entered(place) - 1)?.position
}

// The places that she can say she's in, in the order of the route.
pub fn Session.places(self) -> List<Place> {
  // She may have stopped following anywhere since the last stretch.
  claim every i, step in @steps {
    if i <= @at and only_connects(@steps, i + 1, @at) {
      any place in result { @position_at(place) == step.position }
    }
  }

  claim result.has(@place()) and every place in result { can_be_in(self, place) }
  claim are_in_order_and_distinct(self, result)

  // A position that comes twice stands for its later step, unless the earlier is her usual place.
  var places: List<Place> = [@place()]
  if @position_at(:current) != @position_at(@place()) { places.push(:current) }
  for steps_back in 1..=max(@at, 1) {
    invariant places.has(@place()) and only_connects(@steps, @at + 1 - steps_back, @at)
    invariant every other in places {
      can_be_in(self, other) and (other == @place() or @entered(other) > @at + 1 - steps_back)
    }

    invariant every i, step in @steps {
      if @at - steps_back < i <= @at {
        any other in places { @position_at(other) == step.position }
      }
    }

    place = Place.earlier(steps_back)
    if places.all(other => @position_at(other) != @position_at(place)) { places.insert(0, place) }
    if @steps.get(@at - steps_back)?.is_stretch() == true { break }
  }

  places
}

pub spec fn are_in_order_and_distinct(session: Session, places: [Place]) -> Bool {
  every later in 0..places.size {
    every i in 0..later {
      session.entered(places[i]) < session.entered(places[later])
        and session.position_at(places[i]) != session.position_at(places[later])
    }
  }
}

// She can't go back past a stretch.
pub spec fn can_be_in(session: Session, place: Place) -> Bool {
  :earlier(steps_back) = place else return true
  1 <= steps_back <= max(session.at, 1)
    and only_connects(session.steps, session.at + 1 - steps_back, session.at)
}

pub spec fn only_connects(steps: [Step], from: Int, to: Int) -> Bool {
  every i, step in steps { not (from <= i < to and step.is_stretch()) }
}
