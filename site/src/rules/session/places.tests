fn Session.offered(self) -> List<Text> {
  @places().map(place => @position_at(place)?.title() else "not started")
}

test "the places go back as far as the last stretch, or else to before the start" {
  session = session_of([:mountain, :upward_reach, :plank])
  expect session.offered() == ["not started", "Mountain"]
  expect session.after(3).offered() == ["not started", "Mountain"]
  expect session.after(4).offered() == ["Mountain", "Upward reach"]
  expect session.after(13).offered() == ["Upward reach", "Forward fold", "Downward dog", "Plank"]
}

test "a position that she comes back through is offered once" {
  var session = session_of([:flamingo, :puppy, :standing_twist]).after(13)
  expect session.offered() == ["Flamingo, right", "Mountain", "Tall kneel"]
  session.decline(:puppy)
  expect session.after(2).offered() == ["Flamingo, right", "Tall kneel", "Mountain"]
}

test "a position that she stays in for the next step is offered once, as the usual place" {
  var session = session_of([:upward_reach, :down_dog]).after(6)
  session.decline(:down_dog)
  expect session.ahead() == ["Forward fold 3"]
  expect session.offered() == ["Upward reach", "Forward fold"]
  expect session.places()[1] == :earlier(1) and session.after(1).places()[1] == :current
}
