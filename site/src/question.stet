// What she has been asked to confirm. The clock and the notices wait for her answer.
import ./notice_board
import ./rules/poses { Pose }

pub type Question = decline(Pose) | sore | end

pub var open: Question? = none

// It clears the notices, so that none hides part of the question.
pub fn ask(asked: Question) {
  @open = asked
  notice_board.clear()
}

pub fn close() { @open = none }
