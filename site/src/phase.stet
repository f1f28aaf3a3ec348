// Where a round has got to. Views ask this, and don't each work it out from the Board.
import ../../share/step { Step }
import ../../src/rounds { Board }

pub type Phase =
  | taking(Step)  // The round is waiting for this step, which can be taken now.
  | reading       // The pick is next, but has to wait until the reading time is over.
  | stuck         // Every prompt in the running has been flagged.
  | called_off
  | won

pub fn phase_of(board: Board) -> Phase {
  if board.is_called_off { return :called_off }
  step = board.due else return :won
  if board.is_stuck { return :stuck }
  if step is :pick and board.is_reading { :reading } else { :taking(step) }
}
