// How a computer giant chooses its moves. It draws no random numbers, so it leaves a game's seas
// and dice as a person would.
import ./flight { Die, Throw }
import ./game { Game }
import ./hint

pub type Level = easy | hard

pub type Move = draft(Die) | throw(Throw)

// The move that a computer giant would make in the mover's seat.
pub fn choose_move(level: Level, state: Game) -> Move {
  mover = state.mover() else panic("a finished game has no moves")
  if state.phase is :throwing { return :throw(hint.throws(state.sea, mover)[0].throw) }

  match level {
    :easy => :draft(state.roll.min() else panic("a roll always has a spare die"))
    :hard => :draft(hint.picks(state.sea, mover, state.roll)[0].die)
  }
}
