// How a computer giant chooses its moves. It draws no random numbers, so it leaves a game's seas
// and dice as a person would.
import ./game { Game, Move }
import ./hint

pub type Level = easy | hard

// The move that a computer giant would make in the mover's seat.
pub fn choose_move(level: Level, state: Game) -> Move {
  // These are what Game.draft and Game.throw_stone ask of the mover.
  claim if result is :draft(die) { state.phase is :drafting and state.roll.has(die) }
  claim if result is :throw(throw) {
    state.phase is :throwing
      and state.mover() is some(giant)
      and giant.hand.sorted() == throw.dice().sorted()
  }

  mover = state.mover() else panic("a finished game has no moves")
  if state.phase is :throwing { return :throw(hint.throws(state.sea, mover)[0].throw) }

  match level {
    :easy => :draft(state.roll.min() else panic("a roll always has a spare die"))
    :hard => :draft(hint.picks(state.sea, mover, state.roll)[0].die)
  }
}
