// The terms in which Game's claims describe turns and rounds. None of this runs.
part of game

// What's true of a new game, and after each move or departure.
spec fn Game.is_in_order(self) -> Bool {
  has_turn_to_come = match @phase {
    :drafting => @giants.size >= 2 and @giants.any(giant => giant.hand.size < 3)
    :throwing => @giants.size >= 2 and @giants.any(giant => giant.hand.size == 3)
    :over => false
  }

  @round <= @last_round and @has_dice_in_order() and (has_turn_to_come or @phase is :over)
}

// The hands are as turns taken in order would leave them, and the roll can't run out.
spec fn Game.has_dice_in_order(self) -> Bool {
  match @phase {
    :drafting =>
      are_drafting_in_turn(@giants) and @roll.size > @giants.sum(giant => 3 - giant.hand.size)
    :throwing => are_throwing_in_turn(@giants)
    :over => true
  }
}

// An earlier giant has as many dice as a later one, or one more.
spec fn are_drafting_in_turn(giants: [Giant]) -> Bool {
  every place, giant in giants {
    giant.hand.size <= 3
      and every earlier in 0..place { 0 <= giants[earlier].hand.size - giant.hand.size <= 1 }
  }
}

// A giant has all three dice, unless they and everyone before them have thrown.
spec fn are_throwing_in_turn(giants: [Giant]) -> Bool {
  every place, giant in giants {
    giant.hand.size == 3 or every earlier in 0..=place { giants[earlier].hand.size == 0 }
  }
}

// The giant has thrown in the last round.
spec fn Game.has_finished(self, giant: Giant) -> Bool {
  @round == @last_round and @phase is not :drafting and giant.hand.size == 0
}

// The picks and throws that are still to come, if nobody leaves.
spec fn Game.moves_left(self) -> Int { @moves_left_for(@giants) }

spec fn Game.moves_left_for(self, giants: [Giant]) -> Int {
  in_later_rounds = 4 * giants.size * (@last_round - @round)
  match @phase {
    :drafting => in_later_rounds + giants.sum(giant => 3 - giant.hand.size) + giants.size
    :throwing => in_later_rounds + giants.count(giant => giant.hand.size > 0)
    :over => 0
  }
}

// A game goes on until no moves are left, and till then the mover has a die to take or three to
// throw.
pub proof fn is_never_stuck(game: Game) {
  require game.is_in_order()
  claim (game.moves_left() > 0) == (game.phase is not :over)
  claim if game.phase is :drafting { game.mover() is not none and game.roll.size >= 2 }
  claim if game.phase is :throwing { game.mover() is some(mover) and mover.hand.size == 3 }
}

// `stayers` are the giants from `before` who haven't left.
spec fn Game.follows_order_of(self, before: Game, stayers: [Giant]) -> Bool {
  is_new_round = @round != before.round
  shift = if is_new_round and stayers.first()?.shore == before.leader { 1 } else { 0 }
  @giants.size == stayers.size and every place, giant in @giants {
    giant.shore == stayers[if place + shift < stayers.size { place + shift } else { 0 }].shore
  }
}

spec fn Game.is_at_start_of_round(self) -> Bool {
  @phase is :drafting
    and @leader is none
    and @roll.size == 3 * @giants.size + 1
    and every giant in @giants { giant.hand.is_empty() }
}
