// One game, from the first roll to the final scores. In each round the giants take turns to draft
// three dice from a common roll, and then each throws a stone with them.
part turns

import random { Rng }
import ./flight { Die, Throw }
import ./grid { Shore }
import ./outcome { Outcome }
import ./sea { Sea }

pub const min_giants = 2
pub const max_giants = 5
const hand_size = 3

pub data Giant { name: Text, shore: Shore, hand: List<Die> = [], score: Int = 0 }

pub type Phase = drafting | throwing | over

// What a giant does with a turn, whether a person typed it or a computer giant chose it.
pub type Move = draft(Die) | throw(Throw)

pub table IllegalMove | reason: Str {
  not_your_turn       | "it isn't your turn."
  draft_is_over       | "the draft is over, and it's time to throw."
  not_in_roll         | "that die isn't in the roll."
  still_drafting      | "nobody throws until everyone has three dice."
  not_your_dice       | "you have to throw the three dice that you hold, in any order."
}

pub type Game {
  pub readonly sea: Sea,
  pub readonly giants: List<Giant>,  // in this round's order of play
  pub readonly roll: List<Die>,      // the dice that nobody has taken
  pub readonly phase: Phase = :drafting,
  pub readonly round: Int = 1,
  pub readonly last_round: Int,
  leader: Shore? = none,  // where this round's first pick was made from, once it has been
  rng: Rng,
}
  // No two giants share a shore.
  claim every shore: Shore { @giants.count(giant => giant.shore == shore) <= 1 }

  // Only a throw changes the sea.
  claim every method except [throw_stone] { @sea == old @sea }

  // Once a giant has finished, nothing takes them out of the game or changes their score.
  claim every pub method {
    every giant in old @giants {
      if (old self).has_finished(giant) { @giants.has(giant) and @has_finished(giant) }
    }
  }

  // Rounds go by one at a time, each with a roll for the giants who are still there.
  claim every pub method {
    @last_round == old @last_round
      and (@round == old @round or (@round == old @round + 1 and @is_at_start_of_round()))
  }

  // A game stays in order. That can't be said of every Game, since `advance` is given one that
  // isn't.
  claim every pub method {
    if (old self).is_in_order() { @is_in_order() }
  }

  // The order of play changes only with the round, when the lead passes to the next giant.
  claim every pub method except [withdraw] { @follows_order_of(old self, old @giants) }

  // A round keeps its leader, who never starts the next one too.
  claim every pub method except [draft] {
    if @round == old @round {
      @leader == old @leader
    } else {
      @giants.first()?.shore != old @leader
    }
  }

// The giants are spread around the sea as evenly as they can be.
fn shores_for(giant_count: Int) -> List<Shore> {
  claim if 2 <= giant_count <= 5 { result.size == giant_count and is_spread_clockwise(result) }

  match giant_count {
    2 => [:north, :south]
    3 => [:north, :south_east, :south_west]
    4 => [:north_east, :south_east, :south_west, :north_west]
    else => [:north, :north_east, :south_east, :south_west, :north_west]
  }
}

// The shores go once around the sea, and no gap between giants is two shores wider than another.
spec fn is_spread_clockwise(shores: [Shore]) -> Bool {
  gaps = range_list(0, shores.size)
    .map(at => (Int(shores[(at + 1) % shores.size]) - Int(shores[at])).floor_mod(6))
  gaps.sum() == 6 and gaps.all(gap => gaps.all(other => gap <= other + 1))
}

// Every giant leads equally often, and about the same number of stones are thrown in any game.
table rounds_for(giant_count: Int) -> Int {
  2    => 12
  3    => 9
  4    => 8
  else => 5
}

// There's one spare die, so that even the last pick is a choice.
fn roll_dice(giant_count: Size, edit rng: Rng) -> List<Die> {
  claim result.size == 3 * giant_count + 1

  var roll = List<Die>()
  for _ in 0..giant_count * hand_size + 1 { roll.push(rng.between(1, 6)) }
  roll.sorted()
}

pub fn Game.new(names: [Text], seed: u64) -> Game {
  require min_giants <= names.size <= max_giants
  claim 2 <= result.giants.size <= 5 and result.giants.size == names.size
  claim every place, giant in result.giants {
    giant.name == names[place] and giant.shore == shores_for(names.size)[place] and giant.score == 0
  }

  claim result.round == 1 and result.is_at_start_of_round() and result.is_in_order()

  // The rounds can be shared out equally among the leaders.
  claim result.last_round % names.size == 0
  claim result.last_round == [12, 9, 8, 5][names.size - 2]

  var rng = random.new(seed)
  shores = shores_for(names.size)
  giants = List.filled_by(names.size, place => Giant { name: names[place], shore: shores[place] })
  sea = Sea(edit rng)
  roll = roll_dice(names.size, edit rng)
  Game { sea, giants, roll, last_round: rounds_for(names.size), rng }
}

// The mover's place in this round's order of play, which is their index in `giants`.
fn Game.place_to_move(self) -> Size? {
  claim if @is_in_order() { (result is none) == (@phase is :over) }

  // It's the first giant with the fewest dice in a draft, and then the first who has yet to throw.
  claim if result is some(place) {
    held = @giants[place].hand.size
    match @phase {
      :drafting => @giants.all(giant => giant.hand.size >= held)
        and @giants[..place].all(giant => giant.hand.size > held)
      :throwing => held > 0 and @giants[..place].all(giant => giant.hand.size == 0)
      :over => false
    }
  }

  match @phase {
    :drafting => @giants.find_min_by(giant => giant.hand.size)
    :throwing => @giants.find_where(giant => not giant.hand.is_empty())
    :over => none
  }
}

// The giant whose turn it is, or none once the game is over.
pub fn Game.mover(self) -> read Giant? {
  claim if @place_to_move() is some(place) { result == @giants[place] } else { result is none }

  @giants[try @place_to_move()]
}

// Fails unless it's this giant's turn.
fn Game.place_for_move(self, name: Str) -> Size {
  place = @place_to_move() else fail IllegalMove.not_your_turn
  if @giants[place].name != name { fail IllegalMove.not_your_turn }
  place
}

pub fn Game.draft(edit self, name: Str, die: Die) {
  claim succeeds
    == (old @phase is :drafting and (old self).mover()?.name == name and (old @roll).has(die))
  claim if fails { identical(self, old self) }

  // The die leaves the roll for the mover's hand, and nothing else about any giant changes.
  claim if succeeds { is_permutation(@roll + [die], old @roll) }
  claim @giants.size == old @giants.size
  claim if succeeds {
    every place, giant in old @giants {
      after = @giants[place]
      after == Giant { ..giant, hand: after.hand }
        and after.hand
          == if (old self).place_to_move() == place { giant.hand + [die] } else { giant.hand }
    }
  }

  claim if succeeds and (old self).is_in_order() { @moves_left() == (old self).moves_left() - 1 }

  // Whoever makes a round's first pick is its leader.
  claim if succeeds {
    @leader == if old @leader is none { (old self).mover()?.shore } else { old @leader }
  }

  // The turn passes to the next giant, and from the last back to the first.
  claim if succeeds and (old self).is_in_order() and (old self).place_to_move() is some(place) {
    @place_to_move() == if place + 1 < @giants.size { place + 1 } else { 0 }
  }

  place = @place_for_move(name)
  if @phase is not :drafting { fail IllegalMove.draft_is_over }
  at = @roll.find(die) else fail IllegalMove.not_in_roll

  // Those before the mover have had one more pick than the rest.
  prove if @is_in_order() {
    every other, giant in @giants {
      giant.hand.size == @giants[place].hand.size + Int(other < place)
    }
  }

  if @leader is none { @leader = @giants[place].shore }
  @giants[place].hand.push(@roll.remove(at))
  @advance()
}

// What a throw would do on the sea as it is now. It may be of any dice, and out of turn.
pub fn Game.preview(self, name: Str, throw: Throw) -> Outcome {
  claim any giant in @giants {
    giant.name == name and result == Outcome(@sea, giant.shore, throw)
  }

  Outcome(@sea, @giant(name).shore, throw)
}

pub fn Game.giant(self, name: Str) -> read Giant {
  @giants.first_where(giant => giant.name == name) else panic("that giant isn't in this game")
}

pub fn Game.throw_stone(edit self, name: Str, throw: Throw) -> Outcome {
  claim succeeds
    == (old @phase is :throwing
      and (old self).mover() is some(mover)
      and mover.name == name
      and mover.hand.sorted() == throw.dice().sorted())
  claim if fails { identical(self, old self) }

  // The throw is its preview, and it adds just its own stone to the sea.
  claim if succeeds { result == (old self).preview(name, throw) }
  claim if succeeds {
    @sea.stones
      == if result.resting_place() is some(cell) {
        old @sea.stones + [cell]
      } else {
        old @sea.stones
      }
  }

  // The buoys that it rang move, and no others.
  claim if succeeds {
    @sea.buoys.size == old @sea.buoys.size and every index, buoy in old @sea.buoys {
      (@sea.buoys[index] != buoy) == result.rung_buoys().has(buoy)
    }
  }

  // The thrower spends their dice and gains the throw's points, and no other giant changes.
  claim @giants.size == old @giants.size
  claim if succeeds {
    every place, before in old @giants {
      if (old self).place_to_move() == place {
        any after in @giants {
          after == Giant { ..before, hand: [], score: after.score }
            and after.score == before.score + result.points()
        }
      } else {
        @giants.has(before)
      }
    }
  }

  claim if succeeds and (old self).is_in_order() { @moves_left() == (old self).moves_left() - 1 }

  // A throw in the last round finishes its giant.
  claim if succeeds and old @round == @last_round {
    any giant in @giants { giant.name == name and @has_finished(giant) }
  }

  // The turn passes to the next giant, and the last one's throw ends the round.
  claim if succeeds and (old self).is_in_order() and (old self).place_to_move() is some(place) {
    if place + 1 < @giants.size {
      @phase is :throwing and @place_to_move() == place + 1
    } else if old @round < @last_round {
      @round == old @round + 1
    } else {
      @phase is :over
    }
  }

  place = @place_for_move(name)
  if @phase is not :throwing { fail IllegalMove.still_drafting }
  if @giants[place].hand.sorted() != throw.dice().sorted() { fail IllegalMove.not_your_dice }

  thrown = @preview(name, throw)
  @giants[place].hand.clear()
  @giants[place].score += thrown.points()
  if thrown.resting_place() is some(cell) { @sea.stones.push(cell) }
  @sea.drift_buoys(thrown.rung_buoys(), edit @rng)
  @advance()
  thrown
}

// A giant who has made their last throw still counts, so the game goes on as if they had stayed.
// Any other's dice and score go with them, and their islands stay.
pub fn Game.withdraw(edit self, name: Str) {
  // Everyone else stays, with the same shore, dice, score and place in the order of play.
  spec stayers = (old @giants).filter(giant => giant.name != name or (old self).has_finished(giant))
  claim is_permutation(@giants, stayers) and @follows_order_of(old self, stayers)
  claim if @round == old @round { @roll == old @roll }

  // While two are left, they have just the moves that they would have had.
  claim if stayers.size < 2 { @phase is :over }
  claim if stayers.size >= 2 and (old self).is_in_order() {
    @moves_left() == (old self).moves_left_for(stayers)
  }

  is_last_draft_over = @round == @last_round and @phase is not :drafting
  @giants.retain(giant => giant.name != name or (is_last_draft_over and giant.hand.is_empty()))
  prove if (old self).is_in_order() { @has_dice_in_order() }  // This keeps the proof quick.
  @advance()
}

// The giants with the highest score.
pub fn Game.winners(self) -> List<Giant> {
  spec best = @giants.map(giant => giant.score).max()
  claim every giant: Giant {
    result.has(giant) == (@giants.has(giant) and giant.score == best)
  }

  @giants.filter(giant => @giants.all(other => other.score <= giant.score))
}

// Moves on to the next phase, if everyone has finished this one.
fn Game.advance(edit self) {
  // No move is skipped or added.
  claim if old @giants.size >= 2 { @moves_left() == (old self).moves_left() }

  if @giants.size < min_giants {
    @phase = :over
  } else if @phase is :drafting and @giants.all(giant => giant.hand.size == hand_size) {
    @phase = :throwing
  } else if @phase is :throwing and @giants.all(giant => giant.hand.is_empty()) {
    if @round == @last_round { @phase = :over } else { @begin_next_round() }
  }
}

fn Game.begin_next_round(edit self) {
  // If the leader has left, the next giant is already at the front.
  if @giants[0].shore == @leader { @giants.push(@giants.remove(0)) }
  @leader = none
  @round += 1
  @roll = roll_dice(@giants.size, edit @rng)
  @phase = :drafting
}
