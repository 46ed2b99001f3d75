// One game, from the first roll to the final scores. In each round the giants take turns to draft
// three dice from a common roll, and then each throws a stone with them.
import random { Rng }
import ./flight { Die }
import ./grid { Shore }
import ./sea { Sea }

pub const min_giants = 2
pub const max_giants = 5
const hand_size = 3

pub data Giant { name: Text, shore: Shore, hand: List<Die> = [], score: Int = 0 }

pub type Phase = drafting | throwing | over

pub type IllegalMove = not_your_turn | draft_is_over | not_in_roll

pub type Game {
  pub readonly sea: Sea,
  pub readonly giants: List<Giant>,  // in this round's order of play
  pub readonly roll: List<Die>,      // the dice that nobody has taken
  pub readonly phase: Phase = :drafting,
  rng: Rng,
}
  // No two giants share a shore.
  claim every shore: Shore { @giants.count(giant => giant.shore == shore) <= 1 }

// The giants are spread around the sea as evenly as they can be.
fn shores_for(giant_count: Int) -> List<Shore> {
  match giant_count {
    2 => [:north, :south]
    3 => [:north, :south_east, :south_west]
    4 => [:north_east, :south_east, :south_west, :north_west]
    else => [:north, :north_east, :south_east, :south_west, :north_west]
  }
}

// There's one spare die, so that even the last pick is a choice.
fn roll_dice(giant_count: Size, edit rng: Rng) -> List<Die> {
  var roll = List<Die>()
  for _ in 0..giant_count * hand_size + 1 { roll.push(rng.between(1, 6)) }
  roll.sorted()
}

pub fn Game.new(names: [Text], seed: u64) -> Game {
  require min_giants <= names.size <= max_giants

  var rng = random.new(seed)
  shores = shores_for(names.size)
  giants = List.filled_by(names.size, seat => Giant { name: names[seat], shore: shores[seat] })
  sea = Sea(edit rng)
  roll = roll_dice(names.size, edit rng)
  Game { sea, giants, roll, rng }
}

fn Game.seat_to_move(self) -> Size? {
  match @phase {
    :drafting => @giants.find_min_by(giant => giant.hand.size)
    :throwing => @giants.find_where(giant => not giant.hand.is_empty())
    :over => none
  }
}

// The giant whose turn it is, or none once the game is over.
pub fn Game.mover(self) -> read Giant? { @giants[try @seat_to_move()] }

// Fails unless it's this giant's turn.
fn Game.seat_for_move(self, name: Str) -> Size {
  seat = @seat_to_move() else fail IllegalMove.not_your_turn
  if @giants[seat].name != name { fail IllegalMove.not_your_turn }
  seat
}

pub fn Game.draft(edit self, name: Str, die: Die) {
  claim succeeds
    == (old @phase is :drafting and (old self).mover()?.name == name and (old @roll).has(die))
  claim if fails { identical(self, old self) }

  // The die leaves the roll, and goes to the mover's hand and nobody else's.
  claim if succeeds { is_permutation(@roll + [die], old @roll) }
  claim @giants.size == old @giants.size and @sea == old @sea
  claim if succeeds {
    every seat, giant in old @giants {
      @giants[seat].hand
        == if (old self).seat_to_move() == seat { giant.hand + [die] } else { giant.hand }
    }
  }

  seat = @seat_for_move(name)
  if @phase is not :drafting { fail IllegalMove.draft_is_over }
  at = @roll.find(die) else fail IllegalMove.not_in_roll

  @giants[seat].hand.push(@roll.remove(at))
  @advance()
}

// Moves on to the next phase, if everyone has finished this one.
fn Game.advance(edit self) {
  if @phase is :drafting and @giants.all(giant => giant.hand.size == hand_size) {
    @phase = :throwing
  }
}
