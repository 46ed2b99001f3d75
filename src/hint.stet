// Finds the best throws that a giant can make, or can still draft the dice for.
import ./causeway { Causeway }
import ./flight { Die, Throw }
import ./game { Giant }
import ./grid { Cell, Shore }
import ./outcome { Outcome }
import ./sea { Sea }

const faces: List<Die> = [1, 2, 3, 4, 5, 6]

// A throw, and what its preview shows.
pub data RatedThrow { throw: Throw, points: Int, runs_aground: Bool }

// A die to take, and the best throw that it could become part of.
pub data Pick { die: Die, best: RatedThrow }

// A better throw has a lower rank.
fn RatedThrow.rank(self) -> (Int, Bool, Int, Int, Int, Int) {
  (-@points, @runs_aground, @throw.strength, @throw.angle, @throw.spin, @throw.spot)
}

// The throw uses every die in the hand, and the rest of its dice are in the roll, with no die used
// twice.
spec fn can_make(throw: Throw, hand: [Die], roll: [Die]) -> Bool {
  every face in 1..=6 { 0 <= still_needed(throw, hand, face) <= roll.count_of(face) }
}

spec fn can_make_by_taking(die: Die, throw: Throw, hand: [Die], roll: [Die]) -> Bool {
  can_make(throw, hand, roll) and still_needed(throw, hand, die) >= 1
}

spec fn still_needed(throw: Throw, hand: [Die], face: Die) -> Int {
  [throw.strength, throw.angle, throw.spin].count_of(face) - hand.count_of(face)
}

spec fn have_same_order(a: Throw, b: Throw) -> Bool {
  a.strength == b.strength and a.angle == b.angle and a.spin == b.spin
}

// One pick for each different number in the roll, with the most promising first.
pub fn picks(sea: Sea, giant: Giant, roll: [Die]) -> List<Pick> {
  claim every pick in result {
    can_make_by_taking(pick.die, pick.best.throw, giant.hand, roll)
      and pick.best.points == Outcome(sea, giant.shore, pick.best.throw).points()
  }

  // No die that leads to a throw is left out.
  claim every die: Die {
    every other: Throw {
      if can_make_by_taking(die, other, giant.hand, roll) {
        any pick in result { pick.die == die }
      }
    }
  }

  // No throw that a line allows scores more.
  claim every pick in result {
    every other: Throw {
      if can_make_by_taking(pick.die, other, giant.hand, roll) {
        Outcome(sea, giant.shore, other).points() <= pick.best.points
      }
    }
  }

  claim every pick in result { pick.best.points <= result[0].best.points }

  choices = rate_throws(sea, giant, roll)
  faces
    .filter_map(die => Pick { die, best: try best_after_taking(die, giant.hand, choices) })
    .sorted_by(pick => (-pick.best.points, count_face(roll, pick.die), -pick.die))
}

fn best_after_taking(die: Die, hand: [Die], choices: [RatedThrow]) -> RatedThrow? {
  claim if result is some(best) {
    choices.has(best) and still_needed(best.throw, hand, die) >= 1 and every choice in choices {
      if still_needed(choice.throw, hand, die) >= 1 { choice.points <= best.points }
    }
  }

  claim if result is none {
    every choice in choices { still_needed(choice.throw, hand, die) < 1 }
  }

  held = count_face(hand, die)
  choices.filter(choice => count_uses(choice.throw, die) > held).min_by(choice => choice.rank())
}

// Each different order of the giant's three dice, from its best spot, with the best throw first.
pub fn throws(sea: Sea, giant: Giant) -> List<RatedThrow> {
  claim every choice in result {
    can_make(choice.throw, giant.hand, [])
      and choice.points == Outcome(sea, giant.shore, choice.throw).points()
  }

  // No other spot scores more.
  claim every choice in result {
    every other: Throw {
      if have_same_order(other, choice.throw) {
        Outcome(sea, giant.shore, other).points() <= choice.points
      }
    }
  }

  choices = rate_throws(sea, giant, [])
  choices.filter(choice => is_from_best_spot(choice, choices)).sorted_by(choice => choice.rank())
}

fn is_from_best_spot(choice: RatedThrow, choices: [RatedThrow]) -> Bool {
  choices.all(other => {
    Throw { ..other.throw, spot: choice.throw.spot } != choice.throw
      or choice.rank() <= other.rank()
  })
}

fn rate_throws(sea: Sea, giant: Giant, roll: [Die]) -> List<RatedThrow> {
  claim every choice in result {
    can_make(choice.throw, giant.hand, roll)
      and choice.points == Outcome(sea, giant.shore, choice.throw).points()
  }

  claim every throw: Throw {
    if can_make(throw, giant.hand, roll) {
      any choice in result { choice.throw == throw }
    }
  }

  possible = all_throws().filter(throw => is_possible(throw, giant.hand, roll))
  outcomes = outcomes_of(sea, giant.shore, possible)
  List.filled_by(possible.size, at => rate(possible[at], outcomes[at]))
}

// The outcome of each throw. Nearly all of a throw's cost is the search for causeways, so throws
// that sink in the same cell share one.
fn outcomes_of(sea: Sea, shore: Shore, throws: [Throw]) -> List<Outcome> {
  claim result.size == throws.size
  claim every at, throw in throws { result[at] == Outcome(sea, shore, throw) }

  var outcomes = List<Outcome>(), causeways_at = Map<Cell, List<Causeway>>()
  for done, throw in throws {
    invariant every cell, found in causeways_at { found == causeway.completed_by(sea.stones, cell) }
    invariant outcomes.size == done
    invariant every at in 0..done { outcomes[at] == Outcome(sea, shore, throws[at]) }

    var outcome = Outcome { hops: flight.plot(sea, shore, throw) }
    if outcome.resting_place() is some(sunk) {
      outcome.causeways =
        causeways_at.get_or_insert_by(sunk, () => causeway.completed_by(sea.stones, sunk))
    }

    outcomes.push(outcome)
  }

  outcomes
}

fn rate(throw: Throw, previewed: Outcome) -> RatedThrow {
  RatedThrow { throw, points: previewed.points(), runs_aground: previewed.resting_place() is none }
}

fn all_throws() -> List<Throw> {
  claim every throw: Throw { result.has(throw) }

  faces.flat_map(
    strength => faces.flat_map(angle => faces.flat_map(spin => grid.spots.map(spot => Throw {
      strength,
      angle,
      spin,
      spot,
    })))
  )
}

fn is_possible(throw: Throw, hand: [Die], roll: [Die]) -> Bool {
  claim result == can_make(throw, hand, roll)

  faces.all(face => 0 <= count_uses(throw, face) - count_face(hand, face) <= count_face(roll, face))
}

// The claims count dice with `count_of`, which is a spec function and so can't run. These two are
// its counterparts in code. `count_uses` doesn't go through `throw.dice()`, because that would
// build a list for each of the thousands of counts in a hint.
fn count_uses(throw: Throw, face: Die) -> Int {
  claim result == [throw.strength, throw.angle, throw.spin].count_of(face)

  Int(throw.strength == face) + Int(throw.angle == face) + Int(throw.spin == face)
}

fn count_face(dice: [Die], face: Die) -> Int {
  claim result == dice.count_of(face)

  dice.count(die => die == face)
}
