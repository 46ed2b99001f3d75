// Finds the best throws that a giant can make, or can still draft the dice for.
import ./flight { Die, Throw }
import ./game { Giant }
import ./grid
import ./outcome { Outcome }
import ./sea { Sea }

const faces: List<Die> = [1, 2, 3, 4, 5, 6]

// A throw, and what its preview shows.
pub data RatedThrow { throw: Throw, points: Int, runs_aground: Bool }

// A die to take, and the best throw that it could become part of.
pub data Pick { die: Die, best: RatedThrow }

// A better throw has a lower rank.
fn RatedThrow.rank(self) -> (Int, Bool, Int, Int, Int, Int) {
  (-@points, @runs_aground, @throw.strength, @throw.angle, @throw.spin, @throw.spot)
}

// One pick for each different number in the roll, with the most promising first.
pub fn picks(sea: Sea, giant: Giant, roll: [Die]) -> List<Pick> {
  choices = rate_throws(sea, giant, roll)
  faces
    .filter_map(die => Pick { die, best: try best_after_taking(die, giant.hand, choices) })
    .sorted_by(pick => (-pick.best.points, count_face(roll, pick.die), -pick.die))
}

fn best_after_taking(die: Die, hand: [Die], choices: [RatedThrow]) -> RatedThrow? {
  held = count_face(hand, die)
  choices.filter(choice => count_uses(choice.throw, die) > held).min_by(choice => choice.rank())
}

// Each different order of the giant's three dice, from its best spot, with the best throw first.
pub fn throws(sea: Sea, giant: Giant) -> List<RatedThrow> {
  choices = rate_throws(sea, giant, [])
  choices.filter(choice => is_from_best_spot(choice, choices)).sorted_by(choice => choice.rank())
}

fn is_from_best_spot(choice: RatedThrow, choices: [RatedThrow]) -> Bool {
  choices.all(other => {
    Throw { ..other.throw, spot: choice.throw.spot } != choice.throw
      or choice.rank() <= other.rank()
  })
}

fn rate_throws(sea: Sea, giant: Giant, roll: [Die]) -> List<RatedThrow> {
  possible = possible_throws(giant.hand, roll)
  previews = outcome.preview_all(sea, giant.shore, possible)
  List.filled_by(possible.size, at => rate(possible[at], previews[at]))
}

fn rate(throw: Throw, previewed: Outcome) -> RatedThrow {
  RatedThrow { throw, points: previewed.points(), runs_aground: previewed.resting_place() is none }
}

// Every throw that uses the whole hand, and takes the rest of its dice from the roll.
fn possible_throws(hand: [Die], roll: [Die]) -> List<Throw> {
  var possible = List<Throw>()
  for strength in faces {
    for angle in faces {
      for spin in faces {
        throw = Throw { strength, angle, spin, spot: 1 }
        if is_possible(throw, hand, roll) {
          possible.append(grid.spots.map(spot => Throw { ..throw, spot }))
        }
      }
    }
  }

  possible
}

fn is_possible(throw: Throw, hand: [Die], roll: [Die]) -> Bool {
  faces.all(face => 0 <= count_uses(throw, face) - count_face(hand, face) <= count_face(roll, face))
}

fn count_uses(throw: Throw, face: Die) -> Int {
  Int(throw.strength == face) + Int(throw.angle == face) + Int(throw.spin == face)
}

fn count_face(dice: [Die], face: Die) -> Int { dice.count(die => die == face) }
