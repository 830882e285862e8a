// A random courtyard.
import random { Rng }
import ../geometry/point { Spot }
import ./design { Design, Puzzle, Walls, solve }
import ./tile { Shape }

// No walls reach farther than this from the origin.
const reach = 18.0

// It's none of the `owned` ones, and its walls aren't those of the last. It may take seconds.
pub fn surprise(seed: Int, owned: [Design]) -> Puzzle {
  claim 3 <= result.design.fountains.size <= 6 and 3 <= result.par() <= 4
  claim result.design.is_sound()
  claim every design in owned { design.fingerprint() != result.design.fingerprint() }
  claim owned.last()?.walls != result.design.walls

  var dice = random.new(seed)
  choices = Walls.all.filter(walls => owned.last()?.walls != walls)
  loop {
    // The smallest walls hardly ever give a par of 3, so each try has new ones.
    design = scattered(choices[dice.below(choices.size)], edit dice)
    if owned.any(it => it.fingerprint() == design.fingerprint()) { continue }
    if solve(design) is some(puzzle) and puzzle.par() >= 3 { return puzzle }
  }
}

fn scattered(walls: Walls, edit dice: Rng) -> Design {
  start = Shape.all[dice.below(2)]
  var design = Design { walls, start, name: "Surprise {dice.between(100, 999)}" }
  wanted = dice.between(3, 6)
  while design.fountains.size < wanted {
    spot = Spot { x: dice.float() * 2.0 - 1.0, y: dice.float() * 2.0 - 1.0 } * reach
    design.fountains.push(spot.nearby_point())
    if not design.faults().is_empty() { _ = design.fountains.pop() }
  }

  design
}
