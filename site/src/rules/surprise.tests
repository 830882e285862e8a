import ./game { Game }
import ./session { Session }
import ./slow_search { fewest_choices_to_win }

test "surprises vary, and each is sound, new, and won in its par of 3 or 4 and no fewer" {
  set_time_limit(120s)
  var owned = List<Design>()
  for seed in 0..10 {
    puzzle = surprise(seed, owned)
    (design, made) = (puzzle.design, puzzle.courtyard("sample"))
    expect design.faults().is_empty() and design.fountains.size is 3..=6 and made.par() is 3..=4
    expect owned.all(it => it.fingerprint() != design.fingerprint())
      and owned.last()?.walls != design.walls
    expect Session(made, made.route).game.outcome() == :won
    expect fewest_choices_to_win(Game(made), most: made.par() - 1) is none
    owned.push(design)
  }

  expect Set.of(owned.map(it => it.walls)).size >= 4
}

test "a surprise isn't one that the player has, even from the same seed" {
  set_time_limit(120s)
  newest = Design { walls: :gate, start: :kite }
  first = surprise(1, [newest]).design
  expect surprise(1, [first, newest]).design.fingerprint() != first.fingerprint()
}
