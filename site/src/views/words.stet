// What the page says about a game or a design.
import ../rules/courtyard { Courtyard }
import ../rules/design { Design, Fault, Walls, longest_name, most_fountains }
import ../rules/game { Choice, Game }
import ../rules/link { Malformed }

pub data Remark { headline: Text, detail: Text, is_warning: Bool = false }

fn Remark.new(headline: Str, detail: Str, is_warning: Bool = false) -> Remark {
  Remark { headline, detail, is_warning }
}

pub const about_rush = Remark("Here they come", "Each of these tiles has become the only option.")

pub const stop_advice = "Press Stop if you'd rather not wait."
pub const about_seeking = Remark("Looking for a hint…", stop_advice)
pub const about_surprise = Remark("Searching for a surprise…", stop_advice)
pub const about_finding_par = Remark("Finding its par…", stop_advice)
pub const about_opening = Remark("Finding the link's par…", stop_advice)

// `next` is the game as it would be after one more choice.
pub fn about_preview(game: Game, next: Game) -> Remark {
  choice = next.choices[game.choices.size]
  headline = "This {choice.tile.shape.name} forces {tiles_forced(choice)}"
  gained = next.reached() - game.reached()
  match next.outcome() {
    :dead_end =>
      Remark(headline, "But it would leave a gap that neither tile fits.", is_warning: true)
    :won => Remark(headline, "That would set every fountain flowing.")
    _ if gained > 0 =>
      Remark(headline, "That would reach {gained.with_noun("dry fountain", "dry fountains")}.")
    else => Remark(headline, "Lay it here, or try another place or the other shape.")
  }
}

pub fn about_tile(game: Game, courtyard: Courtyard, at: Size) -> Remark {
  shape = game.paving.tiles[at].shape
  number = game.choices.count(choice => choice.at <= at)
  if courtyard.reason_for(game.paving, at) is not none {
    cause = if number == 0 { "The first tiles" } else { "Choice {number}" }
    Remark(
      "{cause} forced this {shape.name}",
      "The only other option, the dashed {shape.other().name}, was ruled out by the red tile.",
    )
  } else if number == 0 {
    detail = match game.outcome() {
      :playing => "Point at the edge of the paving to add to it."
      else => "It cost no choice, and Undo leaves it there."
    }

    Remark("This {shape.name} was here at the start", detail)
  } else {
    Remark(
      "This {shape.name} was your choice {number}",
      "It forced {tiles_forced(game.choices[number - 1])}.",
    )
  }
}

pub fn about_straying(choices: Int) -> Remark {
  Remark(
    "Par can't be made from here",
    "To make it, undo {choices.with_noun("choice", "choices")} and ask again.",
  )
}

pub fn about_game(game: Game, courtyard: Courtyard) -> Remark {
  used = game.choices.size.with_noun("choice", "choices")
  dry = (game.fountains.size - game.reached()).with_noun("fountain is", "fountains are")
  match game.outcome() {
    :playing => Remark(latest_news(game), courtyard.advice)
    :won if game.choices.size <= courtyard.par() =>
      Remark("Every fountain is flowing", "You used just {used}, which earns a star.")
    :won => Remark(
      "Every fountain is flowing",
      "You used {used}. Do it in {courtyard.par()} to earn a star.",
    )
    :dead_end => Remark(
      "A dead end",
      "Neither tile fits at the red marks. Undo, and try another way.",
      is_warning: true,
    )
    :out_of_choices =>
      Remark("Out of choices", "{dry} still dry. Undo gives a choice back.", is_warning: true)
    :fully_paved => Remark("Paved from wall to wall", "You made {used}, and the rest followed.")
  }
}

fn latest_news(game: Game) -> Text {
  choice = game.choices.last() else return "Point at the edge of the paving"
  "Your {choice.tile.shape.name} forced {tiles_forced(choice)}"
}

fn tiles_forced(choice: Choice) -> Text {
  if choice.forced == 0 { "nothing" } else { choice.forced.with_noun("tile", "tiles") }
}

pub const too_hard = "Four choices can't win it."

pub fn about_design(design: Design, faults: [Fault], is_too_hard: Bool) -> Remark {
  placed = "{design.fountains.size} of {most_fountains} fountains"
  if faults == [:no_fountains] {
    Remark(
      "Place a fountain",
      "Click or tap the board, or go to it with Tab and use the arrows and Enter.",
    )
  } else if not faults.is_empty() {
    Remark("That won't do yet", faults.map(about_fault).join(" "), is_warning: true)
  } else if is_too_hard {
    Remark(too_hard, "Remove a fountain, or bring one nearer to the first tiles.", is_warning: true)
  } else if design.fountains.size == most_fountains {
    Remark(placed, "That's the most. To remove one, click or tap it, or press Enter on it.")
  } else {
    Remark(
      placed,
      "Place another, or press Done. To remove one, click or tap it, or press Enter on it.",
    )
  }
}

pub fn about_duplicate(edited: Design, same: Courtyard) -> Text {
  "You already have that one, as {same.name}. {edited.title()} hasn't changed."
}

pub fn about_dropped_result(best: Int, par: Int) -> Text {
  "Par is now {par}, so your win in {best} no longer counts."
}

pub fn about_fault(fault: Fault) -> Text {
  match fault {
    :long_name => "The name is longer than {longest_name} characters."
    :no_fountains => "A courtyard needs at least one fountain."
    :too_many_fountains => "A courtyard can't have more than {most_fountains} fountains."
    :outside_walls(at) => "Fountain {at + 1} has a corner on or outside the walls."
    :touches_tile(at) => "Fountain {at + 1} touches a tile that's there at the start."
    :touches_basin(at, other) => "Fountain {at + 1} touches fountain {other + 1}."
  }
}

pub fn about_malformed(flaw: Malformed) -> Text {
  match flaw {
    :walls => "Its walls have to be one of {Walls.all.map(it => it.name).join(", ")}."
    :start => "Its start has to be kites or darts."
    :fountain(at) => "Fountain {at + 1} has to be four whole numbers, each from -99 to 99."
  }
}
